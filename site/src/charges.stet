// A bill's lines of units, each of which is at one price.
import ./bills { Bill }
import ./tariff { Pence, Price, Split, Tariff }
import ./meter { BilledUnits }

pub data Charge { is_catch_up: Bool, units: BilledUnits, price: Price }

pub fn Charge.cost(self) -> Pence { @units * @price }

pub fn on_bill(bill: Bill, prices: Tariff) -> List<Charge> {
  claim never panics
  claim terminates
  claim result.sum(charge => charge.units) == bill.units()
  claim result.sum(charge => charge.cost()) + bill.standing_charge(prices) == bill.total(prices)

  // The lines that say "catch-up" are the corrections, and nothing else.
  claim result.filter(it => it.is_catch_up).sum(it => it.units) == bill.catch_up_units()
  claim result.filter(it => it.is_catch_up).sum(it => it.cost()) == bill.catch_up_cost(prices)
  claim every charge in result { has_units_at_a_real_price(charge, prices) }

  own = lines(prices.split(bill.month, bill.own_units()), prices, false)
  late = lines(catch_up_split(bill, prices), prices, true)

  // Picking out the catch-up lines gives back just the late ones.
  prove (own + late).filter(it => it.is_catch_up) == late
  own + late
}

spec fn has_units_at_a_real_price(charge: Charge, prices: Tariff) -> Bool {
  charge.units != 0 and (charge.price == prices.old_price or charge.price == prices.new_price)
}

fn lines(split: Split, prices: Tariff, is_catch_up: Bool) -> List<Charge> {
  require BilledUnits.of(split.at_old + split.at_new) is not none
  claim never panics
  claim result.sum(charge => charge.units) == split.at_old + split.at_new
  claim result.sum(charge => charge.cost()) == prices.price(split)
  claim every charge in result {
    charge.is_catch_up == is_catch_up and has_units_at_a_real_price(charge, prices)
  }

  charges: List<Charge> = if prices.old_price == prices.new_price {
    [Charge { is_catch_up, units: split.at_old + split.at_new, price: prices.old_price }]
  } else {
    [
      Charge { is_catch_up, units: split.at_old, price: prices.old_price },
      Charge { is_catch_up, units: split.at_new, price: prices.new_price },
    ]
  }

  charges.filter(charge => charge.units != 0)
}

fn catch_up_split(bill: Bill, prices: Tariff) -> Split {
  claim never panics
  claim result.at_old + result.at_new == bill.catch_up_units()
  claim prices.price(result) == bill.catch_up_cost(prices)

  var total = Split { at_old: 0, at_new: 0 }
  settlement = bill.settlement else return total
  for i, correction in settlement.corrections {
    invariant max(total.at_old.abs(), total.at_new.abs()) <= i * meter.full_turn
    invariant total.at_old + total.at_new
      == settlement.corrections[..i].sum(it => it.missed_units())
    invariant prices.price(total) == settlement.corrections[..i].sum(it => it.cost(prices))

    corrected = prices.split(correction.month, correction.corrected)
    estimated = prices.split(correction.month, correction.estimated)
    total.at_old += corrected.at_old - estimated.at_old
    total.at_new += corrected.at_new - estimated.at_new
  }

  total
}
