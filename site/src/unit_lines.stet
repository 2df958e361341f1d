// A bill's lines of units, each of which is at one price.
import ./bills { Bill }
import ./tariff { Pence, Price, Split, Tariff }
import ./meter { BilledUnits }

pub data UnitLine { is_catch_up: Bool, units: BilledUnits, price: Price }

pub fn UnitLine.cost(self) -> Pence { @units * @price }

pub fn on_bill(bill: Bill, prices: Tariff) -> List<UnitLine> {
  claim never panics
  claim terminates
  claim result.sum(line => line.units) == bill.units()
  claim result.sum(line => line.cost()) + bill.standing_charge(prices) == bill.charges(prices)

  // The lines that say "catch-up" are the corrections, and nothing else.
  claim result.filter(it => it.is_catch_up).sum(it => it.units) == bill.catch_up_units()
  claim result.filter(it => it.is_catch_up).sum(it => it.cost()) == bill.catch_up_cost(prices)
  claim every line in result { has_units_at_a_real_price(line, prices) }

  own = lines(prices.split(bill.month, bill.own_units()), prices, false)
  late = lines(catch_up_split(bill, prices), prices, true)

  // Picking out the catch-up lines gives back just the late ones.
  prove (own + late).filter(it => it.is_catch_up) == late
  own + late
}

spec fn has_units_at_a_real_price(line: UnitLine, prices: Tariff) -> Bool {
  line.units != 0 and (line.price == prices.old_price or line.price == prices.new_price)
}

fn lines(split: Split, prices: Tariff, is_catch_up: Bool) -> List<UnitLine> {
  require BilledUnits.of(split.at_old + split.at_new) is not none
  claim never panics
  claim result.sum(line => line.units) == split.at_old + split.at_new
  claim result.sum(line => line.cost()) == split.cost(prices)
  claim every line in result {
    line.is_catch_up == is_catch_up and has_units_at_a_real_price(line, prices)
  }

  priced: List<UnitLine> = if prices.old_price == prices.new_price {
    [UnitLine { is_catch_up, units: split.at_old + split.at_new, price: prices.old_price }]
  } else {
    [
      UnitLine { is_catch_up, units: split.at_old, price: prices.old_price },
      UnitLine { is_catch_up, units: split.at_new, price: prices.new_price },
    ]
  }

  priced.filter(line => line.units != 0)
}

fn catch_up_split(bill: Bill, prices: Tariff) -> Split {
  claim never panics
  claim result.at_old + result.at_new == bill.catch_up_units()
  claim result.cost(prices) == bill.catch_up_cost(prices)

  var late = Split { at_old: 0, at_new: 0 }
  for i, correction in bill.corrections() {
    invariant max(late.at_old.abs(), late.at_new.abs()) <= i * meter.full_turn
    invariant late.at_old + late.at_new == bill.corrections()[..i].sum(it => it.missed_units())
    invariant late.cost(prices) == bill.corrections()[..i].sum(it => it.cost(prices))

    corrected = prices.split(correction.month, correction.corrected)
    estimated = prices.split(correction.month, correction.estimated)
    late.at_old += corrected.at_old - estimated.at_old
    late.at_new += corrected.at_new - estimated.at_new
  }

  late
}
