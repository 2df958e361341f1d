// The lines of a bill, each of which is some units at one price.
import ./bills { Bill }
import ./tariff { Pence, Price, Split, Tariff }

pub data Charge { is_catch_up: Bool, units: Int, price: Price }

pub fn Charge.cost(self) -> Pence { @units * @price }

pub fn on_bill(bill: Bill, prices: Tariff) -> List<Charge> {
  claim never panics
  claim terminates

  own = lines(prices.split(bill.month, bill.own_units()), prices, false)
  (own + lines(catch_up_split(bill, prices), prices, true)).filter(charge => charge.units != 0)
}

fn lines(split: Split, prices: Tariff, is_catch_up: Bool) -> List<Charge> {
  if prices.old_price == prices.new_price {
    return [Charge { is_catch_up, units: split.at_old + split.at_new, price: prices.old_price }]
  }

  [
    Charge { is_catch_up, units: split.at_old, price: prices.old_price },
    Charge { is_catch_up, units: split.at_new, price: prices.new_price },
  ]
}

fn catch_up_split(bill: Bill, prices: Tariff) -> Split {
  var total = Split { at_old: 0, at_new: 0 }
  settlement = bill.settlement else return total
  for correction in settlement.corrections {
    corrected = prices.split(correction.month, correction.corrected)
    estimated = prices.split(correction.month, correction.estimated)
    total.at_old += corrected.at_old - estimated.at_old
    total.at_new += corrected.at_new - estimated.at_new
  }

  total
}
