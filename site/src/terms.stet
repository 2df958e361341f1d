// How far back the supplier may bill, and how long it gives to pay.
import json { Json }
import ./bills { Correction }
import ./calendar { Month, month_count }
import ./tariff { Pence, Tariff }

pub const max_months_back = 10
pub const max_instalments = 12

pub type MonthsBack = Int where 1 <= it <= max_months_back
pub type Instalments = Int where 1 <= it <= max_instalments

// `months_back` is none if there's no limit.
pub data Terms is Json { months_back: MonthsBack? = none, instalments: Instalments = 1 }

// Whether the bill for `month` is too late to charge for this correction.
fn Terms.is_too_late(self, month: Month, correction: Correction) -> Bool {
  limit = @months_back else return false
  month - correction.month > limit
}

// What the bill for `month` lets off, out of the catch-up that these corrections make.
pub fn Terms.write_off(self, month: Month, corrections: [Correction], prices: Tariff) -> Pence {
  require corrections.size < month_count
  claim never panics
  claim result == written_off_by(@months_back, month, corrections, prices)
  claim 0 <= result <= max(corrections.sum(it => it.cost(prices)), 0)

  catch_up = corrections.sum(it => it.cost(prices))
  too_late = corrections.sum(it => if @is_too_late(month, it) { it.cost(prices) } else { 0 })
  max(min(too_late, catch_up), 0)
}

// The cost of the months before the limit, but not below zero or above the catch-up.
pub spec fn written_off_by(
  limit: MonthsBack?,
  month: Month,
  corrections: [Correction],
  prices: Tariff,
) -> Pence {
  months_back = limit else return 0
  earlier = corrections.filter(it => it.month < month - months_back).sum(it => it.cost(prices))
  earlier.clamp(0, max(corrections.sum(it => it.cost(prices)), 0))
}
