// How far back the supplier may bill, and how long it gives to pay.
import json { Json }
import ./bills { Correction }
import ./calendar { Month, month_count }
import ./tariff { Pence, Tariff }

pub const max_months_back = 10
pub const max_instalments = 12

pub type MonthsBack = Int where 1 <= it <= max_months_back
pub type Instalments = Int where 1 <= it <= max_instalments

// `months_back` is none if there's no limit.
pub data Terms is Json { months_back: MonthsBack? = none, instalments: Instalments = 1 }

// Whether the bill for `month` is too late to charge for this correction.
fn Terms.is_too_late(self, month: Month, correction: Correction) -> Bool {
  limit = @months_back else return false
  month - correction.month > limit
}

// What the bill for `month` lets off, out of the catch-up that these corrections make.
pub fn Terms.write_off(self, month: Month, corrections: [Correction], prices: Tariff) -> Pence {
  require corrections.size < month_count
  claim never panics

  catch_up = corrections.sum(it => it.cost(prices))
  too_late = corrections.sum(it => if @is_too_late(month, it) { it.cost(prices) } else { 0 })
  max(min(too_late, catch_up), 0)
}
