// An estimate is the same month of last year, scaled by how this year has compared so far.
import ./meter { MonthlyUnits, YearUnits, max_monthly_units }
import ./shares { share }

// The limits stop one odd month, such as a holiday, from deciding the rest of the year.
pub const min_scale = 50
pub const max_scale = 200

// This year's use as a percentage of last year's.
pub type Scale = Int where min_scale <= it <= max_scale

// A stretch runs from one real reading to the next. This says which of those so far have no say in
// the scale.
pub type LeftOut = no_stretch | some_stretches | every_stretch

// What the readings so far give an estimate to go by.
pub data Basis { scale: Scale = 100, left_out: LeftOut = :no_stretch }

// Compares the units that have been read off the meter with those of the same months last year.
pub fn scale(this_year: YearUnits, last_year: YearUnits) -> Scale {
  claim never panics
  claim if last_year <= 0 or this_year == last_year { result == 100 }
  claim if last_year > 0 and 2 * this_year <= last_year { result == 50 }
  claim if last_year > 0 and this_year >= 2 * last_year { result == 200 }

  // It's the nearest whole percentage, unless a limit holds it back.
  claim if last_year > 0 and result > 50 { (2 * result - 1) * last_year <= 2 * 100 * this_year }
  claim if last_year > 0 and result < 200 { 2 * 100 * this_year < (2 * result + 1) * last_year }

  if last_year <= 0 { return 100 }
  share(this_year, 100, last_year).clamp(min_scale, max_scale)
}

pub fn estimate(last_year: MonthlyUnits, percent: Scale) -> MonthlyUnits {
  claim result == min((last_year * percent + 50) / 100, 1000)
  claim if percent == 100 { result == last_year }
  claim result <= 2 * last_year

  if is_capped(last_year, percent) { max_monthly_units } else { share(last_year, percent, 100) }
}

// Whether scaling would take the month above the most that one can use.
pub fn is_capped(last_year: MonthlyUnits, percent: Scale) -> Bool {
  last_year * percent > 100 * max_monthly_units
}

expect scale(660, 600) == 110 and estimate(305, 110) == 336
expect scale(0, 0) == 100 and scale(500, 0) == 100
expect scale(250, 10) == 200 and scale(0, 250) == 50
expect estimate(900, 200) == 1000
expect not is_capped(500, 200) and is_capped(981, 102)
