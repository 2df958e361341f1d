// An estimate is the same month of last year, scaled by how this year has compared so far.
import ./meter { MonthlyUnits, YearUnits, max_monthly_units }
import ./shares { share }

// The limits stop one odd month, such as a holiday, from deciding the rest of the year.
pub const min_trend = 50
pub const max_trend = 200

// This year's use as a percentage of last year's.
pub type Trend = Int where min_trend <= it <= max_trend

// Compares the units that have been read off the meter with those of the same months last year.
pub fn trend(this_year: YearUnits, last_year: YearUnits) -> Trend {
  claim never panics
  claim if last_year <= 0 or this_year == last_year { result == 100 }
  claim if last_year > 0 and 2 * this_year <= last_year { result == 50 }
  claim if last_year > 0 and this_year >= 2 * last_year { result == 200 }

  // It's the nearest whole percentage, unless a limit holds it back.
  claim if last_year > 0 and result > 50 { (2 * result - 1) * last_year <= 2 * 100 * this_year }
  claim if last_year > 0 and result < 200 { 2 * 100 * this_year < (2 * result + 1) * last_year }

  if last_year <= 0 { return 100 }
  share(this_year, 100, last_year).clamp(min_trend, max_trend)
}

pub fn estimate(last_year: MonthlyUnits, percent: Trend) -> MonthlyUnits {
  claim result == min((last_year * percent + 50) / 100, 1000)
  claim if percent == 100 { result == last_year }
  claim result <= 2 * last_year

  min(share(last_year, percent, 100), max_monthly_units)
}

expect trend(660, 600) == 110 and estimate(305, 110) == 336
expect trend(0, 0) == 100 and trend(500, 0) == 100
expect trend(250, 10) == 200 and trend(0, 250) == 50
expect estimate(900, 200) == 1000
