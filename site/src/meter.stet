// A meter with five dials, which goes from 99999 back to 00000. A unit is one kilowatt-hour.
import ./calendar { month_count }

pub const dial_count = 5
pub const full_turn = 100_000

// Twelve months of this are far less than a full turn, so two readings in one year always say how
// much was used between them.
pub const max_monthly_units = 1000

pub type Reading = Int where 0 <= it < full_turn
pub type MonthlyUnits = Int where 0 <= it <= max_monthly_units
pub type Units = Int where 0 <= it < full_turn

// No real bill comes near this. It's here to show that sums of bills can't overflow.
pub const max_billed_units = (month_count + 1) * full_turn

pub type BilledUnits = Int where -max_billed_units <= it <= max_billed_units

pub type YearUnits = Int
  where -month_count * max_billed_units <= it <= month_count * max_billed_units

// What the dials show once `units` more have been used.
pub fn turned(reading: Reading, units: Size) -> Reading { (reading + units) % full_turn }

// The units that were used between two readings.
pub fn difference(earlier: Reading, later: Reading) -> Units {
  claim turned(earlier, result) == later

  if later >= earlier { later - earlier } else { later + full_turn - earlier }
}

pub proof fn rolling_over_loses_nothing(reading: Reading, units: Units) {
  claim difference(reading, turned(reading, units)) == units
}

pub fn digits(reading: Reading) -> Text { reading.zero_pad(dial_count) }

expect turned(99_900, 250) == 150
expect difference(99_900, 150) == 250
expect difference(99_999, 0) == 1
expect difference(500, 500) == 0
expect digits(150) == "00150"
