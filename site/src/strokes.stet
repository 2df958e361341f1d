// Turns the pointer's path across the sketch into a year of use.
import ./calendar { Month }
import ./household { Household }
import ./meter { MonthlyUnits, max_monthly_units }
import ./shares { share }

// A sketch snaps to this many units.
pub const step = 10

pub data Point { month: Month, units: MonthlyUnits }

pub table Year | label: Str {
  this_year    | "This year"
  last_year    | "Last year"
}

// `across` and `up` are fractions of the sketch's size. A point outside it goes to the nearest
// edge.
pub fn point_at(across: F64, up: F64) -> Point {
  day = (across * F64(calendar.year_days)).floor().to_int_clamped(0, calendar.year_days - 1)
  most_steps = max_monthly_units / step
  steps = (up * F64(most_steps)).round().to_int_clamped(0, most_steps)
  Point { month: calendar.month_of(day) else panic("the day is in the year"), units: steps * step }
}

pub fn Year.draw(self, edit home: Household, from: Point, to: Point) {
  match self {
    :this_year => draw_line(edit home.used, from, to)
    :last_year => draw_line(edit home.account.last_year, from, to)
  }
}

// A fast pointer skips months, so those between the two points get a straight line.
fn draw_line(edit year: [MonthlyUnits; 12], from: Point, to: Point) {
  distance = (to.month - from.month).abs()
  for month in min(from.month, to.month) + 1..max(from.month, to.month) {
    year[month] = from.units + share(to.units - from.units, (month - from.month).abs(), distance)
  }

  year[to.month] = to.units
}

// A finger can wobble by this many pixels, and still be tapping.
const wobble = 8.0

pub type Heading = nowhere | sideways | up_or_down

// Which way a finger has set off, from how many pixels it has moved since it landed.
pub fn heading(across: F64, down: F64) -> Heading {
  if across * across + down * down <= wobble * wobble { return :nowhere }
  if across.abs() > down.abs() { :sideways } else { :up_or_down }
}

// What a slider's key makes of a month's units, or none if it isn't such a key.
pub fn after_key(units: MonthlyUnits, key: Str) -> MonthlyUnits? {
  wanted = match key {
    "ArrowUp" | "ArrowRight" => units + step
    "ArrowDown" | "ArrowLeft" => units - step
    "PageUp" => units + 10 * step
    "PageDown" => units - 10 * step
    "Home" => 0
    "End" => max_monthly_units
    else => return none
  }

  wanted.clamp(0, max_monthly_units)
}

expect point_at(0.5, 0.456) == Point { month: 5, units: 460 }
expect point_at(-1.0, 2.0) == Point { month: 0, units: 1000 }
expect point_at(1.0, -0.1) == Point { month: 11, units: 0 }
expect heading(0.0, 0.0) == :nowhere and heading(-5.0, 5.0) == :nowhere
expect heading(-9.0, 8.0) == :sideways and heading(8.0, -9.0) == :up_or_down
expect after_key(950, "PageUp") == 1000 and after_key(0, "ArrowDown") == 0
expect after_key(500, "Tab") is none

test "a stroke fills in the months that it skips, going backward too" {
  var year: [MonthlyUnits; 12] = [400; 12]
  draw_line(edit year, Point { month: 4, units: 400 }, Point { month: 1, units: 100 })
  expect year[..6] == [400, 100, 200, 300, 400, 400]
}
