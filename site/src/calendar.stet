// The billing year runs from July to June, so that a whole winter sits in the middle of it. It's
// never a leap year.

pub const month_count = 12
pub const year_days = 365

// July is month 0.
pub type Month = Int where 0 <= it < month_count

// The number of days since 1 July. Day 365 is the first of the next year.
pub type Day = Int where 0 <= it <= year_days

const names: [Str; 12] = [
  "July", "August", "September", "October", "November", "December",
  "January", "February", "March", "April", "May", "June",
]

const first_days: [Day; 13] = [0, 31, 62, 92, 123, 153, 184, 215, 243, 274, 304, 335, 365]

pub fn first_day(month: Month) -> Day { first_days[month] }

pub fn day_after(month: Month) -> Day { first_days[month + 1] }

pub fn days_in(month: Month) -> Int {
  claim 28 <= result <= 31

  day_after(month) - first_day(month)
}

pub fn name(month: Month) -> Str { names[month] }

pub fn short_name(month: Month) -> Str { names[month].first_bytes(3) }

// Names a run of months, as in "October to February".
pub fn span_name(first: Month, last: Month) -> Text {
  if first == last { name(first) } else { "{name(first)} to {name(last)}" }
}

// It's none for the first day of the next year.
pub fn month_of(day: Day) -> Month? {
  for month in 0..month_count {
    if day < day_after(month) { return month }
  }

  none
}

pub fn date(day: Day) -> Text {
  month = month_of(day) else return "1 July next year"
  "{day - first_day(month) + 1} {name(month)}"
}

expect date(0) == "1 July"
expect date(183) == "31 December" and date(184) == "1 January"
expect date(242) == "28 February" and date(364) == "30 June"
expect date(365) == "1 July next year"

expect List.filled_by(12, month => days_in(month))
  == [31, 31, 30, 31, 30, 31, 31, 28, 31, 30, 31, 30]

expect span_name(3, 7) == "October to February" and span_name(3, 3) == "October"
