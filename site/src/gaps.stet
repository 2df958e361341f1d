// A gap runs from one real reading to the next, and has at least one missed visit in it.
import ./bills { Bill }
import ./calendar { Day, Month }

// `last` is the month that ends with the real reading.
pub data Gap { first: Month, last: Month } where first < last

// Visits that are still being missed when the year ends make no gap, since nothing corrects them.
pub fn find(sent: [Bill]) -> List<Gap> {
  claim never panics
  claim terminates

  sent.filter_map(ended_by)
}

pub fn ended_by(bill: Bill) -> Gap? {
  correction = try bill.corrections().first()
  Gap { first: correction.month, last: bill.month }
}

pub fn Gap.first_day(self) -> Day { calendar.first_day(@first) }

pub fn Gap.day_after(self) -> Day { calendar.day_after(@last) }

pub fn Gap.days(self) -> Int { @day_after() - @first_day() }

// Whether the gap has days both before this one and from it on.
pub fn Gap.is_divided_by(self, day: Day) -> Bool { @first_day() < day < @day_after() }
