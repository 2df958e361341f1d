// The brief's rules about a whole year, proved for every household that the page can hold.
import ./calendar { Month }
import ./household { Elapsed, Household }
import ./meter { Reading }
import ./supplier { Account, billed_units }

part proofs/promises

// The year opens with a real reading.
spec fn is_real_reading(home: Household, elapsed: Elapsed) -> Bool {
  elapsed == 0 or home.visited[elapsed - 1]
}

pub proof fn bills_match_the_meter(home: Household, from: Elapsed, to: Elapsed) {
  require from <= to, is_real_reading(home, from), is_real_reading(home, to)
  claim billed_units(home.bills()[from..to]) == meter.difference(home.dials(from), home.dials(to))

  // Nobody pays for a unit that they didn't use, or gets one free.
  claim billed_units(home.bills()[from..to]) == home.used[from..to].sum()

  billed_between(home, home.bills(), from, to)
}

// Whatever is read after a month, its bill is the same.
pub proof fn bills_ignore_later_readings(
  account: Account,
  readings: [Reading?; 12],
  others: [Reading?; 12],
  month: Month,
) {
  require every m in 0..=month { readings[m] == others[m] }
  claim account.bill_year(readings)[month] == account.bill_year(others)[month]

  same_so_far(account, readings, others, month + 1)
}
