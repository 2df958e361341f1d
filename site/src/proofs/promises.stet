part of promises

import ../bills { Bill }

spec fn are_bills_of(home: Household, sent: [Bill]) -> Bool {
  sent.size == 12 and every month in 0..12 {
    sent[month].settlement?.reading
        == (if home.visited[month] { some(home.dials(month + 1)) } else { none })
      and sent[month].month == month
      and home.account.follows_last_year(sent[..month], sent[month])
      and home.account.balances(sent[..month], sent[month])
  }
}

// This goes back one gap at a time, to the opening reading.
proof fn billed_up_to(home: Household, sent: [Bill], elapsed: Elapsed) {
  require are_bills_of(home, sent), is_real_reading(home, elapsed)
  claim billed_units(sent[..elapsed]) == home.used[..elapsed].sum()
  decreases elapsed

  if elapsed > 0 {
    month = elapsed - 1
    start = supplier.gap_start(sent[..month])
    billed_up_to(home, sent, start)

    // The latest bill makes up whatever the estimates since `start` missed.
    prove billed_units(sent[start..month]) + sent[month].units() == home.used[start..elapsed].sum()
  }
}

proof fn billed_between(home: Household, sent: [Bill], from: Elapsed, to: Elapsed) {
  require are_bills_of(home, sent),
    from <= to,
    is_real_reading(home, from),
    is_real_reading(home, to)
  claim billed_units(sent[from..to]) == home.used[from..to].sum()

  billed_up_to(home, sent, from)
  billed_up_to(home, sent, to)
}

proof fn same_so_far(
  account: Account,
  readings: [Reading?; 12],
  others: [Reading?; 12],
  elapsed: Elapsed,
) {
  require every m in 0..elapsed { readings[m] == others[m] }
  claim identical(account.bill_year(readings)[..elapsed], account.bill_year(others)[..elapsed])
  decreases elapsed

  if elapsed > 0 { same_so_far(account, readings, others, elapsed - 1) }
}

proof fn gap_starts_at(home: Household, sent: [Bill], from: Elapsed, month: Month) {
  require are_bills_of(home, sent)
  claim was_last_read(home, from, month) == (supplier.gap_start(sent[..month]) == from)
}

proof fn unchanged_so_far(home: Household, sent: [Bill], elapsed: Elapsed) {
  require are_bills_of(home, sent), home.used == home.account.last_year
  claim billed_units(sent[..elapsed]) == home.used[..elapsed].sum()
  claim elapsed == 0 or sent[elapsed - 1].units() == home.used[elapsed - 1]
  decreases elapsed

  if elapsed > 0 {
    month = elapsed - 1
    unchanged_so_far(home, sent, month)
    billed_up_to(
      home,
      sent,
      if home.visited[month] { elapsed } else { supplier.gap_start(sent[..month]) },
    )
  }
}
