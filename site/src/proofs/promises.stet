part of promises

import ../bills { Bill, Correction }
import ../payments { Payment }
import ../sums { sum_in_step }
import ../tariff { Tariff }

spec fn are_bills_of(home: Household, sent: [Bill]) -> Bool {
  sent.size == 12 and every month in 0..12 {
    sent[month].settlement?.reading
        == (if home.visited[month] { some(home.dials(month + 1)) } else { none })
      and sent[month].month == month
      and home.account.follows_last_year(sent[..month], sent[month])
      and home.account.corrects_the_gap(sent[..month], sent[month])
      and home.account.balances(sent[..month], sent[month])
  }
}

proof fn gap_starts_at(home: Household, sent: [Bill], from: Elapsed, month: Month) {
  require are_bills_of(home, sent)
  claim was_last_read(home, from, month) == (supplier.gap_start(sent[..month]) == from)
}

// ---- 1. Between two real readings, the bills match the meter ----

// This goes back one gap at a time, to the opening reading.
proof fn billed_up_to(home: Household, sent: [Bill], elapsed: Elapsed) {
  require are_bills_of(home, sent), is_real_reading(home, elapsed)
  claim billed_units(sent[..elapsed]) == home.used[..elapsed].sum()
  decreases elapsed

  if elapsed > 0 {
    month = elapsed - 1
    start = supplier.gap_start(sent[..month])
    billed_up_to(home, sent, start)

    // The latest bill makes up whatever the estimates since `start` missed.
    prove billed_units(sent[start..month]) + sent[month].units() == home.used[start..elapsed].sum()
  }
}

proof fn billed_between(home: Household, sent: [Bill], from: Elapsed, to: Elapsed) {
  require are_bills_of(home, sent),
    from <= to,
    is_real_reading(home, from),
    is_real_reading(home, to)
  claim billed_units(sent[from..to]) == home.used[from..to].sum()

  billed_up_to(home, sent, from)
  billed_up_to(home, sent, to)
}

proof fn gap_is_corrected(home: Household, sent: [Bill], from: Elapsed, last: Month) {
  require are_bills_of(home, sent), was_last_read(home, from, last), home.visited[last]
  claim sent[last].settlement is some(settlement)
    and settlement.earlier == home.dials(from)
    and supplier.corrects(settlement, sent[from..last])
}

proof fn gap_is_paid_for(home: Household, sent: [Bill], from: Elapsed, last: Month) {
  require are_bills_of(home, sent), was_last_read(home, from, last), home.visited[last]

  spec months = sent[last].settled_months()
  claim sent[from..last + 1].sum(bill => bill.units_cost(home.prices))
    == months.sum(it => home.prices.cost(it.month, it.corrected))
  claim months.sum(it => it.corrected) == home.used[from..last + 1].sum()

  estimates_cancel(sent[from..last], sent[last], home.prices)
  billed_between(home, sent, from, last + 1)
}

// What was paid on each estimate is just what its correction takes off.
proof fn estimates_cancel(gap: [Bill], closing: Bill, prices: Tariff) {
  require every bill in gap { not bill.is_read() }
  require closing.settlement is some(settlement) and supplier.corrects(settlement, gap)
  claim gap.sum(bill => bill.units_cost(prices)) + closing.units_cost(prices)
    == closing.settled_months().sum(it => prices.cost(it.month, it.corrected))
  claim billed_units(gap) + closing.units() == closing.settled_months().sum(it => it.corrected)

  if closing.settlement is some(settled) {
    sum_in_step(
      gap,
      settled.corrections,
      bill => bill.units_cost(prices),
      it => prices.cost(it.month, it.estimated),
    )
    sum_in_step(gap, settled.corrections, bill => bill.units(), it => it.estimated)
    corrections_add_up(settled.corrections, prices)

    // The closing bill's own month comes last.
    prove closing.settled_months().sum(it => prices.cost(it.month, it.corrected))
      == settled.corrections.sum(it => prices.cost(it.month, it.corrected))
        + closing.own_cost(prices)
  }
}

proof fn corrections_add_up(months: [Correction], prices: Tariff) {
  claim months.sum(it => it.cost(prices))
    == months.sum(it => prices.cost(it.month, it.corrected))
      - months.sum(it => prices.cost(it.month, it.estimated))
  claim months.sum(it => it.missed_units())
    == months.sum(it => it.corrected) - months.sum(it => it.estimated)

  if months.size > 0 { corrections_add_up(months[1..], prices) }
}

proof fn cost_is_between_the_prices(months: [Correction], prices: Tariff, units: Int) {
  require units == months.sum(it => it.corrected)

  spec cost = months.sum(it => prices.cost(it.month, it.corrected))
  claim units * min(prices.old_price, prices.new_price)
    <= cost
    <= units * max(prices.old_price, prices.new_price)

  decreases months.size

  if months.size > 0 {
    cost_is_between_the_prices(months[1..], prices, units - months[0].corrected)
  }
}

// ---- 2. Estimates never use readings from the future ----

proof fn same_so_far(
  account: Account,
  readings: [Reading?; 12],
  others: [Reading?; 12],
  elapsed: Elapsed,
) {
  require every m in 0..elapsed { readings[m] == others[m] }
  claim identical(account.bill_year(readings)[..elapsed], account.bill_year(others)[..elapsed])
  decreases elapsed

  if elapsed > 0 { same_so_far(account, readings, others, elapsed - 1) }
}

// ---- 3. The explanation's steps add up to the bill's change ----

proof fn late_units_at_one_price(home: Household, sent: [Bill], from: Elapsed, last: Month) {
  require are_bills_of(home, sent),
    was_last_read(home, from, last),
    home.prices.is_steady(from, last)

  spec price = home.prices.price_on(calendar.first_day(from))
  claim sent[last].catch_up_cost(home.prices)
    == sent[last].catch_up_units() * explanation.price_at_last_reading(sent[last], home.prices)

  if sent[last].settlement is some(settled) {
    gap_is_corrected(home, sent, from, last)

    sum_scaled(settled.corrections, price, it => it.missed_units(), it => it.cost(home.prices))
  }
}

proof fn catch_ups_end_gaps(home: Household, sent: [Bill], month: Month) {
  require are_bills_of(home, sent)
  claim sent[month].is_catch_up() == ends_a_gap(home, month)
}

// ---- 4. An estimate follows last year ----

// The supplier picks the right months from its bills alone.
proof fn comparable_months_set_the_scale(
  home: Household,
  sent: [Bill],
  from: Elapsed,
  month: Month,
) {
  require are_bills_of(home, sent), was_last_read(home, from, month)
  claim every m in 0..month {
    home.account.sets_scale(sent[..month], m) == (m < from and is_comparable(home, m))
  }
}

// What the bills come to in the months that can be compared.
spec fn comparable_bills(home: Household, sent: [Bill]) -> Int {
  sent.sum(bill => if is_comparable(home, bill.month) { bill.units() } else { 0 })
}

proof fn stretch_is_taken_whole(home: Household, sent: [Bill], from: Month, to: Elapsed) {
  require from <= to <= sent.size, every m in 0..sent.size { sent[m].month == m }
  require every m in from..to - 1 { not home.visited[m] }

  spec counts = is_comparable(home, from)
  claim comparable_bills(home, sent[..to])
    == comparable_bills(home, sent[..from]) + if counts { billed_units(sent[from..to]) } else { 0 }
  claim comparable_units(home, home.used, to)
    == comparable_units(home, home.used, from) + if counts { home.used[from..to].sum() } else { 0 }

  decreases to

  if from < to {
    stretch_is_taken_whole(home, sent, from, to - 1)
    prove is_comparable(home, to - 1) == counts
  }
}

// A stretch's bills come to what it used, even if no one of them is right.
proof fn comparable_up_to(home: Household, sent: [Bill], elapsed: Elapsed) {
  require are_bills_of(home, sent), is_real_reading(home, elapsed)
  claim comparable_bills(home, sent[..elapsed]) == comparable_units(home, home.used, elapsed)
  decreases elapsed

  if elapsed > 0 {
    start = supplier.gap_start(sent[..elapsed - 1])
    comparable_up_to(home, sent, start)
    billed_between(home, sent, start, elapsed)
    stretch_is_taken_whole(home, sent, start, elapsed)
  }
}

proof fn compared_so_far(home: Household, sent: [Bill], from: Elapsed, to: Elapsed) {
  require from <= sent.size < 12, to <= sent.size, home.account.could_have_sent(sent)
  require every m in 0..sent.size {
    home.account.sets_scale(sent, m) == (m < from and is_comparable(home, m))
  }

  claim home.account.compared_now(sent, to) == comparable_bills(home, sent[..min(from, to)])
  claim home.account.compared_then(sent, to)
    == comparable_units(home, home.account.last_year, min(from, to))
  decreases to

  if to > 0 { compared_so_far(home, sent, from, to - 1) }
}

proof fn scale_follows_use(home: Household, sent: [Bill], from: Elapsed, month: Month) {
  require are_bills_of(home, sent), was_last_read(home, from, month)
  claim sent[month].basis.scale == estimates.scale(
    comparable_units(home, home.used, from),
    comparable_units(home, home.account.last_year, from),
  )

  // The supplier counts just the comparable months, and their bills come to what they used.
  comparable_months_set_the_scale(home, sent, from, month)
  compared_so_far(home, sent[..month], from, month)
  comparable_up_to(home, sent, from)
}

proof fn left_out_follows_visits(home: Household, sent: [Bill], from: Elapsed, month: Month) {
  require are_bills_of(home, sent), was_last_read(home, from, month)
  claim says_what_is_left_out(home, sent[month].basis.left_out, from)

  comparable_months_set_the_scale(home, sent, from, month)
}

proof fn same_comparable_units(home: Household, other: Household, to: Elapsed) {
  require home.visited == other.visited, home.account.last_year == other.account.last_year
  require every m in 0..12 {
    home.account.last_year[m] == 0 or home.used[m] == other.used[m]
  }

  claim comparable_units(home, home.used, to) == comparable_units(other, other.used, to)
  claim comparable_units(home, home.account.last_year, to)
    == comparable_units(other, other.account.last_year, to)
  decreases to

  if to > 0 { same_comparable_units(home, other, to - 1) }
}

proof fn unchanged_so_far(home: Household, sent: [Bill], elapsed: Elapsed) {
  require are_bills_of(home, sent), home.used == home.account.last_year
  claim billed_units(sent[..elapsed]) == home.used[..elapsed].sum()
  claim elapsed == 0 or sent[elapsed - 1].units() == home.used[elapsed - 1]
  decreases elapsed

  if elapsed > 0 {
    month = elapsed - 1
    unchanged_so_far(home, sent, month)
    if home.visited[month] {
      billed_up_to(home, sent, elapsed)
    } else {
      unchanged_estimate_is_right(home, sent, month)
    }
  }
}

proof fn unchanged_estimate_is_right(home: Household, sent: [Bill], month: Month) {
  require are_bills_of(home, sent), home.used == home.account.last_year, not home.visited[month]
  claim sent[month].units() == home.used[month]

  start = supplier.gap_start(sent[..month])
  scale_follows_use(home, sent, start, month)

  // The readings so far match last year's, so nothing is scaled.
  prove sent[month].basis.scale == 100
}

// ---- 5. Missed units are spread by days or by season ----

// Two years of bills for one household, which may differ in how missed units are spread.
spec fn are_two_ways(home: Household, sent: [Bill], other: Household, others: [Bill]) -> Bool {
  identical(other, home.with_method(other.account.method))
    and are_bills_of(home, sent)
    and are_bills_of(other, others)
}

proof fn same_estimates(home: Household, sent: [Bill], other: Household, others: [Bill], gap: Gap) {
  require are_two_ways(home, sent, other, others), is_gap_of(home, gap)
  claim every month in gap.first..=gap.last {
    sent[month].basis == others[month].basis and sent[month].estimate == others[month].estimate
  }

  prove every month in gap.first..=gap.last { sent[month].basis == others[month].basis } by {
    scale_follows_use(home, sent, gap.first, month)
    scale_follows_use(other, others, gap.first, month)
    left_out_follows_visits(home, sent, gap.first, month)
    left_out_follows_visits(other, others, gap.first, month)
  }
}

proof fn same_bill_by_either_way(
  home: Household,
  sent: [Bill],
  other: Household,
  others: [Bill],
  gap: Gap,
  empty: Month,
) {
  require are_two_ways(home, sent, other, others), is_gap_of(home, gap)
  require identical(sent, home.bills()), identical(others, other.bills())
  require gap.first <= empty <= gap.last, home.account.last_year[empty] == 0
  claim identical(sent[gap.last], others[gap.last])

  same_estimates(home, sent, other, others, gap)
  gap_starts_at(home, sent, gap.first, gap.last)
  gap_starts_at(other, others, gap.first, gap.last)
  prove every month in gap.first..gap.last { identical(sent[month], others[month]) }
  prove identical(home.readings()[gap.last], other.readings()[gap.last])
  prove identical(
    sent[gap.last],
    home.account.next_bill(sent[..gap.last], home.readings()[gap.last]),
  )
  prove identical(
    others[gap.last],
    other.account.next_bill(others[..gap.last], home.readings()[gap.last]),
  )
  supplier.method_has_no_say(
    home.account,
    other.account,
    sent,
    others,
    gap.last,
    home.readings()[gap.last],
    empty,
  )
}

// ---- 6. The limit and the plan lose no penny ----

spec fn are_fair(sent: [Bill], year: [Payment], prices: Tariff, terms: Terms) -> Bool {
  sent.size == 12 and year.size == 12 and every month in 0..12 {
    year[month].is_fair(sent[month], prices, terms, payments.due_at(year, month).sum())
  }
}

proof fn accounted_for_so_far(
  sent: [Bill],
  year: [Payment],
  prices: Tariff,
  terms: Terms,
  month: Month,
) {
  require are_fair(sent, year, prices, terms)

  spec so_far = year[..month + 1]
  claim sent[..month + 1].sum(bill => bill.charges(prices))
    == so_far.sum(it => it.to_pay()) + so_far.sum(it => it.written_off) + year[month].still_owed()

  decreases month

  if month > 0 { accounted_for_so_far(sent, year, prices, terms, month - 1) }
}

// ---- 7. The standing charge only adds each month's days ----

proof fn rate_has_no_say(
  bill: Bill,
  prices: Tariff,
  other: Tariff,
  terms: Terms,
  due: payments.Schedule,
) {
  require identical(other, Tariff { ..prices, daily_rate: 0 })
  require due.sum() <= 11 * tariff.max_billed_pence
  claim have_the_same_relief(
    payments.for_bill(bill, prices, terms, due),
    payments.for_bill(bill, other, terms, due),
  )

  prove bill.catch_up_cost(prices) == bill.catch_up_cost(other)
  prove terms.write_off(bill.month, bill.corrections(), prices)
    == terms.write_off(bill.month, bill.corrections(), other)
}

proof fn same_relief_so_far(home: Household, without: Household, month: Month) {
  require identical(without, with_daily_rate(home, 0))
  claim have_the_same_relief(home.payments()[month], without.payments()[month])
  decreases month

  prove identical(home.bills(), without.bills())

  if month > 0 { same_relief_so_far(home, without, month - 1) }
  due = payments.due_at(home.payments(), month)
  prove identical(due, payments.due_at(without.payments(), month))
  rate_has_no_say(home.bills()[month], home.prices, without.prices, home.terms, due)
}

// ---- 8. The comparison shows the real gaps and bills ----

proof fn gap_ended_by(home: Household, sent: [Bill], month: Month, gap: Gap) {
  require are_bills_of(home, sent)
  claim (gaps.ended_by(sent[month]) == gap) == (month == gap.last and is_gap_of(home, gap))
}

proof fn same_missed_units(
  home: Household,
  sent: [Bill],
  other: Household,
  others: [Bill],
  gap: Gap,
  guess: [Int],
  truth: [Int],
) {
  require are_two_ways(home, sent, other, others), is_gap_of(home, gap)
  require guess == others[gap.last].settled_months().map(it => it.missed_units())
  require truth.size == gap.last + 1 - gap.first
  require every i, units in truth {
    units == home.used[gap.first + i] - sent[gap.first + i].estimate
  }

  claim guess.size == truth.size and guess.sum() == truth.sum()

  same_estimates(home, sent, other, others, gap)
  gap_is_corrected(other, others, gap.first, gap.last)
  gap_is_paid_for(other, others, gap.first, gap.last)
  missed_from_the_same_estimates(
    others[gap.last].settled_months(),
    home.used[gap.first..gap.last + 1],
    guess,
    truth,
  )
}

proof fn missed_from_the_same_estimates(
  months: [Correction],
  used: [MonthlyUnits],
  guess: [Int],
  truth: [Int],
) {
  require months.size == used.size == guess.size == truth.size
  require every i, it in months {
    guess[i] == it.missed_units() and truth[i] == used[i] - it.estimated
  }

  claim guess.sum() - truth.sum() == months.sum(it => it.corrected) - used.sum()
  decreases months.size

  if months.size > 0 {
    missed_from_the_same_estimates(months[1..], used[1..], guess[1..], truth[1..])
  }
}

proof fn same_cost_at_one_price(
  home: Household,
  sent: [Bill],
  other: Household,
  others: [Bill],
  gap: Gap,
) {
  require are_two_ways(home, sent, other, others),
    is_gap_of(home, gap),
    home.prices.is_steady(gap.first, gap.last)

  spec (first, last, prices) = (gap.first, gap.last, home.prices)
  claim sent[first..last].sum(bill => bill.charges(prices)) + others[last].charges(prices)
    == sent[first..last + 1].sum(bill => prices.cost(bill.month, home.used[bill.month]))
      + prices.for_days(first, last)

  same_estimates(home, sent, other, others, gap)
  sum_in_step(
    sent[first..last],
    others[first..last],
    bill => bill.units_cost(prices),
    bill => bill.units_cost(prices),
  )
  paid_at_one_price(other, others, gap)
  owed_at_one_price(home, sent, gap)
  bills.days_add_up(sent, prices, first, last - 1)
}

spec fn cost_at_first_price(home: Household, gap: Gap) -> Int {
  home.prices.price_on(gap.first_day()) * home.used[gap.first..gap.last + 1].sum()
}

proof fn paid_at_one_price(home: Household, sent: [Bill], gap: Gap) {
  require are_bills_of(home, sent), is_gap_of(home, gap), home.prices.is_steady(gap.first, gap.last)
  claim sent[gap.first..gap.last + 1].sum(bill => bill.units_cost(home.prices))
    == cost_at_first_price(home, gap)

  (months, price) = (sent[gap.last].settled_months(), home.prices.price_on(gap.first_day()))
  gap_is_corrected(home, sent, gap.first, gap.last)
  gap_is_paid_for(home, sent, gap.first, gap.last)

  sum_scaled(months, price, it => it.corrected, it => home.prices.cost(it.month, it.corrected))
}

proof fn owed_at_one_price(home: Household, sent: [Bill], gap: Gap) {
  require are_bills_of(home, sent), home.prices.is_steady(gap.first, gap.last)

  spec in_gap = sent[gap.first..gap.last + 1]
  claim in_gap.sum(bill => home.prices.cost(bill.month, home.used[bill.month]))
    == cost_at_first_price(home, gap)

  price = home.prices.price_on(gap.first_day())

  sum_scaled(
    in_gap,
    price,
    bill => home.used[bill.month],
    bill => home.prices.cost(bill.month, home.used[bill.month]),
  )
}
