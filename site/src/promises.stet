// What the brief and the page promise of a whole year, proved for every household that the page can
// hold. Sections 1 to 3 are the brief's three rules. The steps towards each section are under the
// same number in proofs/promises.stet.
import ./bills
import ./calendar { Month }
import ./estimates { LeftOut }
import ./explanation { explain }
import ./gaps { Gap }
import ./household { Elapsed, Household }
import ./meter { MonthlyUnits, Reading }
import ./payments { Payment }
import ./placements { as_used, by_method }
import ./spreading { Method }
import ./supplier { Account, billed_units }
import ./tariff { DailyRate, Tariff }
import ./terms { Terms }
import ./unit_lines

part proofs/promises

// The year opens with a real reading.
spec fn is_real_reading(home: Household, elapsed: Elapsed) -> Bool {
  elapsed == 0 or home.visited[elapsed - 1]
}

// Whether the latest real reading before this month's visit was at `from`.
spec fn was_last_read(home: Household, from: Elapsed, month: Month) -> Bool {
  from <= month and is_real_reading(home, from) and every m in from..month { not home.visited[m] }
}

spec fn is_gap_of(home: Household, gap: Gap) -> Bool {
  was_last_read(home, gap.first, gap.last) and home.visited[gap.last]
}

spec fn ends_a_gap(home: Household, month: Month) -> Bool {
  home.visited[month] and not is_real_reading(home, month)
}

// ---- 1. Between two real readings, the bills match the meter ----

pub proof fn bills_match_the_meter(home: Household, from: Elapsed, to: Elapsed) {
  require from <= to, is_real_reading(home, from), is_real_reading(home, to)
  claim billed_units(home.bills()[from..to]) == meter.difference(home.dials(from), home.dials(to))

  // Nobody pays for a unit that they didn't use, or gets one free.
  claim billed_units(home.bills()[from..to]) == home.used[from..to].sum()

  billed_between(home, home.bills(), from, to)
}

// A real reading settles each month since the one before, once, from the estimate that it was
// given.
pub proof fn corrections_are_for_the_right_months(home: Household, from: Elapsed, last: Month) {
  require was_last_read(home, from, last), home.visited[last]

  spec bill = home.bills()[last]
  claim bill.settlement?.earlier == home.dials(from)
    and bill.settlement?.reading == home.dials(last + 1)
  claim bill.settled_months().size == last + 1 - from
  claim every i, settled in bill.settled_months() {
    settled.month == from + i and settled.estimated == home.bills()[settled.month].estimate
  }

  gap_is_corrected(home, home.bills(), from, last)
}

// By then, each of those months has been paid for once, at its own prices, and so has each day.
pub proof fn each_month_is_paid_for_once(home: Household, from: Elapsed, last: Month) {
  require was_last_read(home, from, last), home.visited[last]

  spec months = home.bills()[last].settled_months()
  claim home.bills()[from..last + 1].sum(bill => bill.charges(home.prices))
    == months.sum(it => home.prices.cost(it.month, it.corrected)) + home.prices.for_days(from, last)
  claim months.sum(it => it.corrected) == home.used[from..last + 1].sum()

  gap_is_paid_for(home, home.bills(), from, last)
  bills.days_add_up(home.bills(), home.prices, from, last)
}

// However many visits are missed, no unit costs more than the higher price or less than the lower.
// So at one price, they change when the household pays and not how much.
pub proof fn missed_visits_never_overcharge(home: Household, from: Elapsed, last: Month) {
  require was_last_read(home, from, last), home.visited[last]

  spec paid = home.bills()[from..last + 1].sum(bill => bill.charges(home.prices))
    - home.prices.for_days(from, last)
  spec used = home.used[from..last + 1].sum()
  claim paid <= used * max(home.prices.old_price, home.prices.new_price)
  claim paid >= used * min(home.prices.old_price, home.prices.new_price)

  each_month_is_paid_for_once(home, from, last)
  cost_is_between_the_prices(home.bills()[last].settled_months(), home.prices, used)
}

// ---- 2. Estimates never use readings from the future ----

// Whatever is read after a month, its bill is the same.
pub proof fn bills_ignore_later_readings(
  account: Account,
  readings: [Reading?; 12],
  others: [Reading?; 12],
  month: Month,
) {
  require every m in 0..=month { readings[m] == others[m] }
  claim account.bill_year(readings)[month] == account.bill_year(others)[month]

  same_so_far(account, readings, others, month + 1)
}

// So redrawing a later month of this year, or missing its visit, moves no earlier bill.
pub proof fn bills_ignore_later_use(home: Household, redrawn: Household, month: Month) {
  require identical(home.account, redrawn.account)
  require every m in 0..=month {
    home.used[m] == redrawn.used[m] and home.visited[m] == redrawn.visited[m]
  }

  claim home.bills()[month] == redrawn.bills()[month]

  bills_ignore_later_readings(home.account, home.readings(), redrawn.readings(), month)
}

// Whatever is used or read after a month, that month's amount to pay is the same.
pub proof fn payments_ignore_later_use(home: Household, redrawn: Household, month: Month) {
  require identical(home.account, redrawn.account)
  require identical(home.prices, redrawn.prices), identical(home.terms, redrawn.terms)
  require every m in 0..=month {
    home.used[m] == redrawn.used[m] and home.visited[m] == redrawn.visited[m]
  }

  claim identical(home.payments()[month], redrawn.payments()[month])
  decreases month

  if month > 0 { payments_ignore_later_use(home, redrawn, month - 1) }
  same_so_far(home.account, home.readings(), redrawn.readings(), month + 1)
}

// ---- 3. The explanation's steps add up to the bill's change ----
// The sum is a claim on the type Explanation, and `explain` claims each step's amount. These say
// that each cause only gets the blame that it should.

// A bill that ends a gap is compared with the month before as this bill corrects it, and says how
// far that month's estimate was out. Any other is compared with the month before as it was billed.
pub proof fn the_month_before_is_taken_as_corrected(home: Household, month: Month) {
  spec (why, sent) = (explain(home, month), home.bills())
  claim if ends_a_gap(home, month) {
    why.estimate_error
        == home.prices.cost(month - 1, why.previous_units)
          - home.prices.cost(month - 1, sent[month - 1].estimate)
      and any it in sent[month].settled_months() {
        it.month == month - 1 and it.corrected == why.previous_units
      }
  } else {
    why.previous_units == why.previous.own_units() and why.estimate_error == 0
  }

  catch_ups_end_gaps(home, home.bills(), month)
}

// Extra use is blamed just when the month has more units than that.
pub proof fn extra_use_follows_the_units(home: Household, month: Month) {
  spec why = explain(home, month)
  spec (before, now) = (why.previous_units, home.bills()[month].own_units())
  claim (why.extra_use > 0) == (now > before) and (why.extra_use < 0) == (now < before)

  if month > 0 {
    tariff.more_units_cost_more(home.prices, month - 1, min(before, now), max(before, now))
  }
}

// The price gets no blame unless it changed since the last real reading or the month before.
pub proof fn a_steady_price_is_never_blamed(home: Household, from: Elapsed, month: Month) {
  require was_last_read(home, from, month)

  spec why = explain(home, month)
  claim if home.prices.is_steady(from, month) { why.price_on_late == 0 }
  claim if month > 0 and home.prices.is_steady(month - 1, month) { why.price_change == 0 }
  claim if month == 0 and home.prices.only_price(0) == home.prices.old_price {
    why.price_change == 0
  }

  if home.prices.is_steady(from, month) { late_units_at_one_price(home, home.bills(), from, month) }
}

// The price's part of a catch-up is measured from the first day after the last real reading.
pub proof fn catch_up_is_valued_as_its_gap_began(home: Household, from: Elapsed, month: Month) {
  require was_last_read(home, from, month), home.visited[month]
  claim explanation.price_at_last_reading(home.bills()[month], home.prices)
    == if home.prices.change_day <= calendar.first_day(from) {
      home.prices.new_price
    } else {
      home.prices.old_price
    }

  gap_is_corrected(home, home.bills(), from, month)
}

// Catch-up gets no blame unless this bill or the one before it ends a run of missed visits.
pub proof fn catch_up_needs_a_missed_visit(home: Household, month: Month) {
  require not ends_a_gap(home, month), month == 0 or not ends_a_gap(home, month - 1)
  claim explain(home, month).catch_up == 0

  catch_ups_end_gaps(home, home.bills(), month)
  if month > 0 { catch_ups_end_gaps(home, home.bills(), month - 1) }
}

// A bill's Catch-up step is just what its catch-up lines come to, and the next bill's takes that
// off.
pub proof fn catch_up_has_one_figure(home: Household, month: Month) {
  require ends_a_gap(home, month)

  spec lines = unit_lines.on_bill(home.bills()[month], home.prices)
  spec printed = lines.filter(it => it.is_catch_up).sum(it => it.cost())
  claim explain(home, month).catch_up == printed
  claim if month + 1 < calendar.month_count { explain(home, month + 1).catch_up == -printed }
}

// ---- 4. An estimate follows last year ----

// Whether a real reading parts this month from every one that used nothing last year.
spec fn is_comparable(home: Household, month: Month) -> Bool {
  every other in 0..calendar.month_count {
    home.account.last_year[other] > 0
      or any between in min(month, other)..max(month, other) { home.visited[between] }
  }
}

spec fn comparable_units(home: Household, year: [MonthlyUnits; 12], to: Elapsed) -> Int {
  claim 0 <= result <= to * meter.max_monthly_units

  range_list(0, to).sum(month => if is_comparable(home, month) { year[month] } else { 0 })
}

spec fn says_what_is_left_out(home: Household, left_out: LeftOut, to: Elapsed) -> Bool {
  (left_out == :no_stretch) == (every month in 0..to { is_comparable(home, month) })
    and (left_out == :every_stretch)
      == (to > 0 and every month in 0..to { not is_comparable(home, month) })
}

// An estimate is last year's same month, scaled by the real use up to the last real reading. Both
// years leave out each stretch between two readings that has a month which was empty last year.
pub proof fn estimates_follow_last_year(home: Household, from: Elapsed, month: Month) {
  require was_last_read(home, from, month)

  spec bill = home.bills()[month]
  spec (used, last_year) = (home.used, home.account.last_year)
  claim bill.basis.scale
    == estimates.scale(comparable_units(home, used, from), comparable_units(home, last_year, from))
  claim if not last_year[..from].has(0) {
    bill.basis.scale == estimates.scale(used[..from].sum(), last_year[..from].sum())
  }

  claim says_what_is_left_out(home, bill.basis.left_out, from)
  claim bill.estimate == estimates.estimate(last_year[month], bill.basis.scale)

  // A missed visit is billed for that and for its days, and for nothing else.
  claim if not home.visited[month] {
    bill.units() == bill.estimate
      and bill.charges(home.prices)
        == home.prices.cost(month, bill.estimate) + home.prices.for_days(month, month)
  }

  scale_follows_use(home, home.bills(), from, month)
  left_out_follows_visits(home, home.bills(), from, month)
}

// Living in a home that stood empty last year is no reason to be estimated any higher. Whatever is
// used in those months, every estimate is the same.
pub proof fn use_in_empty_months_moves_no_estimate(
  home: Household,
  used: [MonthlyUnits; 12],
  month: Month,
) {
  require every m in 0..calendar.month_count {
    home.account.last_year[m] == 0 or used[m] == home.used[m]
  }

  claim Household { ..home, used }.bills()[month].estimate == home.bills()[month].estimate

  (other, from) = (Household { ..home, used }, supplier.gap_start(home.bills()[..month]))
  estimates_follow_last_year(home, from, month)
  estimates_follow_last_year(other, from, month)
  same_comparable_units(home, other, from)
}

// A household that lives just as it did last year is never startled, whichever visits are missed.
pub proof fn an_unchanged_year_is_billed_as_used(home: Household, month: Month) {
  require home.used == home.account.last_year
  claim home.bills()[month].units() == home.used[month]

  unchanged_so_far(home, home.bills(), month + 1)
}

// ---- 5. Missed units are spread by days or by season ----

// The missed units are shared by days or by last year's use, to within a unit of rounding.
pub proof fn missed_units_are_spread_evenly(home: Household, from: Elapsed, last: Month) {
  require was_last_read(home, from, last), home.visited[last]
  claim home.account.spreads_evenly(home.bills()[last].settled_months(), from, last)

  gap_starts_at(home, home.bills(), from, last)
}

// So by days, two months of one length are treated alike, unless one has run out.
pub proof fn equal_months_take_equal_shares(home: Household, from: Elapsed, last: Month) {
  require was_last_read(home, from, last), home.visited[last], home.account.method == :days

  spec months = home.bills()[last].settled_months()
  claim every one in months {
    every other in months {
      if calendar.days_in(one.month) == calendar.days_in(other.month) and one.corrected > 0 {
        one.missed_units() <= other.missed_units() + 1
      }
    }
  }

  missed_units_are_spread_evenly(home, from, last)
}

// An empty month isn't a season, so it can't push its units into a month with a higher price.
pub proof fn an_empty_month_leaves_it_to_the_days(home: Household, gap: Gap, empty: Month) {
  require is_gap_of(home, gap), gap.first <= empty <= gap.last, home.account.last_year[empty] == 0

  spec (days, season) = (home.with_method(:days), home.with_method(:season))
  claim season.bills()[gap.last].charges(home.prices) == days.bills()[gap.last].charges(home.prices)

  same_bill_by_either_way(days, days.bills(), season, season.bills(), gap, empty)
}

// ---- 6. The limit and the plan lose no penny ----

// After every bill, the charges so far have all been asked for or written off, or are still owed.
pub proof fn every_penny_is_accounted_for(home: Household, month: Month) {
  spec so_far = home.payments()[..month + 1]
  spec charged = home.bills()[..month + 1].sum(bill => bill.charges(home.prices))
  spec asked = so_far.sum(it => it.to_pay())
  claim charged == asked + so_far.sum(it => it.written_off) + so_far[month].still_owed()

  // So there's no interest, and nothing is asked for twice or ahead of time.
  claim asked <= charged

  accounted_for_so_far(home.bills(), home.payments(), home.prices, home.terms, month)
}

pub proof fn nothing_is_paid_out_while_anything_is_owed(home: Household, month: Month) {
  spec payment = home.payments()[month]
  claim payment.still_owed() >= 0
  claim if payment.still_owed() > 0 { payment.to_pay() >= 0 }
}

// Money that's given back all reaches the household, off this bill or off what it still owes.
pub proof fn no_refund_is_cut(home: Household, month: Month) {
  require home.bills()[month].catch_up_cost(home.prices) <= 0

  spec payment = home.payments()[month]
  spec owed_before = if month == 0 { 0 } else { home.payments()[month - 1].still_owed() }
  claim payment.written_off == 0 and payment.put_off == 0
  claim payment.to_pay() + payment.still_owed()
    == home.bills()[month].charges(home.prices) + owed_before
}

// Now or later, a household never pays more catch-up than the months within its limit come to.
pub proof fn nothing_beyond_the_limit_is_paid_for(home: Household, month: Month, limit: Int) {
  require home.terms.months_back is some(months_back) and months_back == limit

  spec bill = home.bills()[month]
  spec within = bill.corrections().filter(it => it.month >= month - limit)
  claim bill.catch_up_cost(home.prices) - home.payments()[month].written_off
    <= max(within.sum(it => it.cost(home.prices)), 0)

  prove bill.catch_up_cost(home.prices) == bill.corrections().sum(it => it.cost(home.prices))
  prove home.payments()[month].written_off
    == terms.written_off_by(home.terms.months_back, month, bill.corrections(), home.prices)
}

// The terms change no units, readings, estimates or charges.
pub proof fn terms_change_no_bill(home: Household, other: Terms, month: Month) {
  spec changed = Household { ..home, terms: other }
  claim identical(changed.readings(), home.readings()) and identical(changed.bills(), home.bills())
  claim changed.payments()[month].charges == home.bills()[month].charges(home.prices)
}

// With no limit and one bill, as in an old link, each bill asks for just its charges.
pub proof fn plain_terms_ask_for_the_charges(home: Household, month: Month) {
  require home.terms.months_back is none, home.terms.instalments == 1

  spec payment = home.payments()[month]
  claim payment.to_pay() == home.bills()[month].charges(home.prices)
  claim not payment.is_adjusted() and payment.still_owed() == 0

  decreases month

  if month > 0 { plain_terms_ask_for_the_charges(home, month - 1) }
}

// ---- 7. The standing charge only adds each month's days ----

// Read or estimated, a bill charges for its units and for the days of its own month.
pub proof fn each_day_is_charged_for_once(home: Household, month: Month) {
  spec (bill, prices) = (home.bills()[month], home.prices)
  claim bill.standing_charge(prices) == calendar.days_in(month) * prices.daily_rate
  claim home.payments()[month].charges == bill.units_cost(prices) + bill.standing_charge(prices)

  // So each day so far has been charged for once, whichever visits were missed.
  spec so_far = home.bills()[..month + 1]
  spec standing = so_far.sum(it => it.standing_charge(prices))
  claim standing == calendar.day_after(month) * prices.daily_rate
  claim if month == 11 { standing == 365 * prices.daily_rate }
  claim so_far.sum(it => it.charges(prices)) == so_far.sum(it => it.units_cost(prices)) + standing

  bills.days_add_up(home.bills(), prices, 0, month)
}

spec fn with_daily_rate(home: Household, daily_rate: DailyRate) -> Household {
  Household { ..home, prices: Tariff { ..home.prices, daily_rate } }
}

// Whether two payments differ in nothing but their charges.
spec fn have_the_same_relief(one: Payment, other: Payment) -> Bool {
  one.written_off == other.written_off
    and one.put_off == other.put_off
    and one.instalment == other.instalment
    and one.set_against == other.set_against
    and identical(one.due_later, other.due_later)
}

// The standing charge changes no units, estimates or catch-up.
pub proof fn a_standing_charge_only_adds_its_days(home: Household, month: Month) {
  spec (without, bill) = (with_daily_rate(home, 0), home.bills()[month])
  claim identical(home.bills(), without.bills())
  claim bill.own_cost(home.prices) == bill.own_cost(without.prices)
  claim bill.catch_up_cost(home.prices) == bill.catch_up_cost(without.prices)

  // Nor does it change a write-off or an instalment.
  spec (payment, payment_without) = (home.payments()[month], without.payments()[month])
  claim have_the_same_relief(payment, payment_without)

  // So no bill asks a penny more or less for it than the month's own days come to.
  spec standing = calendar.days_in(month) * home.prices.daily_rate
  claim payment.charges == payment_without.charges + standing
  claim payment.to_pay() == payment_without.to_pay() + standing

  same_relief_so_far(home, without, month)
}

// ---- 8. The comparison shows the real gaps and bills ----

// The page finds each run of missed visits that a reading ends, and nothing else.
pub proof fn gaps_are_the_missed_visits(home: Household, gap: Gap) {
  claim gaps.find(home.bills()).has(gap) == is_gap_of(home, gap)

  gap_ended_by(home, home.bills(), gap.last, gap)
}

pub proof fn the_chosen_way_is_the_real_bill(home: Household, gap: Gap) {
  require is_gap_of(home, gap)

  spec (chosen, bill) = (by_method(home, gap, home.account.method), home.bills()[gap.last])
  claim chosen.charges == bill.charges(home.prices)
  claim chosen.before_plan()
    == home.payments()[gap.last].to_pay() - home.payments()[gap.last].plan_total()
  claim chosen.missed == bill.settled_months().map(it => it.missed_units())
}

// By days, by season and as they were used, the units are the same. So only a price change inside
// the gap can make one way's charges more than another's.
pub proof fn every_way_places_the_same_units(home: Household, gap: Gap, method: Method) {
  require is_gap_of(home, gap)

  spec (guess, truth) = (by_method(home, gap, method), as_used(home, gap))
  claim guess.missed.size == truth.missed.size and guess.missed.sum() == truth.missed.sum()
  claim if home.prices.is_steady(gap.first, gap.last) { guess.charges == truth.charges }

  other = home.with_method(method)
  same_missed_units(home, home.bills(), other, other.bills(), gap, guess.missed, truth.missed)
  if home.prices.is_steady(gap.first, gap.last) {
    same_cost_at_one_price(home, home.bills(), other, other.bills(), gap)
  }
}
