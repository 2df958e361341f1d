// How the supplier works out a year's bills. It never sees what the household really used, but only
// the readings that were taken.
import json { Json }
import ./bills { Bill, Correction, Settlement }
import ./calendar { Month, month_count }
import ./estimates { Basis, LeftOut }
import ./meter { MonthlyUnits, Reading }
import ./spreading { Method }

part proofs/supplier

// What the supplier knows as the year begins.
pub data Account is Json { opening: Reading, last_year: [MonthlyUnits; 12], method: Method }

// Each month has the reading from its last day, or none if that visit was missed.
pub fn Account.bill_year(self, readings: [Reading?; 12]) -> List<Bill> {
  claim never panics
  claim terminates
  claim result.size == month_count and @could_have_sent(result)
  claim every month in 0..month_count {
    identical(result[month], @next_bill(result[..month], readings[month]))
  }

  // This lets a proof compare the bills of two accounts.
  claim every month in 0..month_count { @next_bill(result[..month], readings[month]) returns _ }

  claim every month, bill in result { bill.settlement?.reading == readings[month] }
  claim every month, bill in result { @follows_last_year(result[..month], bill) }
  claim every month, bill in result { @balances(result[..month], bill) }
  claim every month, bill in result { @corrects_the_gap(result[..month], bill) }
  claim every month, bill in result {
    @spreads_evenly(bill.settled_months(), gap_start(result[..month]), month)
  }

  var sent = List<Bill>()
  for month in 0..month_count { sent.push(@next_bill(sent, readings[month])) }

  sent
}

// This is given the bills so far and today's reading, so it has no way to see a later one.
pub fn Account.next_bill(self, sent: [Bill], reading: Reading?) -> Bill {
  require sent.size < month_count
  proved require @could_have_sent(sent)
  claim never panics
  claim terminates
  claim result.estimate <= 2 * @last_year[sent.size]
  claim result.month == sent.size and result.settlement?.reading == reading
  claim @follows_last_year(sent, result)
  claim @balances(sent, result)
  claim @corrects_the_gap(sent, result)
  claim @spreads_evenly(result.settled_months(), gap_start(sent), sent.size)

  month = sent.size
  start = gap_start(sent)
  basis = @basis(sent)
  estimate = estimates.estimate(@last_year[month], basis.scale)
  today = reading else return Bill { month, basis, estimate, settlement: none }

  proof sum_same(sent[start..], bill => bill.units(), bill => bill.estimate)
  settlement = @settle(start, sent[start..], estimate, @last_reading(sent), today)
  Bill { month, basis, estimate, settlement }
}

// How this year compares with last year, a stretch at a time. One with a month that used nothing
// last year is left out whole, since the dials can't tell that month's units from the others'.
pub fn Account.basis(self, sent: [Bill]) -> Basis {
  require sent.size < month_count
  proved require @could_have_sent(sent)
  claim never panics
  claim terminates
  claim result.scale
    == estimates.scale(@compared_now(sent, sent.size), @compared_then(sent, sent.size))
  claim (result.left_out == :no_stretch)
    == every month in 0..gap_start(sent) { @sets_scale(sent, month) }
  claim (result.left_out == :every_stretch)
    == (gap_start(sent) > 0 and every month in 0..sent.size { not @sets_scale(sent, month) })

  var this_year = 0, last_year = 0, is_any_left_out = false, first = 0
  for last, bill in sent {
    invariant first == gap_start(sent[..last])
    invariant this_year == @compared_now(sent, first) and last_year == @compared_then(sent, first)
    invariant is_any_left_out == any month in 0..first { not @sets_scale(sent, month) }
    invariant (last_year > 0) == any month in 0..first { @sets_scale(sent, month) }

    if not bill.is_read() { continue }
    proof months_follow_their_stretch(self, sent, first, last)
    (stretch, a_year_ago) = (sent[first..last + 1], @last_year[first..last + 1])
    if a_year_ago.has(0) {
      is_any_left_out = true
    } else {
      this_year += stretch.sum(it => it.units())
      last_year += a_year_ago.sum()
    }

    first = last + 1
  }

  proof run_is_compared_whole(self, sent, first, sent.size, false)
  left_out: LeftOut = if not is_any_left_out {
    :no_stretch
  } else if last_year > 0 {
    :some_stretches
  } else {
    :every_stretch
  }

  Basis { scale: estimates.scale(this_year, last_year), left_out }
}

// The same rule, a month at a time. A month counts once a real reading covers it, so long as one
// parts it from every month that used nothing last year.
pub spec fn Account.sets_scale(self, sent: [Bill], month: Month) -> Bool {
  require month < sent.size <= month_count

  month < gap_start(sent) and every other in 0..sent.size {
    @last_year[other] > 0
      or any between in min(month, other)..max(month, other) { sent[between].is_read() }
  }
}

// The units that count towards the scale before month `to`, this year and last.
pub spec fn Account.compared_now(self, sent: [Bill], to: Size) -> Int {
  require to <= sent.size < month_count, @could_have_sent(sent)

  sent[..to].sum(bill => if @sets_scale(sent, bill.month) { bill.units() } else { 0 })
}

pub spec fn Account.compared_then(self, sent: [Bill], to: Size) -> Int {
  require to <= sent.size < month_count, @could_have_sent(sent)

  sent[..to].sum(bill => if @sets_scale(sent, bill.month) { @last_year[bill.month] } else { 0 })
}

// The bills run from July without a break, and none is estimated at over twice last year's month.
pub spec fn Account.could_have_sent(self, sent: [Bill]) -> Bool {
  sent.size <= month_count and every month, bill in sent {
    bill.month == month and bill.estimate <= 2 * @last_year[month]
  }
}

pub spec fn Account.follows_last_year(self, sent: [Bill], bill: Bill) -> Bool {
  sent.size < month_count
    and @could_have_sent(sent)
    and bill.basis == @basis(sent)
    and bill.estimate == estimates.estimate(@last_year[bill.month], bill.basis.scale)
}

// A bill with a real reading brings the units since the last one up to the meter's difference.
pub spec fn Account.balances(self, sent: [Bill], bill: Bill) -> Bool {
  today = bill.settlement?.reading else return true
  billed_units(sent[gap_start(sent)..]) + bill.units()
    == meter.difference(@last_reading(sent), today)
}

// A bill with a real reading starts from the last one, and corrects each estimate since.
pub spec fn Account.corrects_the_gap(self, sent: [Bill], bill: Bill) -> Bool {
  settlement = bill.settlement else return true
  settlement.earlier == @last_reading(sent) and corrects(settlement, sent[gap_start(sent)..])
}

pub spec fn corrects(settlement: Settlement, gap: [Bill]) -> Bool {
  settlement.corrections.size == gap.size and every i, correction in settlement.corrections {
    correction.month == gap[i].month and correction.estimated == gap[i].estimate
  }
}

// Of two months in a gap, neither is corrected against the other, and one only gives back less than
// its share if it has run out.
pub spec fn Account.spreads_evenly(self, months: [Correction], first: Size, last: Month) -> Bool {
  opaque
  first <= last and every one in months {
    every other in months {
      not (one.missed_units() > 0 and other.missed_units() < 0)
        and (one.corrected == 0
          or spreading.takes_no_more(
            one.missed_units(),
            @weight(one.month, first, last),
            other.missed_units(),
            @weight(other.month, first, last),
          ))
    }
  }
}

// How much a month counts for, in a gap from `first` to `last`.
pub spec fn Account.weight(self, month: Month, first: Month, last: Month) -> Int {
  has_pattern = every m in first..=last { @last_year[m] > 0 }
  if @method == :season and has_pattern { @last_year[month] } else { calendar.days_in(month) }
}

pub spec fn billed_units(sent: [Bill]) -> Int { sent.sum(bill => bill.units()) }

// The first month that no real reading covers yet.
pub fn gap_start(sent: [Bill]) -> Size {
  claim result <= sent.size
  claim result == 0 or sent[result - 1].is_read()
  claim every month in result..sent.size { not sent[month].is_read() }

  last_read = sent.find_last_where(bill => bill.is_read()) else return 0
  last_read + 1
}

pub fn Account.last_reading(self, sent: [Bill]) -> Reading {
  sent[..gap_start(sent)].last()?.settlement?.reading else @opening
}

// Shares the meter's difference among the estimated months of `gap`, and the month that ends it.
fn Account.settle(
  self,
  start: Month,
  gap: [Bill],
  own_estimate: MonthlyUnits,
  earlier: Reading,
  reading: Reading,
) -> Settlement {
  require start + gap.size < month_count
  proved require every i, bill in gap { bill.month == start + i }
  claim never panics
  claim terminates
  claim result.earlier == earlier and result.reading == reading
  claim corrects(result, gap)
  claim @spreads_evenly(result.months(start + gap.size, own_estimate), start, start + gap.size)
  claim gap.sum(bill => bill.estimate)
      + result.corrections.sum(it => it.missed_units())
      + result.own_units
    == meter.difference(earlier, reading)

  var estimated = gap.map(bill => bill.estimate)
  estimated.push(own_estimate)
  weights = @weights(start, start + gap.size)
  corrected = spreading.spread(meter.difference(earlier, reading), estimated, weights)

  corrections = List.filled_by(gap.size, i => Correction {
    month: gap[i].month,
    estimated: gap[i].estimate,
    corrected: corrected[i],
  })

  Settlement { earlier, reading, own_units: corrected[gap.size], corrections }
}

// The months from `first` to `last` that used nothing last year.
pub fn Account.empty_months(self, first: Month, last: Month) -> List<Month> {
  claim never panics
  claim every month in 0..month_count {
    result.has(month) == (first <= month <= last and @last_year[month] == 0)
  }

  var empty = List<Month>()
  for month in first..=last {
    if @last_year[month] == 0 { empty.push(month) }
  }

  empty
}

// The seasons are the household's own, from last year. An empty month isn't a season, since it
// would leave all its units to the others. So if the gap has one, the days decide.
fn Account.weights(self, first: Month, last: Month) -> List<MonthlyUnits> {
  require first <= last
  claim never panics
  claim result.size == last + 1 - first and result.sum() > 0
  claim every i, weight in result { weight == @weight(first + i, first, last) }

  season = @last_year[first..last + 1]
  if @method == :season and @empty_months(first, last).is_empty() { return season }
  List.filled_by(season.size, i => calendar.days_in(first + i))
}
