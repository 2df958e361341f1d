// Where a gap's missed units could be put, and what its last bill would then come to.
import ./bills { Correction }
import ./gaps { Gap }
import ./household { Household }
import ./payments
import ./spreading { Method }
import ./tariff { Pence }
import ./terms

pub data Placement {
  // The units above the estimate for each month of the gap, including its last.
  missed: List<Int>,
  // The last bill's charges, and the parts of them that would be written off and put off.
  charges: Pence,
  written_off: Pence,
  put_off: Pence,
  // What that bill's lines for earlier plans come to. It's none for the real use, which is only
  // worked out for this one gap.
  for_earlier_plans: Pence?,
}

pub fn Placement.before_plan(self) -> Pence { @charges - @written_off }

pub fn by_method(home: Household, gap: Gap, method: Method) -> Placement {
  require home.visited[gap.last]
  claim never panics
  claim terminates

  // It's the bill that the household would get, if it chose this way.
  spec would_be = home.with_method(method).bills()[gap.last]
  claim result.charges == would_be.charges(home.prices)
  claim result.written_off == home.with_method(method).payments()[gap.last].written_off
  claim result.missed == would_be.settled_months().map(it => it.missed_units())

  bill = home.with_method(method).bills()[gap.last]
  var missed = bill.corrections().map(correction => correction.missed_units())
  missed.push(bill.own_units() - bill.estimate)
  payment = home.with_method(method).payments()[gap.last]
  Placement {
    missed,
    charges: bill.charges(home.prices),
    written_off: payment.written_off,
    put_off: payment.put_off,
    for_earlier_plans: payment.instalment + payment.set_against,
  }
}

// The supplier can't know this one.
pub fn as_used(home: Household, gap: Gap) -> Placement {
  claim never panics
  claim terminates
  claim result.missed.size == gap.last + 1 - gap.first
  claim every i, units in result.missed {
    units == home.used[gap.first + i] - home.bills()[gap.first + i].estimate
  }

  // With the earlier bills, it pays for each month's real use at that month's prices, and for
  // each month's days.
  claim home.bills()[gap.first..gap.last].sum(bill => bill.charges(home.prices)) + result.charges
    == home.bills()[gap.first..gap.last + 1]
        .sum(bill => home.prices.cost(bill.month, home.used[bill.month]))
      + home.prices.for_days(gap.first, gap.last)

  // The limit applies to the corrections that the real use would have called for.
  spec true_corrections = home.bills()[gap.first..gap.last].map(bill => Correction {
    month: bill.month,
    estimated: bill.estimate,
    corrected: home.used[bill.month],
  })

  claim result.written_off
    == terms.written_off_by(home.terms.months_back, gap.last, true_corrections, home.prices)

  proof bills.days_add_up(home.bills(), home.prices, gap.first, gap.last - 1)
  sent = home.bills()[gap.first..gap.last + 1]
  owed = sent.sum(bill => home.prices.cost(bill.month, home.used[bill.month]))
  paid = sent[..sent.size - 1].sum(bill => bill.units_cost(home.prices))
  corrections = sent[..sent.size - 1].map(bill => Correction {
    month: bill.month,
    estimated: bill.estimate,
    corrected: home.used[bill.month],
  })

  written_off = home.terms.write_off(gap.last, corrections, home.prices)
  left = max(corrections.sum(it => it.cost(home.prices)) - written_off, 0)
  Placement {
    missed: sent.map(bill => home.used[bill.month] - bill.estimate),
    charges: owed - paid + home.prices.standing_charge(gap.last),
    written_off,
    put_off: left - payments.divide(left, home.terms.instalments)[0],
    for_earlier_plans: none,
  }
}
