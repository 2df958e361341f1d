// Where a gap's missed units could be put, and what its last bill would then come to.
import ./gaps { Gap }
import ./household { Household }
import ./spreading { Method }
import ./tariff { Pence }

// `missed` has the units above the estimate for each month of the gap, including its last.
pub data Placement { missed: List<Int>, total: Pence }

pub fn by_method(home: Household, gap: Gap, method: Method) -> Placement {
  require home.visited[gap.last]
  claim never panics
  claim terminates

  // It's the bill that the household would get, if it chose this way.
  spec would_be = home.with_method(method).bills()[gap.last]
  claim result.total == would_be.total(home.prices)
  claim result.missed == would_be.settled_months().map(it => it.missed_units())

  bill = home.with_method(method).bills()[gap.last]
  settlement = bill.settlement else panic("a gap ends with a real reading")
  var missed = settlement.corrections.map(correction => correction.missed_units())
  missed.push(settlement.own_units - bill.estimate)
  Placement { missed, total: bill.total(home.prices) }
}

// The supplier can't know this one.
pub fn as_used(home: Household, gap: Gap) -> Placement {
  claim never panics
  claim terminates
  claim result.missed.size == gap.last + 1 - gap.first
  claim every i, units in result.missed {
    units == home.used[gap.first + i] - home.bills()[gap.first + i].estimate
  }

  // With the earlier bills, it pays for each month's real use at that month's prices.
  claim home.bills()[gap.first..gap.last].sum(bill => bill.total(home.prices)) + result.total
    == home.bills()[gap.first..gap.last + 1]
      .sum(bill => home.prices.cost(bill.month, home.used[bill.month]))

  sent = home.bills()[gap.first..gap.last + 1]
  owed = sent.sum(bill => home.prices.cost(bill.month, home.used[bill.month]))
  paid = sent[..sent.size - 1].sum(bill => bill.total(home.prices))
  Placement { missed: sent.map(bill => home.used[bill.month] - bill.estimate), total: owed - paid }
}
