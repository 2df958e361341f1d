// Where a gap's missed units could be put, and what its last bill would then come to.
import ./gaps { Gap }
import ./household { Household }
import ./spreading { Method }
import ./supplier { Account }
import ./tariff { Pence }

// `missed` has the units above the estimate for each month of the gap, including its last.
pub data Placement { missed: List<Int>, total: Pence }

pub fn by_method(home: Household, gap: Gap, method: Method) -> Placement {
  bill = Account { ..home.account, method }.bill_year(home.readings())[gap.last]
  settlement = bill.settlement else panic("a gap ends with a real reading")
  var missed = settlement.corrections.map(correction => correction.missed_units())
  missed.push(settlement.own_units - bill.estimate)
  Placement { missed, total: bill.total(home.prices) }
}

// The supplier can't know this one.
pub fn as_used(home: Household, gap: Gap) -> Placement {
  sent = home.bills()[gap.first..gap.last + 1]
  owed = sent.sum(bill => home.prices.cost(bill.month, home.used[bill.month]))
  paid = sent[..sent.size - 1].sum(bill => bill.total(home.prices))
  Placement { missed: sent.map(bill => home.used[bill.month] - bill.estimate), total: owed - paid }
}
