// What each bill asks for, once the limit and the payment plan have had their say in its charges.
import ./bills { Bill }
import ./calendar { month_count }
import ./tariff { BilledPence, Pence, Tariff, max_billed_pence }
import ./terms { Instalments, Terms, max_instalments }

// As with BilledPence, the upper limit is only here to show that sums can't overflow.
pub type Amount = Pence where 0 <= it <= month_count * max_billed_pence

// The instalments that are due on each of a run of bills, which may go on past June.
pub type Schedule = [Amount; 12]

pub const nothing_due: Schedule = [0; 12]

pub data Payment {
  // The sum of the bill's lines of units.
  charges: BilledPence,
  written_off: Amount = 0,
  put_off: Amount = 0,
  // What's due on this bill from earlier plans.
  instalment: Amount = 0,
  // Money that would have been given back, and cancels later instalments instead.
  set_against: Amount = 0,
  // It starts with the next bill.
  due_later: Schedule = nothing_due,
}

// What the plan's three lines come to.
pub fn Payment.plan_total(self) -> Pence { @instalment + @set_against - @put_off }

pub fn Payment.has_plan_lines(self) -> Bool { @put_off > 0 or @instalment > 0 or @set_against > 0 }

// Whether the bill has any line of money under its charges.
pub fn Payment.is_adjusted(self) -> Bool { @written_off > 0 or @has_plan_lines() }

// It's negative if the bill pays money out.
pub fn Payment.to_pay(self) -> Pence { @charges - @written_off + @plan_total() }

pub fn Payment.still_owed(self) -> Pence { @due_later.sum() }

pub fn Payment.instalments_left(self) -> Int { @due_later.count(amount => amount > 0) }

pub fn for_year(sent: [Bill], prices: Tariff, terms: Terms) -> List<Payment> {
  require sent.size == month_count
  claim never panics
  claim terminates

  var year = List<Payment>(), due = nothing_due
  for bill in sent {
    payment = for_bill(bill, prices, terms, due)
    due = payment.due_later
    year.push(payment)
  }

  year
}

// `due` is what the earlier bills left to pay, starting with this one. No later bill has any say.
pub fn for_bill(bill: Bill, prices: Tariff, terms: Terms, due: Schedule) -> Payment {
  catch_up = bill.catch_up_cost(prices)
  written_off = terms.write_off(bill.month, bill.corrections(), prices)
  left = max(catch_up - written_off, 0)
  new_plan = divide(left, terms.instalments)

  var due_later = nothing_due
  for i in 1..max_instalments { due_later[i - 1] = due[i] + new_plan[i] }

  set_against = min(max(-catch_up, 0), due_later.sum())
  Payment {
    charges: bill.total(prices),
    written_off,
    put_off: left - new_plan[0],
    instalment: due[0],
    set_against,
    due_later: cancel_latest(due_later, set_against),
  }
}

// Equal instalments, with the odd pennies going one each to the earliest.
pub fn divide(amount: Amount, count: Instalments) -> Schedule {
  var plan = nothing_due
  for i in 0..count {
    plan[i] = amount / count + if i < amount % count { 1 } else { 0 }
  }

  plan
}

fn cancel_latest(due: Schedule, amount: Amount) -> Schedule {
  var kept = due, left = amount
  for i in reverse 0..max_instalments {
    cancelled = min(left, due[i])
    kept[i] -= cancelled
    left -= cancelled
  }

  kept
}
