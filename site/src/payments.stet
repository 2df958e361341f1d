// What each bill asks for, once the limit and the payment plan have had their say in its charges.
import ./bills { Bill }
import ./calendar { month_count }
import ./tariff { BilledPence, Pence, Tariff, max_billed_pence }
import ./terms { Instalments, Terms, max_instalments, written_off_by }

// As with BilledPence, the upper limit is only here to show that sums can't overflow.
pub type Amount = Pence where 0 <= it <= month_count * max_billed_pence

// The instalments that are due on each of a run of bills, which may go on past June.
pub type Schedule = [Amount; 12]

pub const nothing_due: Schedule = [0; 12]

pub data Payment {
  // The sum of the bill's lines of units and its standing charge.
  charges: BilledPence,
  written_off: Amount = 0,
  put_off: Amount = 0,
  // What's due on this bill from earlier plans.
  instalment: Amount = 0,
  // Money that would have been given back, and cancels later instalments instead.
  set_against: Amount = 0,
  // It starts with the next bill.
  due_later: Schedule = nothing_due,
}

// What the plan's three lines come to.
pub fn Payment.plan_total(self) -> Pence { @instalment + @set_against - @put_off }

pub fn Payment.has_plan_lines(self) -> Bool { @put_off > 0 or @instalment > 0 or @set_against > 0 }

// Whether the bill has any line of money under its charges.
pub fn Payment.is_adjusted(self) -> Bool { @written_off > 0 or @has_plan_lines() }

// It's negative if the bill pays money out.
pub fn Payment.to_pay(self) -> Pence { @charges - @written_off + @plan_total() }

pub fn Payment.still_owed(self) -> Pence { @due_later.sum() }

pub fn Payment.instalments_left(self) -> Int { @due_later.count(amount => amount > 0) }

pub fn for_year(sent: [Bill], prices: Tariff, terms: Terms) -> List<Payment> {
  require sent.size == month_count
  claim never panics
  claim terminates
  claim result.size == month_count
  claim every month in 0..month_count {
    result[month].is_fair(sent[month], prices, terms, due_at(result, month).sum())
  }

  claim every month in 0..month_count {
    due_at(result, month).sum() <= month * max_billed_pence
      and identical(result[month], for_bill(sent[month], prices, terms, due_at(result, month)))
  }

  var year = List<Payment>(), due = nothing_due
  for month, bill in sent {
    invariant year.size == month and identical(due, due_at(year, month))
    invariant due.sum() <= month * max_billed_pence
    invariant every m in 0..month {
      due_at(year, m).sum() <= m * max_billed_pence
        and identical(year[m], for_bill(sent[m], prices, terms, due_at(year, m)))
    }

    payment = for_bill(bill, prices, terms, due)
    due = payment.due_later
    year.push(payment)
  }

  year
}

// No penny is made up or lost, no refund is cut, and nothing is paid out to someone who owes.
pub spec fn Payment.is_fair(
  self,
  bill: Bill,
  prices: Tariff,
  terms: Terms,
  owed_before: Pence,
) -> Bool {
  @charges == bill.charges(prices)
    and @to_pay() + @written_off + @still_owed() == @charges + owed_before
    and @written_off == written_off_by(terms.months_back, bill.month, bill.corrections(), prices)
    and @written_off + @put_off <= max(bill.catch_up_cost(prices), 0)
    and (@put_off == 0 or terms.instalments > 1)
    and (@still_owed() == 0 or @to_pay() >= 0)
}

// The year opens with nothing owed.
pub spec fn due_at(year: [Payment], month: Size) -> Schedule {
  require month <= year.size

  if month == 0 { nothing_due } else { year[month - 1].due_later }
}

// `due` is what the earlier bills left to pay, starting with this one. No later bill has any say.
pub fn for_bill(bill: Bill, prices: Tariff, terms: Terms, due: Schedule) -> Payment {
  require due.sum() <= (month_count - 1) * max_billed_pence
  claim never panics
  claim result.is_fair(bill, prices, terms, due.sum())
  claim result.instalment == due[0]
  claim result.still_owed() == due[1..].sum() + result.put_off - result.set_against

  // What's left of a catch-up starts a plan, which runs beside the earlier ones.
  spec rest = bill.catch_up_cost(prices) - result.written_off
  claim if rest >= 0 {
    result.set_against == 0
      and result.put_off == rest - divide(rest, terms.instalments)[0]
      and every i in 1..max_instalments {
        result.due_later[i - 1] == due[i] + divide(rest, terms.instalments)[i]
      }
  }

  // Money that's given back cancels all the later instalments that it can, from the last.
  claim if rest < 0 {
    result.put_off == 0
      and result.set_against == min(-rest, due[1..].sum())
      and is_cut_from_the_end(due[1..], result.due_later[..max_instalments - 1])
  }

  claim result.due_later[max_instalments - 1] == 0

  catch_up = bill.catch_up_cost(prices)
  written_off = terms.write_off(bill.month, bill.corrections(), prices)
  prove catch_up == bill.corrections().sum(it => it.cost(prices))
  left = max(catch_up - written_off, 0)
  new_plan = divide(left, terms.instalments)

  var due_later = nothing_due
  for i in 1..max_instalments { due_later[i - 1] = due[i] + new_plan[i] }

  // Nothing is lost as the instalments move up by a bill.
  prove due_later.sum() == due[1..].sum() + left - new_plan[0]
  set_against = min(max(-catch_up, 0), due_later.sum())
  Payment {
    charges: bill.charges(prices),
    written_off,
    put_off: left - new_plan[0],
    instalment: due[0],
    set_against,
    due_later: cancel_latest(due_later, set_against),
  }
}

// Equal instalments, with the odd pennies going one each to the earliest.
pub fn divide(amount: Amount, count: Instalments) -> Schedule {
  claim never panics
  claim result.sum() == amount
  claim every i in count..max_instalments { result[i] == 0 }
  claim every later in 0..count {
    every earlier in 0..later { result[later] <= result[earlier] <= result[later] + 1 }
  }

  var plan = nothing_due
  for i in 0..count {
    plan[i] = amount / count + if i < amount % count { 1 } else { 0 }
  }

  plan
}

// No instalment grows, and one only shrinks if none is left after it.
pub spec fn is_cut_from_the_end(due: [Amount], kept: [Amount]) -> Bool {
  kept.size == due.size and every i in 0..due.size {
    kept[i] == due[i] or (kept[i] < due[i] and every later in i + 1..due.size { kept[later] == 0 })
  }
}

fn cancel_latest(due: Schedule, amount: Amount) -> Schedule {
  require amount <= due.sum()
  claim never panics
  claim result.sum() == due.sum() - amount and is_cut_from_the_end(due, result)

  var kept = due, left = amount
  for i in reverse 0..max_instalments {
    cancelled = min(left, due[i])
    kept[i] -= cancelled
    left -= cancelled
  }

  kept
}
