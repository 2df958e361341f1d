// Picks out what matters most in a year of bills, and says it.
import ./amounts { kwh, pounds }
import ./bills { Bill }
import ./calendar { Month }
import ./explanation
import ./household { Household }
import ./payments { Payment }
import ./shares { share }

pub data Headline { main: Text, detail: Text }

// The month with the largest catch-up, or else with the worst estimates behind it, or else with the
// most units. Prices play no part, so that the page doesn't jump to another gap while a price
// change is being dragged.
pub fn startling_month(home: Household) -> Month {
  sent = home.bills()
  found: read Bill? =
    sent.max_by(bill => (bill.catch_up_units().abs(), shortfall(home, bill).abs(), bill.units()))
  found?.month else panic("a year has twelve bills")
}

// How far the estimates that this bill settles fell short of what their months really used.
fn shortfall(home: Household, bill: Bill) -> Int {
  if bill.is_read() { bill.units() - home.used[bill.month] } else { 0 }
}

pub fn of(home: Household) -> Headline {
  claim never panics
  claim terminates

  sent = home.bills()
  bill = sent[startling_month(home)]
  waiting = still_to_come(home.used.sum() - sent.sum(it => it.units()))

  if effect_of_estimates(home, bill) is some(cause) {
    detail = if waiting is some(more) { "{cause} {more}" } else { cause }
    return Headline { main: size_of(home, bill), detail }
  }

  if waiting is some(detail) {
    return Headline { main: "The correction hasn't arrived yet.", detail }
  }

  detail = if home.visited.has(false) {
    "The estimates needed no correction. Sketch more use in a month whose visit was missed."
  } else {
    "The meter was read every month. Remove a few visits to see what changes."
  }

  Headline { main: "There's no catch-up this year.", detail }
}

fn effect_of_estimates(home: Household, bill: Bill) -> Text? {
  catch_up = bill.catch_up_cost(home.prices)
  payment = home.payments()[bill.month]
  if relief(payment) is some(parts) {
    return "The catch-up for earlier months is {pounds(catch_up)}, of which {parts}."
  }

  if payment.set_against > 0 {
    return "It gives back {pounds(-catch_up)} for earlier months, of which {pounds(payment.set_against)} is set against the payment plan."
  }

  if catch_up > 0 {
    return "{pounds(catch_up)} of it is for earlier months, which had only been estimated."
  }

  if catch_up < 0 {
    return "It gives back {pounds(-catch_up)} for earlier months, which had only been estimated."
  }

  // The spreading may leave wrong estimates as they are, and put the difference in the last month.
  units = shortfall(home, bill)
  if units == 0 { return none }
  direction = if units > 0 { "low" } else { "high" }
  "The estimates were {kwh(units.abs())} too {direction}, but that's put down to {calendar.name(bill.month)}'s use."
}

// The parts of its catch-up that a bill doesn't ask for.
fn relief(payment: Payment) -> Text? {
  written_off = "{pounds(payment.written_off)} is written off"
  put_off = "{pounds(payment.put_off)} is put off to later bills"
  match (payment.written_off > 0, payment.put_off > 0) {
    (true, true) => "{written_off} and {put_off}"
    (true, false) => written_off
    (false, true) => put_off
    (false, false) => none
  }
}

fn size_of(home: Household, bill: Bill) -> Text {
  why = explanation.explain(home, bill.month)
  month = calendar.name(bill.month)
  if why.to_pay < 0 {
    return "{month}'s bill is a refund of {pounds(-why.to_pay)}."
  }

  // A multiple is only worth giving if the bill is at least half as much again.
  if why.previous_to_pay <= 0 or 2 * why.to_pay < 3 * why.previous_to_pay {
    return "{month}'s bill is {pounds(why.to_pay)}."
  }

  tenths = share(why.to_pay, 10, why.previous_to_pay)
  "{month}'s bill is {pounds(why.to_pay)}, {tenths / 10}.{tenths % 10} times {calendar.name(why.previous.month)}'s."
}

fn still_to_come(unbilled: Int) -> Text? {
  if unbilled == 0 { return none }
  if unbilled > 0 {
    "The year ends with {kwh(unbilled)} used but not billed, waiting for the next real reading."
  } else {
    "The year ends with {kwh(-unbilled)} billed but not used, waiting for the next real reading."
  }
}
