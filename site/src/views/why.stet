// A staircase from the previous bill to the open one, with a step for each cause.
import ../amounts { kwh, pounds, signed_pounds }
import ../bills { Bill }
import ../calendar { Month }
import ../explanation { Explanation }
import ../gaps
import ../household { Household }
import ../payments { Payment }
import ../state
import ../tariff { Pence, Tariff }
import ../terms { Terms }
import ./chart { Axis }

// The steps come in this order.
type Cause =
  | estimate_error
  | extra_use
  | price_change
  | catch_up
  | standing_charge
  | written_off
  | payment_plan

data Step { key cause: Cause, label: Text, note: Text, from: Pence, to: Pence }

pub view Why() {
  live bill = state.bills[state.open_month]
  live why = explanation.explain(state.home, state.open_month)
  live previous = if state.open_month == 0 {
    "last June"
  } else {
    calendar.name(@why.previous.month)
  }

  live steps = staircase(@bill, @why, state.home)
  live axis = chart.axis_for(@steps.flat_map(step => [step.from, step.to]))

  <section id="why">
    <h3>{title(@why.to_pay - @why.previous_to_pay, @previous)}</h3>
    <ol>
      <BillRow month={@why.previous.month} to_pay={@why.previous_to_pay} axis={@axis}/>
      for step in @steps { <StepRow step={step} axis={@axis}/> }
      <BillRow month={@bill.month} to_pay={@why.to_pay} axis={@axis}/>
    </ol>
  </section>
}

// Each step starts where the one before it ended.
fn staircase(bill: Bill, why: Explanation, home: Household) -> List<Step> {
  (prices, terms) = (home.prices, home.terms)
  var steps = List<Step>(), from = why.previous_to_pay
  for cause in Cause.all {
    if not is_shown(cause, why, prices) { continue }
    (amount, label, note): (Pence, Text, Text) = match cause {
      :estimate_error => (why.estimate_error, estimate_label(why), estimate_note(why))
      :extra_use => (why.extra_use, use_label(bill, why.extra_use), use_note(bill, why))
      :price_change => (why.price_change, "Price change", price_note(why, prices))
      :catch_up => (why.catch_up, "Catch-up", catch_up_note(bill, why, prices))
      :standing_charge => (why.standing_charge, "Standing charge", standing_note(bill, why, prices))
      :written_off => (why.written_off, "Written off", write_off_note(bill, why, terms))
      :payment_plan => (why.payment_plan, "Payment plan", plan_note(why))
    }

    steps.push(Step { cause, label, note, from, to: from + amount })
    from += amount
  }

  steps
}

// A step that's left out always comes to zero, so the others still add up.
fn is_shown(cause: Cause, why: Explanation, prices: Tariff) -> Bool {
  match cause {
    :estimate_error => why.estimate_error != 0
    :extra_use | :price_change | :catch_up => true
    :standing_charge => prices.daily_rate > 0
    :written_off => why.payment.written_off > 0 or why.previous_payment.written_off > 0
    :payment_plan => why.payment.has_plan_lines() or why.previous_payment.has_plan_lines()
  }
}

view BillRow(month: Month, to_pay: Pence, axis: Axis) {
  <li>
    <b>"{calendar.name(month)}'s bill"</b>
    <Bar from={0} to={to_pay} axis={axis}/>
    <b class="amount">{pounds(to_pay)}</b>
  </li>
}

view StepRow(step: Step, axis: Axis) {
  <li class="cause-{step.cause.name}">
    <b>{step.label}</b>
    <Bar from={step.from} to={step.to} axis={axis}/>
    <b class="amount">{signed_pounds(step.to - step.from)}</b>
    <small>{step.note}</small>
  </li>
}

view Bar(from: Pence, to: Pence, axis: Axis) {
  <span class="track">
    <span
      class="bar"
      style.left="{axis.position(min(from, to))}%"
      style.width="{axis.length((to - from).abs())}%"
    ></span>
  </span>
}

fn title(change: Pence, previous: Str) -> Text {
  if change == 0 { return "Why it's the same as {previous}'s" }
  direction = if change > 0 { "more" } else { "less" }
  "Why it's {pounds(change.abs())} {direction} than {previous}'s"
}

fn estimate_label(why: Explanation) -> Text {
  direction = if why.estimate_error > 0 { "low" } else { "high" }
  "{calendar.name(why.previous.month)}'s estimate was too {direction}"
}

fn estimate_note(why: Explanation) -> Text {
  verb = if why.estimate_error > 0 { "charged" } else { "given back" }
  "{kwh(why.previous_units)} as corrected, against {own_units(why.previous)}. This step only corrects the comparison. Nothing is {verb} twice: the difference is {verb} once, in the catch-up."
}

fn use_label(bill: Bill, amount: Pence) -> Str {
  if not bill.is_read() { return "Estimated use" }
  if bill.is_catch_up() and amount == 0 { return "Same use" }
  if amount < 0 { "Less use" } else { "Extra use" }
}

fn use_note(bill: Bill, why: Explanation) -> Text {
  before = if bill.is_catch_up() {
    "{kwh(why.previous_units)} the month before, as corrected"
  } else {
    "{own_units(why.previous)} the month before"
  }

  "{own_units(bill)} this month, against {before}."
}

// A month's use is only known for certain if the meter was read at both ends of it.
fn own_units(bill: Bill) -> Text {
  source = if bill.is_catch_up() {
    "allotted"
  } else if bill.is_read() {
    "used"
  } else {
    "estimated"
  }

  "{kwh(bill.own_units())} {source}"
}

fn price_note(why: Explanation, prices: Tariff) -> Text {
  if why.price_change == 0 and why.price_on_late == 0 { return "No change of price comes into it." }

  change =
    "Going from {prices.old_price}p to {prices.new_price}p on {calendar.date(prices.change_day)}"
  if why.price_change == 0 {
    return "{change} shows in the catch-up, and not in this step."
  }

  late = if why.price_on_late == 0 {
    ""
  } else {
    " Its effect on the late units is in the catch-up."
  }

  "{change} means {signed_pounds(why.price_change)} on this month's units.{late}"
}

// Two bills in a row can't both be catch-ups, since a catch-up follows an estimate.
fn catch_up_note(bill: Bill, why: Explanation, prices: Tariff) -> Text {
  if why.previous.catch_up_units() != 0 {
    return "The last bill had a correction, which isn't repeated."
  }

  gap = gaps.ended_by(bill) else return "Neither bill corrects an earlier one."

  units = bill.catch_up_units()
  verb = if units < 0 { "given back" } else { "added" }
  late = "{kwh(units.abs())} {verb} for {calendar.span_name(gap.first, gap.last - 1)}"
  price = explanation.price_at_last_reading(bill, prices)
  if why.price_on_late == 0 { return "{late}, at the {price}p that the gap began with." }
  "{late}, in a gap that began at {price}p. That's {pounds(why.catch_up)}, of which {pounds(why.price_on_late)} comes from the price change."
}

fn standing_note(bill: Bill, why: Explanation, prices: Tariff) -> Text {
  (days, days_before) = (calendar.days_in(bill.month), calendar.days_in(why.previous.month))
  "{days} days at {prices.daily_rate}p, against {days_before} the month before."
}

// Only a catch-up has a write-off, so just one of the two bills does.
fn write_off_note(bill: Bill, why: Explanation, terms: Terms) -> Text {
  if why.payment.written_off == 0 {
    return "The last bill was {pounds(why.previous_payment.written_off)} lower for a write-off, which isn't repeated."
  }

  gap = gaps.ended_by(bill) else panic("only a catch-up is written off")
  limit = terms.months_back else panic("nothing is written off without a limit")
  too_late = calendar.span_name(gap.first, gap.last - limit - 1)
  "A bill can only go back {limit.with_noun("month", "months")}, so you'll never pay the catch-up for {too_late}."
}

fn plan_note(why: Explanation) -> Text {
  now = plan_effect(why.payment).map(effect => "is {effect}") else "has no instalment"
  before = plan_effect(why.previous_payment).map(effect => "was {effect}") else "had no plan"
  "This bill {now}. The last {before}."
}

fn plan_effect(payment: Payment) -> Text? {
  if not payment.has_plan_lines() { return none }

  lines = [
    (payment.put_off, "lower for what's put off to later bills"),
    (payment.instalment, "higher for an instalment"),
    (
      payment.set_against,
      "higher for money that cancels later instalments instead of being given back",
    ),
  ]

  printed = lines.filter(((amount, _)) => amount > 0)
  printed.map(((amount, effect)) => "{pounds(amount)} {effect}").join(", and ")
}
