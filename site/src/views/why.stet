// A staircase from the previous bill to the open one, with a step for each cause.
import ../amounts { kwh, pounds, signed_pounds }
import ../bills { Bill }
import ../calendar
import ../explanation { Explanation }
import ../gaps
import ../payments { Payment }
import ../state
import ../tariff { Pence, Tariff }
import ../terms { Terms }
import ./chart { Scale }

type Cause = extra_use | price_change | catch_up | standing_charge | written_off | payment_plan

pub view Why() {
  live bill = state.bills[state.open_month]
  live why = explanation.explain(state.home, state.open_month)
  live previous = if state.open_month == 0 {
    "last June"
  } else {
    calendar.name(@why.previous.month)
  }

  live after_estimate = @why.previous_total + @why.estimate_error
  live after_use = @after_estimate + @why.extra_use
  live after_price = @after_use + @why.price_change
  live after_catch_up = @after_price + @why.catch_up
  live after_standing = @after_catch_up + @why.standing_charge
  live after_write_off = @after_standing + @why.written_off
  live scale = chart.scale_for([
    @why.previous_total, @after_estimate, @after_use, @after_price, @after_catch_up,
    @after_standing, @after_write_off, @why.total,
  ])

  <section id="why">
    <h3>{title(@why.total - @why.previous_total, @previous)}</h3>
    <ol>
      <Total
        month={calendar.name(@why.previous.month)}
        amount={@why.previous_total}
        scale={@scale}
      />
      if @why.estimate_error != 0 {
        <Step
          label={estimate_label(@why)}
          cause={:catch_up}
          from={@why.previous_total}
          amount={@why.estimate_error}
          scale={@scale}
        >
          {estimate_note(@why)}
        </Step>
      }
      <Step
        label={use_label(@bill, @why.extra_use)}
        cause={:extra_use}
        from={@after_estimate}
        amount={@why.extra_use}
        scale={@scale}
      >
        {use_note(@bill, @why)}
      </Step>
      <Step
        label="Price change"
        cause={:price_change}
        from={@after_use}
        amount={@why.price_change}
        scale={@scale}
      >
        {price_note(@why, state.home.prices)}
      </Step>
      <Step
        label="Catch-up"
        cause={:catch_up}
        from={@after_price}
        amount={@why.catch_up}
        scale={@scale}
      >
        {catch_up_note(@bill, @why, state.home.prices)}
      </Step>
      if state.home.prices.daily_rate > 0 {
        <Step
          label="Standing charge"
          cause={:standing_charge}
          from={@after_catch_up}
          amount={@why.standing_charge}
          scale={@scale}
        >
          {standing_note(@bill, @why, state.home.prices)}
        </Step>
      }
      if @why.payment.written_off > 0 or @why.previous_payment.written_off > 0 {
        <Step
          label="Written off"
          cause={:written_off}
          from={@after_standing}
          amount={@why.written_off}
          scale={@scale}
        >
          {write_off_note(@bill, @why, state.home.terms)}
        </Step>
      }
      if @why.payment.has_plan_lines() or @why.previous_payment.has_plan_lines() {
        <Step
          label="Payment plan"
          cause={:payment_plan}
          from={@after_write_off}
          amount={@why.payment_plan}
          scale={@scale}
        >
          {plan_note(@why)}
        </Step>
      }
      <Total month={calendar.name(@bill.month)} amount={@why.total} scale={@scale}/>
    </ol>
  </section>
}

view Total(month: Str, amount: Pence, scale: Scale) {
  <li>
    <b>"{month}'s bill"</b>
    <Bar from={0} to={amount} scale={scale}/>
    <b class="amount">{pounds(amount)}</b>
  </li>
}

view Step(label: Str, cause: Cause, from: Pence, amount: Pence, scale: Scale, children: view()) {
  <li class="cause-{cause.name}">
    <b>{label}</b>
    <Bar from={from} to={from + amount} scale={scale}/>
    <b class="amount">{signed_pounds(amount)}</b>
    <small>children()</small>
  </li>
}

view Bar(from: Pence, to: Pence, scale: Scale) {
  <span class="track">
    <span
      class="bar"
      style.left="{scale.position(min(from, to))}%"
      style.width="{scale.length((to - from).abs())}%"
    ></span>
  </span>
}

fn title(change: Pence, previous: Str) -> Text {
  if change == 0 { return "Why it's the same as {previous}'s" }
  direction = if change > 0 { "more" } else { "less" }
  "Why it's {pounds(change.abs())} {direction} than {previous}'s"
}

fn estimate_label(why: Explanation) -> Text {
  direction = if why.estimate_error > 0 { "low" } else { "high" }
  "{calendar.name(why.previous.month)}'s estimate was too {direction}"
}

fn estimate_note(why: Explanation) -> Text {
  verb = if why.estimate_error > 0 { "charged" } else { "given back" }
  "{kwh(why.previous_units)} as corrected, against {own_units(why.previous)}. This step only corrects the comparison. Nothing is {verb} twice: the difference is {verb} once, in the catch-up."
}

fn use_label(bill: Bill, amount: Pence) -> Str {
  if not bill.is_read() { return "Estimated use" }
  if bill.is_catch_up() and amount == 0 { return "Same use" }
  if amount < 0 { "Less use" } else { "Extra use" }
}

fn use_note(bill: Bill, why: Explanation) -> Text {
  before = if bill.is_catch_up() {
    "{kwh(why.previous_units)} the month before, as corrected"
  } else {
    "{own_units(why.previous)} the month before"
  }

  "{own_units(bill)} this month, against {before}."
}

// A month's use is only known for certain if the meter was read at both ends of it.
fn own_units(bill: Bill) -> Text {
  source = if bill.is_catch_up() {
    "allotted"
  } else if bill.is_read() {
    "used"
  } else {
    "estimated"
  }

  "{kwh(bill.own_units())} {source}"
}

fn price_note(why: Explanation, prices: Tariff) -> Text {
  if why.price_change == 0 and why.price_on_late == 0 { return "No change of price comes into it." }

  change =
    "Going from {prices.old_price}p to {prices.new_price}p on {calendar.date(prices.change_day)}"
  if why.price_change == 0 {
    return "{change} shows in the catch-up, and not in this step."
  }

  late = if why.price_on_late == 0 {
    ""
  } else {
    " Its effect on the late units is in the catch-up."
  }

  "{change} means {signed_pounds(why.price_change)} on this month's units.{late}"
}

// Two bills in a row can't both be catch-ups, since a catch-up follows an estimate.
fn catch_up_note(bill: Bill, why: Explanation, prices: Tariff) -> Text {
  if why.previous.catch_up_units() != 0 {
    return "The last bill had a correction, which isn't repeated."
  }

  gap = gaps.ended_by(bill) else return "Neither bill corrects an earlier one."

  units = bill.catch_up_units()
  verb = if units < 0 { "given back" } else { "added" }
  late = "{kwh(units.abs())} {verb} for {calendar.span_name(gap.first, gap.last - 1)}"
  price = explanation.price_at_last_reading(bill, prices)
  if why.price_on_late == 0 { return "{late}, at the {price}p that the gap began with." }
  "{late}, in a gap that began at {price}p. That's {pounds(why.catch_up)}, of which {pounds(why.price_on_late)} comes from the price change."
}

fn standing_note(bill: Bill, why: Explanation, prices: Tariff) -> Text {
  (days, days_before) = (calendar.days_in(bill.month), calendar.days_in(why.previous.month))
  "{days} days at {prices.daily_rate}p, against {days_before} the month before."
}

// Only a catch-up has a write-off, so just one of the two bills does.
fn write_off_note(bill: Bill, why: Explanation, terms: Terms) -> Text {
  if why.payment.written_off == 0 {
    return "The last bill was {pounds(why.previous_payment.written_off)} lower for a write-off, which isn't repeated."
  }

  gap = gaps.ended_by(bill) else panic("only a catch-up is written off")
  limit = terms.months_back else panic("nothing is written off without a limit")
  too_late = calendar.span_name(gap.first, gap.last - limit - 1)
  "A bill can only go back {limit.with_noun("month", "months")}, so you'll never pay the catch-up for {too_late}."
}

fn plan_note(why: Explanation) -> Text {
  now = plan_effect(why.payment).map(effect => "is {effect}") else "has no instalment"
  before = plan_effect(why.previous_payment).map(effect => "was {effect}") else "had no plan"
  "This bill {now}. The last {before}."
}

fn plan_effect(payment: Payment) -> Text? {
  if not payment.has_plan_lines() { return none }

  lines = [
    (payment.put_off, "lower for what's put off to later bills"),
    (payment.instalment, "higher for an instalment"),
    (
      payment.set_against,
      "higher for money that cancels later instalments instead of being given back",
    ),
  ]

  printed = lines.filter(((amount, _)) => amount > 0)
  printed.map(((amount, effect)) => "{pounds(amount)} {effect}").join(", and ")
}
