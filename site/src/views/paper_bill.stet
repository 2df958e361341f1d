// The open bill, as it would come through the door.
import ../amounts { kwh, pounds }
import ../bills { Bill, Settlement }
import ../calendar
import ../estimates { Basis, Scale, max_scale, min_scale }
import ../household { Household }
import ../meter { Reading }
import ../payments { Payment }
import ../state
import ../tariff { Pence }
import ../unit_lines
import ./why { Why }

pub view PaperBill() {
  live bill = state.bills[state.open_month]
  live month = calendar.name(state.open_month)
  live payment = state.payments[state.open_month]
  live to_pay = @payment.to_pay()
  live daily_rate = state.home.prices.daily_rate

  <article id="paper" aria-label="The open bill">
    <header>
      <h2>"Electricity for {@month}"</h2>
      <span class="stamp" class.is-catch-up={@bill.is_catch_up()}>
        if @bill.is_catch_up() { "Catch-up" } else if @bill.is_read() { "Read" } else { "Estimate" }
      </span>
    </header>
    if @bill.settlement is some(settlement) {
      <Readings bill={@bill} settlement={settlement}/>
    } else {
      <p class="basis">{estimate_basis(@bill, state.home)}</p>
    }
    <dl>
      for i, line in unit_lines.on_bill(@bill, state.home.prices) key i {
        <div class="charge">
          <dt>
            if line.is_catch_up { "Catch-up " } else { "{@month} " }
            <span class="muted">"{kwh(line.units)} at {line.price}p"</span>
          </dt>
          <dd>{pounds(line.cost())}</dd>
        </div>
      }
      if @daily_rate > 0 {
        <div class="charge">
          <dt>
            "Standing charge "
            <span class="muted">"{calendar.days_in(@bill.month)} days at {@daily_rate}p"</span>
          </dt>
          <dd>{pounds(@bill.standing_charge(state.home.prices))}</dd>
        </div>
      }
      if @payment.is_adjusted() {
        <div class="subtotal"><dt>"Charges"</dt><dd>{pounds(@payment.charges)}</dd></div>
        <Adjustment label="Written off" amount={-@payment.written_off}/>
        <Adjustment label="Put off to later bills" amount={-@payment.put_off}/>
        <Adjustment label="Instalment" amount={@payment.instalment}/>
        <Adjustment label="Set against your plan" amount={@payment.set_against}/>
      }
      <div class="total">
        <dt>
          if @to_pay < 0 { "Owed to you" } else { "To pay" }
        </dt>
        <dd>{pounds(@to_pay.abs())}</dd>
      </div>
    </dl>
    if @payment.still_owed() > 0 { <p class="owed">{still_owed(@payment)}</p> }
    <Why/>
  </article>
}

view Adjustment(label: Str, amount: Pence) {
  if amount != 0 {
    <div class="adjustment"><dt>{label}</dt><dd>{pounds(amount)}</dd></div>
  }
}

fn still_owed(payment: Payment) -> Text {
  more = payment.instalments_left().with_noun("more bill", "more bills")
  "{pounds(payment.still_owed())} is still owed, over {more}."
}

view Readings(bill: Bill, settlement: Settlement) {
  <div class="readings">
    <Dials label="Last real reading" reading={settlement.earlier}/>
    <span aria-hidden="true">"→"</span>
    <Dials label="This reading" reading={settlement.reading}/>
  </div>
  <p class="basis">{reading_basis(bill, settlement)}</p>
}

view Dials(label: Str, reading: Reading) {
  <div class="meter">
    <span class="muted">{label}</span>
    <span class="dials" role="img" aria-label={meter.digits(reading)}>
      for i, digit in meter.digits(reading).bytes key i { <span>"{Char(digit)}"</span> }
    </span>
  </div>
}

fn reading_basis(bill: Bill, settlement: Settlement) -> Text {
  rollover = if settlement.has_rolled_over() {
    ", rolling over from 99999 to 00000 on the way"
  } else {
    ""
  }

  moved = "The meter moved {kwh(settlement.metered())}{rollover}."
  if settlement.corrections.is_empty() { return moved }

  count = settlement.corrections.size.with_noun("estimate", "estimates")
  estimated = settlement.corrections.sum(correction => correction.estimated)
  paid = "{moved} You paid for {kwh(estimated)} in {count}"
  if bill.units() >= 0 {
    return "{paid}, so this bill is for the other {kwh(bill.units())}."
  }

  refund = "{paid}, so this bill gives back {kwh(-bill.units())}."
  if bill.own_units() == 0 { return refund }
  "{refund} That's {kwh(-bill.catch_up_units())} given back, less {calendar.name(bill.month)}'s own {kwh(bill.own_units())}."
}

fn estimate_basis(bill: Bill, home: Household) -> Text {
  last_year = home.account.last_year[bill.month]
  is_capped = estimates.is_capped(last_year, bill.basis.scale)
  cap = if is_capped { " No estimate goes above {kwh(meter.max_monthly_units)}." } else { "" }
  "Nobody read the meter. Last {calendar.name(bill.month)} you used {kwh(last_year)}. {scaling(bill.basis)}{cap}"
}

fn scaling(basis: Basis) -> Text {
  match basis.left_out {
    :no_stretch => scale_note(basis.scale, "reading so far", "readings so far")
    :some_stretches => {
      others = scale_note(basis.scale, "other reading", "other readings")
      "Any reading that covers a month which used nothing last year is left out. {others}"
    }
    :every_stretch => "Every reading so far covers a month that used nothing last year, and is left out, so there's no trend to scale it by."
  }
}

fn scale_note(scale: Scale, reading: Str, readings: Str) -> Text {
  if scale == 100 {
    "No {reading} suggests a change, so that's the estimate."
  } else if scale == min_scale or scale == max_scale {
    "The {readings} are well away from last year's, so it's scaled to the limit of {scale}%."
  } else {
    "The {readings} come to {scale}% of last year's, so it's scaled to match."
  }
}
