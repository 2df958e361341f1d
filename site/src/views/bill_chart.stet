import ../amounts { pounds, whole_pounds }
import ../bills { Bill }
import ../calendar
import ../payments { Payment }
import ../state
import ../tariff { Pence, Tariff }
import ./chart { Block, Figure, Key, Axis }

// The chart always reaches this many pence, so that small bills look small.
const least_top = 15_000

pub view BillChart() {
  live amounts_to_pay = state.payments.map(payment => payment.to_pay())
  live tops = state.bills.map(bill => top_of(bill, state.payments[bill.month], state.home.prices))
  live axis = chart.axis_for(@amounts_to_pay + @tops + [least_top])

  <section class="step">
    <header>
      <h2>"Open a bill"</h2>
      <ul class="legend">
        <Key ink={:read}>"Read"</Key>
        <Key ink={:estimated}>"Estimated"</Key>
        <Key ink={:catch_up}>"Catch-up"</Key>
        <Key ink={:instalment}>"Instalment"</Key>
        <Key ink={:charges}>"Charges"</Key>
        <Key ink={:given_back}>"Given back"</Key>
        <Key ink={:refund}>"Refund"</Key>
      </ul>
    </header>
    <div id="bills" class="months">
      for bill in state.bills key bill.month {
        <BillColumn bill={bill} payment={state.payments[bill.month]} axis={@axis}/>
      }
    </div>
  </section>
}

// The month's own bar is its units and its standing charge.
fn own_bar(bill: Bill, prices: Tariff) -> Pence {
  bill.own_cost(prices) + bill.standing_charge(prices)
}

// How high anything in a bill's column is drawn.
fn top_of(bill: Bill, payment: Payment, prices: Tariff) -> Pence {
  max(max(payment.to_pay(), payment.charges), own_bar(bill, prices) + payment.instalment)
}

// An instalment stands on top of the rest, and is the last to be covered by what's given back.
view BillColumn(bill: Bill, payment: Payment, axis: Axis) {
  live own = own_bar(bill, state.home.prices)
  live to_pay = payment.to_pay()
  live without_instalment = @to_pay - payment.instalment
  live without_catch_up = @own + payment.instalment

  <button
    class="plain bill"
    aria-label="{calendar.name(bill.month)}'s bill, {pounds(@to_pay)}"
    aria-pressed={bill.month == state.open_month}
    on.click={state.open_bill(bill.month)}
  >
    <span class="plot">
      <span class="baseline" style.bottom="{axis.position(0)}%"></span>
      if payment.charges > @to_pay {
        <Block axis={axis} from={0} to={payment.charges} ink={:charges}/>
      }
      <Block
        axis={axis}
        from={0}
        to={min(@own, @without_instalment)}
        ink={if bill.is_read() { :read } else { :estimated }}
      />
      <Block axis={axis} from={@own} to={@without_instalment} ink={:catch_up}/>
      <Block axis={axis} from={max(@without_instalment, 0)} to={@to_pay} ink={:instalment}/>
      <Block axis={axis} from={max(@to_pay, 0)} to={@without_catch_up} ink={:given_back}/>
      <Block axis={axis} from={@to_pay} to={0} ink={:refund}/>
      <Figure axis={axis} above={max(@without_catch_up, @to_pay)}>{whole_pounds(@to_pay)}</Figure>
    </span>
    <span class="month-name">{calendar.short_name(bill.month)}</span>
  </button>
}
