import ../amounts { pounds, whole_pounds }
import ../bills { Bill }
import ../calendar
import ../state
import ./chart { Block, Figure, Key, Scale }

// The chart always reaches this many pence, so that small bills look small.
const least_top = 15_000

pub view BillChart() {
  live totals = state.bills.map(bill => bill.total(state.home.prices))
  live own_costs = state.bills.map(bill => bill.own_cost(state.home.prices))
  live scale = chart.scale_for(@totals + @own_costs + [least_top])

  <section class="step">
    <header>
      <h2>"Open a bill"</h2>
      <ul class="legend">
        <Key ink={:read}>"Read"</Key>
        <Key ink={:estimated}>"Estimated"</Key>
        <Key ink={:catch_up}>"Catch-up"</Key>
        <Key ink={:given_back}>"Given back"</Key>
        <Key ink={:refund}>"Refund"</Key>
      </ul>
    </header>
    <div id="bills" class="months">
      for bill in state.bills key bill.month { <BillColumn bill={bill} scale={@scale}/> }
    </div>
  </section>
}

view BillColumn(bill: Bill, scale: Scale) {
  live own = bill.own_cost(state.home.prices)
  live total = bill.total(state.home.prices)

  <button
    class="plain bill"
    aria-label="{calendar.name(bill.month)}'s bill, {pounds(@total)}"
    aria-pressed={bill.month == state.open_month}
    on.click={state.open_bill(bill.month)}
  >
    <span class="plot">
      <span class="baseline" style.bottom="{scale.position(0)}%"></span>
      <Block
        scale={scale}
        from={0}
        to={min(@own, @total)}
        ink={if bill.is_read() { :read } else { :estimated }}
      />
      <Block scale={scale} from={@own} to={@total} ink={:catch_up}/>
      <Block scale={scale} from={max(@total, 0)} to={@own} ink={:given_back}/>
      <Block scale={scale} from={@total} to={0} ink={:refund}/>
      <Figure scale={scale} above={max(@own, @total)}>{whole_pounds(@total)}</Figure>
    </span>
    <span class="month-name">{calendar.short_name(bill.month)}</span>
  </button>
}
