// The chart of real use, which is drawn on with the pointer or set with the keys.
import ../amounts { kwh }
import ../bills { Bill }
import ../calendar
import ../gestures
import ../meter { max_monthly_units }
import ../state
import ../strokes { Point, Year }
import ./chart { Block, Figure, Key, Axis }

const axis = Axis { high: max_monthly_units }

pub view Sketch() {
  var year = Year.this_year

  <section class="step">
    <header>
      <h2>"Sketch the real use"</h2>
      <div class="segmented" role="group" aria-label="Year to sketch">
        for choice in Year.all {
          <button class="small" aria-pressed={choice == @year} on.click={@year = choice}>
            {choice.label}
          </button>
        }
      </div>
      <ul class="legend">
        <Key ink={:last_year}>"A year ago"</Key>
        <Key ink={:estimated}>"Estimate"</Key>
        <Key ink={:catch_up}>"Missed by it"</Key>
        <Key ink={:given_back}>"Never used"</Key>
      </ul>
    </header>
    <div class="frame"><Pad year={@year}/></div>
  </section>
}

view Pad(year: Year) {
  <div
    id="sketch"
    class="months"
    class.on-last-year={year == :last_year}
    on.pointerdown={gestures.press(event, year)}
    on.pointermove={gestures.follow(event, year)}
    on.pointerup={gestures.lift(event, year)}
    on.pointercancel={gestures.interrupt(event)}
  >
    if state.story is not none {
      <span class="hint">"kWh a month. Drag sideways or tap to redraw."</span>
    }
    for bill in state.bills key bill.month { <UseColumn bill={bill} year={year}/> }
  </div>
}

view UseColumn(bill: Bill, year: Year) {
  live used = state.home.used[bill.month]
  live last_year = state.home.account.last_year[bill.month]
  live units = if year == :this_year { @used } else { @last_year }
  live billed = if bill.is_read() { @used } else { bill.estimate }

  fn press(event: KeyEvent) {
    if event.ctrl or event.alt or event.meta { return }
    point = Point { month: bill.month, units: strokes.after_key(@units, event.key) else return }
    event.prevent_default()
    state.change(home => year.draw(edit home, point, point))
  }

  <div
    class="plot"
    role="slider"
    tabindex="0"
    aria-label="Use in {calendar.name(bill.month)} {year.label.lower_ascii()}"
    aria-orientation="vertical"
    aria-valuemin={0}
    aria-valuemax={max_monthly_units}
    aria-valuenow={@units}
    aria-valuetext={kwh(@units)}
    on.keydown={press(event)}
  >
    <span class="this-year">
      <Block
        axis={axis}
        from={0}
        to={min(@used, @billed)}
        ink={if bill.is_read() { :read } else { :estimated }}
      />
      <Block axis={axis} from={@billed} to={@used} ink={:catch_up}/>
      <Block axis={axis} from={@used} to={@billed} ink={:given_back}/>
    </span>
    <span class="last-year" style.height="{axis.length(@last_year)}%"></span>
    <Figure axis={axis} above={@units}>"{@units}"</Figure>
  </div>
}
