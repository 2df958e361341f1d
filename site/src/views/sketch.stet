// The chart of real use, which is drawn on with the pointer or set with the keys.
import ../amounts { kwh }
import ../bills { Bill }
import ../calendar
import ../household { Household }
import ../meter { max_monthly_units }
import ../state
import ../strokes { Point }
import ./chart { Block, Figure, Key, Axis }

table Year  | label: Str {
  this_year | "This year"
  last_year | "Last year"
}

// Only the pointer that began a stroke can go on with it.
data Stroke { pointer: Int, last: Point }

// A finger that hasn't drawn yet, since it may be here to scroll or to zoom. If it is, the browser
// takes it over and cancels it.
data Touch { landing: PointerEvent, is_tap: Bool = true }

const axis = Axis { high: max_monthly_units }

pub view Sketch() {
  var year = Year.this_year

  <section class="step">
    <header>
      <h2>"Sketch the real use"</h2>
      <div class="segmented" role="group" aria-label="Year to sketch">
        for choice in Year.all {
          <button class="small" aria-pressed={choice == @year} on.click={@year = choice}>
            {choice.label}
          </button>
        }
      </div>
      <ul class="legend">
        <Key ink={:last_year}>"A year ago"</Key>
        <Key ink={:estimated}>"Estimate"</Key>
        <Key ink={:catch_up}>"Missed by it"</Key>
        <Key ink={:given_back}>"Never used"</Key>
      </ul>
    </header>
    <div class="frame"><Pad year={@year}/></div>
  </section>
}

view Pad(year: Year) {
  var stroke: Stroke? = none
  var touch: Touch? = none

  fn own_stroke(event: PointerEvent) -> Stroke? {
    current = try @stroke
    if state.is_in_gesture and current.pointer == event.id { current } else { none }
  }

  fn draw_to(event: PointerEvent, from: Point?) {
    to = point_under(event)
    state.continue_gesture(home => draw(edit home, year, from else to, to))
    @stroke = Stroke { pointer: event.id, last: to }
  }

  fn begin(event: PointerEvent) {
    if event.button != 0 or (state.is_in_gesture and @stroke is not none) { return }

    // A second finger makes a pinch of the first, so neither will draw.
    @touch = if event.touch and @touch is none { Touch { landing: event } } else { none }
    if not event.touch { draw_to(event, none) }
  }

  fn follow(event: PointerEvent) {
    if own_stroke(event) is some(current) { return draw_to(event, current.last) }
    landing = @touch?.landing else return
    if landing.id != event.id { return }

    match strokes.heading(event.client_x - landing.client_x, event.client_y - landing.client_y) {
      :nowhere => {}
      :up_or_down => @touch = Touch { landing, is_tap: false }
      :sideways => {
        @touch = none
        draw_to(landing, none)
        draw_to(event, point_under(landing))
      }
    }
  }

  fn finish(event: PointerEvent, is_kept: Bool) {
    if @touch is some(lifted) and lifted.landing.id == event.id {
      if is_kept and lifted.is_tap { draw_to(lifted.landing, none) }
      @touch = none
    }

    if @stroke?.pointer != event.id { return }
    @stroke = none
    if is_kept { state.end_gesture() } else { state.cancel_gesture() }
  }

  <div
    id="sketch"
    class="months"
    class.on-last-year={year == :last_year}
    on.pointerdown={begin(event)}
    on.pointermove={follow(event)}
    on.pointerup={finish(event, true)}
    on.pointercancel={finish(event, false)}
  >
    if state.story is not none {
      <span class="hint">"kWh a month. Drag sideways or tap to redraw."</span>
    }
    for bill in state.bills key bill.month { <UseColumn bill={bill} year={year}/> }
  </div>
}

fn point_under(event: PointerEvent) -> Point {
  strokes.point_at(event.x / event.width, 1.0 - event.y / event.height)
}

view UseColumn(bill: Bill, year: Year) {
  live used = state.home.used[bill.month]
  live last_year = state.home.account.last_year[bill.month]
  live units = if year == :this_year { @used } else { @last_year }
  live billed = if bill.is_read() { @used } else { bill.estimate }

  fn press(event: KeyEvent) {
    if event.ctrl or event.alt or event.meta { return }
    point = Point { month: bill.month, units: strokes.after_key(@units, event.key) else return }
    event.prevent_default()
    state.change(home => draw(edit home, year, point, point))
  }

  <div
    class="plot"
    role="slider"
    tabindex="0"
    aria-label="Use in {calendar.name(bill.month)} {year.label.lower_ascii()}"
    aria-orientation="vertical"
    aria-valuemin={0}
    aria-valuemax={max_monthly_units}
    aria-valuenow={@units}
    aria-valuetext={kwh(@units)}
    on.keydown={press(event)}
  >
    <span class="this-year">
      <Block
        axis={axis}
        from={0}
        to={min(@used, @billed)}
        ink={if bill.is_read() { :read } else { :estimated }}
      />
      <Block axis={axis} from={@billed} to={@used} ink={:catch_up}/>
      <Block axis={axis} from={@used} to={@billed} ink={:given_back}/>
    </span>
    <span class="last-year" style.height="{axis.length(@last_year)}%"></span>
    <Figure axis={axis} above={@units}>"{@units}"</Figure>
  </div>
}

fn draw(edit home: Household, year: Year, from: Point, to: Point) {
  match year {
    :this_year => strokes.draw(edit home.used, from, to)
    :last_year => strokes.draw(edit home.account.last_year, from, to)
  }
}
