import icons { Icon }
import ../calendar { Day, year_days }
import ../gaps
import ../spreading { Method }
import ../state
import ./chart { Axis }
import ./number_field { NumberField }

const whole_year = Axis { high: year_days }

pub view Prices() {
  <section class="step">
    <header>
      <h2>"Drag the price change"</h2>
      <div class="fields">
        <label class="inline">
          "From"
          <NumberField
            aria-label="Old price"
            number={state.home.prices.old_price}
            value={state.home.prices.old_price}
            on.change={state.change(home => home.prices.old_price = value)}
          />
        </label>
        <label class="inline">
          "to"
          <NumberField
            aria-label="New price"
            number={state.home.prices.new_price}
            value={state.home.prices.new_price}
            on.change={state.change(home => home.prices.new_price = value)}
          />
          "pence a kWh"
        </label>
        <label class="inline">
          "Standing charge"
          <NumberField
            aria-label="Standing charge"
            number={state.home.prices.daily_rate}
            value={state.home.prices.daily_rate}
            on.change={state.change(home => home.prices.daily_rate = value)}
          />
          "pence a day"
        </label>
      </div>
      <MethodChoice/>
    </header>
    <ChangeSlider label="Day of the price change" from={0} to={year_days}/>
    <div class="gaps">
      for gap in gaps.find(state.bills) key gap.first {
        <span
          style.left="{whole_year.position(gap.first_day())}%"
          style.width="{whole_year.length(gap.days())}%"
        >
          <span>"gap"</span>
        </span>
      }
    </div>
  </section>
}

view MethodChoice() {
  <div class="inline">
    "Spread missed units"
    <div class="segmented" role="group" aria-label="Spread missed units">
      for method in Method.all {
        <button
          class="small"
          aria-pressed={method == state.home.account.method}
          on.click={state.change(home => home.account.method = method)}
        >
          {method.label}
        </button>
      }
    </div>
  </div>
}

// The browser's own slider lies unseen on top of the strip, and takes the pointer and the keys.
pub view ChangeSlider(label: Str, from: Day, to: Day) {
  live prices = state.home.prices
  live shown_day = @prices.change_day.clamp(from, to)
  live position = Axis { low: from, high: to }.position(@shown_day)
  live date = calendar.date(@prices.change_day)

  // Past the middle, the label sits left of the thumb, over the old price's days.
  live is_late = @position > 50.0

  <div class="strip">
    <input
      type="range"
      aria-label={label}
      aria-valuetext={@date}
      min={from}
      max={to}
      value={@shown_day}
      on.input={state.continue_gesture(home => home.prices.change_day = value)}
      on.change={state.end_gesture()}
      on.pointerup={state.end_gesture()}
      on.pointercancel={state.cancel_gesture()}
    />
    <span class="new-price" style.left="{@position}%"></span>
    <span class="handle" class.is-late={@is_late} style.left="{@position}%">
      <Icon name={icons.move_horizontal}/>
      <span class="date">
        if @is_late {
          "{@prices.old_price}p until {calendar.date(@prices.change_day - 1)}"
        } else {
          "{@prices.new_price}p from {@date}"
        }
      </span>
    </span>
  </div>
}
