import icons { Icon }
import ../calendar { Month }
import ../meter { Reading }
import ../state
import ./number_field { NumberField }

pub view Visits() {
  <section class="step">
    <header>
      <h2>"Press a meter visit to miss it, or to bring it back"</h2>
      <label class="inline">
        "Meter starts at"
        <NumberField
          number={state.home.account.opening}
          value={state.home.account.opening}
          on.change={state.change(home => home.account.opening = value)}
        />
      </label>
    </header>
    <div id="visits" class="months">
      for month, reading in state.home.readings() key month {
        <Visit month={month} reading={reading}/>
      }
    </div>
  </section>
}

view Visit(month: Month, reading: Reading?) {
  <button
    class="plain visit"
    aria-label="Meter visit at the end of {calendar.name(month)}"
    aria-pressed={reading is not none}
    on.click={state.change(home => home.visited[month] = not home.visited[month])}
  >
    <span class="when">
      <span class="month-name">{calendar.short_name(month)}</span>
      <Icon name={if reading is none { icons.eye_off } else { icons.eye }}/>
    </span>
    <span class="reading">
      if reading is some(seen) { {meter.digits(seen)} } else { "missed" }
    </span>
  </button>
}
