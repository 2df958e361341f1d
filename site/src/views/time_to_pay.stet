import ../state
import ../terms { max_instalments, max_months_back }

pub view TimeToPay() {
  <section class="step">
    <header>
      <h2>"Limit a catch-up, and give time to pay"</h2>
      <div class="settings">
        <label class="inline">
          "Bill back at most"
          <select
            value={state.home.terms.months_back}
            on.change={state.change(home => home.terms.months_back = value)}
          >
            <option value="">"No limit"</option>
            for months in 1..=max_months_back {
              <option value="{months}">{months.with_noun("month", "months")}</option>
            }
          </select>
        </label>
        <label class="inline">
          "Pay a catch-up over"
          <select
            value={state.home.terms.instalments}
            on.change={state.change(home => home.terms.instalments = value)}
          >
            for count in 1..=max_instalments {
              <option value="{count}">{count.with_noun("bill", "bills")}</option>
            }
          </select>
        </label>
      </div>
    </header>
  </section>
}
