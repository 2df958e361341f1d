// One gap close up, with its missed units placed in each of three ways.
import ../amounts { kwh, pounds, signed_number }
import ../bills { Bill }
import ../calendar { Month }
import ../gaps { Gap }
import ../placements { Placement }
import ../spreading { Method }
import ../state
import ../tariff { Pence, Tariff }
import ./chart { Block, Figure, Axis }
import ./prices { ChangeSlider }

pub view Comparison() {
  live all_gaps = gaps.find(state.bills)
  live open_gap = @all_gaps.first_where(gap => gap.first <= state.open_month <= gap.last)
  live shown = if @open_gap is none { @all_gaps.first() } else { @open_gap }

  <section id="comparison" class="sheet">
    <h2>"When were the missed units used?"</h2>
    if @shown is some(gap) {
      <CloseUp gap={gap}/>
    } else {
      <p class="intro">
        "There's no gap to look into. Miss a visit, and leave a later one in place to end the gap."
      </p>
    }
  </section>
}

// What the rows have to say about their figures. If it matters to one row, they all say it.
data Caveats { write_off: Bool, plan: Bool }

view CloseUp(gap: Gap) {
  live by_days = placements.by_method(state.home, gap, :days)
  live by_season = placements.by_method(state.home, gap, :season)
  live truth = placements.as_used(state.home, gap)
  live axis = chart.axis_for(@by_days.missed + @by_season.missed + @truth.missed)
  live metered = state.home.used[gap.first..gap.last + 1].sum()
  live method = state.home.account.method
  live all_ways = [@by_days, @by_season, @truth]
  live caveats = Caveats {
    write_off: @all_ways.any(way => way.written_off > 0),
    plan: @all_ways.any(way => way.put_off > 0 or (way.for_earlier_plans else 0) > 0),
  }

  <p class="intro">
    {introduction(gap, @metered, @truth.missed.sum())}
    if @truth.missed.sum() != 0 { " {division(gap, state.bills[gap.last], @method)}" }
  </p>
  <div class="ways">
    <Way
      title="By days"
      is_billed={@method == :days}
      gap={gap}
      placement={@by_days}
      caveats={@caveats}
      axis={@axis}
    >
      "Every day takes an equal share."
      if @truth.missed.sum() < 0 { " No month gives back more than its estimate." }
    </Way>
    <Way
      title="By season"
      is_billed={@method == :season}
      gap={gap}
      placement={@by_season}
      caveats={@caveats}
      axis={@axis}
    >
      {season_caption(gap, state.home.account.empty_months(gap.first, gap.last))}
    </Way>
    <Way
      title="As you sketched it"
      is_billed={false}
      gap={gap}
      placement={@truth}
      caveats={@caveats}
      axis={@axis}
    >
      "What really happened, which the supplier never finds out."
    </Way>
    <div class="under">
      <ChangeSlider
        label="Day of the price change, within the gap"
        from={gap.first_day()}
        to={gap.day_after()}
      />
      <div class="span">
        for month in gap.first..=gap.last {
          <span class="month-name" style.flex-grow="{calendar.days_in(month)}">
            {calendar.short_name(month)}
          </span>
        }
      </div>
      <p class="verdict">{verdict(gap, state.home.prices, @by_days, @by_season)}</p>
    </div>
  </div>
}

view Way(
  title: Str,
  is_billed: Bool,
  gap: Gap,
  placement: Placement,
  caveats: Caveats,
  axis: Axis,
  children: view(),
) {
  live days = Axis { low: gap.first_day(), high: gap.day_after() }
  live change_at = @days.position(state.home.prices.change_day.clamp(@days.low, @days.high))

  <div class="way">
    <div><h3>{title}</h3><small class="muted">children()</small></div>
    <div class="span picture">
      <span class="new-price" style.left="{@change_at}%"></span>
      for i, units in placement.missed key i {
        <span class="plot" style.flex-grow="{calendar.days_in(gap.first + i)}">
          <span class="baseline" style.bottom="{axis.position(0)}%"></span>
          <Block axis={axis} from={0} to={units} ink={:catch_up}/>
          <Block axis={axis} from={units} to={0} ink={:refund}/>
          <Figure axis={axis} above={max(units, 0)}>{signed_number(units)}</Figure>
        </span>
      }
    </div>
    <div class="outcome">
      <small class="muted">
        "{calendar.name(gap.last)}'s bill " if is_billed { "is" } else { "would be" }
      </small>
      <b class.is-billed={is_billed}>{pounds(placement.before_plan())}</b>
      if caveats.write_off {
        <small class="muted caveat">"after {pounds(placement.written_off)} written off"</small>
      }
      if caveats.plan {
        <small class="muted caveat">"before any payment plan"</small>
      }
    </div>
  </div>
}

fn introduction(gap: Gap, metered: Int, missed: Int) -> Text {
  moved = "From {calendar.span_name(gap.first, gap.last)} the meter moved {kwh(metered)}"
  if missed == 0 {
    return "{moved}, just as last year's pattern predicted. There's nothing to spread."
  }

  direction = if missed > 0 { "more" } else { "less" }
  "{moved}, which is {kwh(missed.abs())} {direction} than last year's pattern predicted. The dials say how much, but not when, so the supplier has to spread the difference over those months."
}

// How the bill that ends the gap divides the missed units between its catch-up and its own month.
fn division(gap: Gap, bill: Bill, method: Method) -> Text {
  (earlier, own) = (bill.catch_up_units(), bill.own_units() - bill.estimate)
  direction = if earlier + own > 0 { "more" } else { "less" }
  "{method.label}, that's {kwh(earlier.abs())} {direction} for {calendar.span_name(gap.first, gap.last - 1)}, which is the catch-up, and {kwh(own.abs())} {direction} for {calendar.name(gap.last)} itself."
}

fn season_caption(gap: Gap, empty: [Month]) -> Text {
  months: Text = match empty {
    [] => return "The months that were heaviest last year take the most."
    [month] => calendar.name(month)
    _ if empty.size == gap.last + 1 - gap.first => "These months"
    else => "{empty.size} of these months"
  }

  "{months} used nothing last year, so the days decide."
}

// The two ways have the same units, so only the price change can part their charges.
fn verdict(gap: Gap, prices: Tariff, by_days: Placement, by_season: Placement) -> Text {
  season_extra = by_season.before_plan() - by_days.before_plan()
  outcome = if season_extra == 0 {
    "Both ways come to the same."
  } else {
    "For the same units, the household owes {more_or_less(season_extra)} by season than by days."
  }

  extra_charges = by_season.charges - by_days.charges
  extra_written_off = by_season.written_off - by_days.written_off
  written_off = "{more_or_less(extra_written_off)} is written off"
  match (extra_charges != 0, extra_written_off != 0) {
    (false, false) => why_the_same(gap, prices, by_days.written_off)
    (true, false) => outcome
    (false, true) => "{outcome} That's all down to the write-off: by season, {written_off}."
    (true, true) => "{outcome} By season, the price change makes the charges {more_or_less(extra_charges)}, and {written_off}."
  }
}

fn more_or_less(amount: Pence) -> Text {
  direction = if amount > 0 { "more" } else { "less" }
  "{pounds(amount.abs())} {direction}"
}

fn why_the_same(gap: Gap, prices: Tariff, written_off: Pence) -> Text {
  also = if written_off > 0 { " and the write-offs are equal" } else { "" }
  if prices.old_price == prices.new_price {
    "The price doesn't change{also}, so both ways cost the same."
  } else if gap.is_divided_by(prices.change_day) {
    "Both ways put as many units before the price change{also}, so they cost the same."
  } else {
    "The whole gap has one price{also}, so both ways cost the same. Drag the price change into it."
  }
}
