import test_tabs { BrowserTab, css, open_tab, role }
import ./calendar
import ./helpers { Seen, link_to, open_phone }
import ./links
import ./meter
import ./tariff { DailyRate }
import ./terms { Instalments, MonthsBack }

with test_tabs

type Step =
  | press_visit(Month)
  | set_limit(MonthsBack?)
  | set_plan(Instalments)
  | set_rate(DailyRate)
  | pick(Story)
  | paste_link(Story)
  | paste_damaged_link
  | undo
  | redo
  | reload

fn take_step(tab: BrowserTab, step: Step, edit seen: Seen) {
  match step {
    :press_visit(month) => {
      tab.click("Meter visit at the end of {calendar.name(month)}")
      var year = seen.showing()
      year.visited[month] = not year.visited[month]
      seen.add(year)
    }
    :set_limit(months_back) => {
      label = months_back.map(it => it.with_noun("month", "months")) else "No limit"
      tab.type("Bill back at most", label)
      var year = seen.showing()
      year.terms.months_back = months_back
      seen.add(year)
    }
    :set_plan(instalments) => {
      tab.type("Pay a catch-up over", instalments.with_noun("bill", "bills"))
      var year = seen.showing()
      year.terms.instalments = instalments
      seen.add(year)
    }
    :set_rate(daily_rate) => {
      tab.type(role(:field, "Standing charge"), "{daily_rate}")
      tab.press("tab")
      seen.add(helpers.with_daily_rate(seen.showing(), daily_rate))
    }
    :pick(chosen) => {
      tab.click(chosen.title)
      seen.add(chosen.household())
    }
    :paste_link(chosen) => {
      tab.visit(link_to(chosen.household()))
      seen.add(chosen.household())
    }
    :paste_damaged_link => tab.visit("/#damaged")
    :undo => helpers.press_undo(tab, edit seen)
    :redo => helpers.press_redo(tab, edit seen)
    :reload => {
      tab.reload()
      seen = Seen { years: [seen.showing()] }
    }
  }
}

fn expect_year(tab: BrowserTab, year: Household) {
  expect tab.texts(css("#sketch .figure")) == year.used.map(units => "{units}")
  expect tab.texts(css("#visits .reading"))
    == year.readings().map(reading => reading.map(it => meter.digits(it)) else "missed")
}

type Session = List<Step> where it.size <= 6

test "Undo and Redo go through just the years that were seen, and the address keeps up" (
  first: Story,
  steps: Session,
) {
  set_time_limit(5m)
  tab = open_tab(link_to(first.household()))
  var seen = Seen { years: [first.household()] }
  for step in steps {
    take_step(tab, step, edit seen)
    expect_year(tab, seen.showing())
    expect tab.is_enabled("Undo") == (seen.at > 0)
    expect tab.is_enabled("Redo") == (seen.at < seen.years.size - 1)
    expect links.parse(tab.address().cut('#').1 else "") == seen.showing()
  }
}

test "after more than a thousand changes, Undo still gets back to the year that was loaded" {
  set_time_limit(10m)
  tab = open_tab("/")
  tab.click("A winter away")
  tab.focus("Day of the price change")
  for (key, count) in [("left", 153), ("right", 365), ("left", 365), ("right", 153)] {
    for _ in 0..count { tab.press(key) }
  }

  var undone = 0
  while tab.is_enabled("Undo") {
    tab.press("ctrl+z")
    undone += 1
  }

  expect tab.texts(css(".stories [aria-pressed=true]")) == ["The bill that tripled"]
  expect tab.is_visible("February's bill, £355.14") and tab.is_visible("30p from 1 December")
  expect undone == 1 + 1036
}

test "a touch on anything that's dragged is one step if it ends, and none if it's interrupted" {
  set_time_limit(120s)
  target =
    each(css("#sketch"), "Day of the price change", "Day of the price change, within the gap")
  is_interrupted = each(false, true)
  tab = open_tab("/")
  before = tab.texts(css("#ledger td"))
  tab.finger_down(target, 60.0, 14.0)
  tab.finger_move(target, 200.0, 14.0)
  expect tab.texts(css("#ledger td")) != before

  if is_interrupted {
    tab.cancel_touch()
  } else {
    tab.finger_up()
    expect tab.address() != "/"
    tab.click("Undo")
  }

  expect tab.texts(css("#ledger td")) == before
  expect tab.is_disabled("Undo") and tab.address() == "/"
}

// Every row of the page that a finger can change the year on, or open a bill from.
const touched_rows: [Str; 5] = [
  "#sketch", "#visits", ".step .strip", "#bills", "#comparison .strip",
]

fn expect_no_change(tab: BrowserTab) {
  expect tab.texts(css("#sketch .figure")) == Story.tripled.household().used.map(units => "{units}")
  expect tab.is_visible("February's bill, £355.14")
  expect tab.is_disabled("Undo") and tab.address() == "/"
}

test "wherever a finger sets off mostly up or down, the page scrolls and the year stays" {
  set_time_limit(3m)
  row = css(touched_rows[each(0..touched_rows.size)])
  tab = open_phone()
  for x in [20.0, 150.0, 300.0] {
    for (across, down) in [(0.0, -60.0), (45.0, -60.0), (-45.0, 60.0), (0.0, 60.0)] {
      // This brings the row to the middle of the screen, so the finger has room either way.
      tab.hover(row)
      tab.scroll_by(row, 0.0, tab.bounding_box(row).y - 400.0)
      tab.finger_down(row, x, 14.0)
      top = tab.bounding_box(row).y
      tab.finger_move(row, x + across, 14.0 + down)
      tab.finger_up()
      expect (tab.bounding_box(row).y - top) * down > 0.0
      expect_no_change(tab)
    }
  }
}

test "two fingers on the sketch change nothing, whichever way they pinch" {
  set_time_limit(120s)
  (across, down) = each((60.0, 0.0), (0.0, 60.0), (40.0, 40.0), (-20.0, 0.0), (0.0, 0.0))
  (tab, pad) = (open_phone(), css("#sketch"))
  tab.finger_down(pad, 130.0, 70.0)
  tab.finger_down(pad, 200.0, 90.0, finger: 2)
  tab.finger_move(pad, 130.0 - across, 70.0 - down)
  tab.finger_move(pad, 200.0 + across, 90.0 + down, finger: 2)
  for finger in each([1, 2], [2, 1]) { tab.finger_up(finger: finger) }
  expect_no_change(tab)
}

test "a pinch changes nothing, even if its first finger had begun to draw, or its second is elsewhere" {
  set_time_limit(120s)
  (slide, second) = (each(0.0, 30.0), each(css("#sketch"), css("#headline")))
  (tab, pad) = (open_phone(), css("#sketch"))
  tab.finger_down(pad, 160.0, 70.0)
  tab.finger_move(pad, 160.0 - slide, 70.0)
  tab.finger_down(second, 200.0, 90.0, finger: 2)
  tab.finger_move(pad, 40.0, 80.0)
  tab.finger_up()
  tab.finger_up(finger: 2)
  expect_no_change(tab)
}
