import test_tabs { BrowserTab, css, open_tab, role }
import ./calendar
import ./helpers { Seen, link_to }
import ./links
import ./meter
import ./tariff { DailyRate }
import ./terms { Instalments, MonthsBack }

with test_tabs

type Step =
  | press_visit(Month)
  | set_limit(MonthsBack?)
  | set_plan(Instalments)
  | set_rate(DailyRate)
  | pick(Story)
  | paste_link(Story)
  | paste_damaged_link
  | undo
  | redo
  | reload

fn take_step(tab: BrowserTab, step: Step, edit seen: Seen) {
  match step {
    :press_visit(month) => {
      tab.click("Meter visit at the end of {calendar.name(month)}")
      var year = seen.showing()
      year.visited[month] = not year.visited[month]
      seen.add(year)
    }
    :set_limit(months_back) => {
      label = months_back.map(it => it.with_noun("month", "months")) else "No limit"
      tab.type("Bill back at most", label)
      var year = seen.showing()
      year.terms.months_back = months_back
      seen.add(year)
    }
    :set_plan(instalments) => {
      tab.type("Pay a catch-up over", instalments.with_noun("bill", "bills"))
      var year = seen.showing()
      year.terms.instalments = instalments
      seen.add(year)
    }
    :set_rate(daily_rate) => {
      tab.type(role(:field, "Standing charge"), "{daily_rate}")
      tab.press("tab")
      seen.add(helpers.with_daily_rate(seen.showing(), daily_rate))
    }
    :pick(chosen) => {
      tab.click(chosen.title)
      seen.add(chosen.household())
    }
    :paste_link(chosen) => {
      tab.visit(link_to(chosen.household()))
      seen.add(chosen.household())
    }
    :paste_damaged_link => tab.visit("/#damaged")
    :undo => helpers.press_undo(tab, edit seen)
    :redo => helpers.press_redo(tab, edit seen)
    :reload => {
      tab.reload()
      seen = Seen { years: [seen.showing()] }
    }
  }
}

fn expect_year(tab: BrowserTab, year: Household) {
  expect tab.texts(css("#sketch .figure")) == year.used.map(units => "{units}")
  expect tab.texts(css("#visits .reading"))
    == year.readings().map(reading => reading.map(it => meter.digits(it)) else "missed")
}

type Session = List<Step> where it.size <= 6

test "Undo and Redo go through just the years that were seen, and the address keeps up" (
  first: Story,
  steps: Session,
) {
  set_time_limit(5m)
  tab = open_tab(link_to(first.household()))
  var seen = Seen { years: [first.household()] }
  for step in steps {
    take_step(tab, step, edit seen)
    expect_year(tab, seen.showing())
    expect tab.is_enabled("Undo") == (seen.at > 0)
    expect tab.is_enabled("Redo") == (seen.at < seen.years.size - 1)
    expect links.parse(tab.address().cut('#').1 else "") == seen.showing()
  }
}

test "after more than a thousand changes, Undo still gets back to the year that was loaded" {
  set_time_limit(10m)
  tab = open_tab("/")
  tab.click("A winter away")
  tab.focus("Day of the price change")
  for (key, count) in [("left", 153), ("right", 365), ("left", 365), ("right", 153)] {
    for _ in 0..count { tab.press(key) }
  }

  var undone = 0
  while tab.is_enabled("Undo") {
    tab.press("ctrl+z")
    undone += 1
  }

  expect tab.texts(css(".stories [aria-pressed=true]")) == ["The bill that tripled"]
  expect tab.is_visible("February's bill, £355.14") and tab.is_visible("30p from 1 December")
  expect undone == 1 + 1036
}
