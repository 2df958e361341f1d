import test_tabs { BrowserTab, css, open_tab }
import ../stories { Story }

with test_tabs

const limit = "Bill back at most"
const plan = "Pay a catch-up over"

fn settings(tab: BrowserTab) -> List<Text> { [tab.value(limit), tab.value(plan)] }

test "the limit is none or 1 to 10 months, and the plan 1 to 12 bills" {
  tab = open_tab("/")
  expect tab.texts(css(".settings option")).join(", ")
    == "No limit, 1 month, 2 months, 3 months, 4 months, 5 months, 6 months, 7 months, 8 months, 9 months, 10 months, "
      + "1 bill, 2 bills, 3 bills, 4 bills, 5 bills, 6 bills, 7 bills, 8 bills, 9 bills, 10 bills, 11 bills, 12 bills"
}

test "only Time to pay starts with a limit or a plan" {
  tab = open_tab("/")
  for story in Story.all {
    tab.click(story.title)
    expect settings(tab) == if story.title == "Time to pay" { ["3", "4"] } else { ["", "1"] }
  }
}

test "3 months and 4 bills make the first household Time to pay, and each can be undone" {
  tab = open_tab("/")
  tab.type(limit, "3 months")
  tab.type(plan, "4 bills")
  expect tab.texts(css(".stories [aria-pressed=true]")) == ["Time to pay"]
  tab.click("Undo")
  expect settings(tab) == ["3", "1"]
  tab.click("Undo")
  expect settings(tab) == ["", "1"] and tab.is_disabled("Undo")
}

test "both settings outlast a reload, and so does lifting the limit" {
  tab = open_tab("/")
  tab.type(limit, "10 months")
  tab.type(plan, "12 bills")
  tab.reload()
  expect settings(tab) == ["10", "12"]
  tab.type(limit, "No limit")
  tab.reload()
  expect settings(tab) == ["", "12"]
}

test "on a phone's screen, both can be set and undone from the keyboard" {
  tab = open_tab("/")
  tab.resize(360, 740)
  expect not tab.overflows_horizontally(css("html"))
  tab.press_in(limit, "down")
  tab.press("tab")
  tab.press("end")
  expect settings(tab) == ["1", "12"] and tab.is_focused(plan)
  tab.press("ctrl+z")
  expect settings(tab) == ["1", "1"]
}
