import test_tabs { BrowserTab, css, open_tab }
import ../helpers { first_household, link_to, moved_in_last_february, with_daily_rate }
import ../stories { Story }
import ../terms { Terms }

with test_tabs

test "a catch-up bill shows its readings, and lines that add up to its amount to pay" {
  tab = open_tab("/")
  expect tab.texts(css(".dials span")).join("") == "41540" + "44250"
  expect tab.texts(css(".basis")) == [
    "The meter moved 2,710 kWh. You paid for 1,450 kWh in 5 estimates, so this bill is for the other 1,260 kWh.",
  ]
  expect tab.texts(css(".charge dt"))
    == ["February 502 kWh at 30p", "Catch-up 381 kWh at 24p", "Catch-up 377 kWh at 30p"]
  expect tab.texts(css(".charge dd, .total dd")) == ["£150.60", "£91.44", "£113.10", "£355.14"]
}

test "dials that roll over give the same bill, and say so" {
  tab = open_tab("/")
  tab.click("The dials roll over")
  expect tab.texts(css(".dials span")).join("") == "98840" + "01550"
  expect tab.has_text(css(".basis"), "moved 2,710 kWh, rolling over from 99999 to 00000")
  expect tab.texts(css(".total dd")) == ["£355.14"]
}

test "a refund is owed to the household" {
  tab = open_tab("/")
  tab.click("A winter away")
  expect tab.texts(css(".basis")) == [
    "The meter moved 540 kWh. You paid for 1,350 kWh in 4 estimates, so this bill gives back 810 kWh. That's 905 kWh given back, less March's own 95 kWh.",
  ]
  expect tab.texts(css(".total > *")) == ["Owed to you", "£230.94"]
}

test "a refund for a month with no units of its own has nothing to take off" {
  tab = open_tab("/")
  tab.click("A winter away")
  for month in 4..=8 {
    tab.press_in("Use in {calendar.name(month)} this year", "home")
  }

  expect tab.texts(css(".basis")) == [
    "The meter moved 0 kWh. You paid for 1,350 kWh in 4 estimates, so this bill gives back 1,350 kWh.",
  ]
}

test "an estimate follows an earlier reading, and not a later one" {
  tab = open_tab("/")
  tab.click("November's bill, £72.00")
  tab.press_in("Use in March this year", "end")
  expect tab.has_text(css(".basis"), "Last November you used 300 kWh. No reading so far")
  expect tab.texts(css(".charge dt")) == ["November 300 kWh at 24p"]

  // July and August now come to 350 units, against 340.
  tab.press_in("Use in July this year", "up")
  expect tab.has_text(css(".basis"), "come to 103% of last year's")
  expect tab.texts(css(".charge dt")) == ["November 309 kWh at 24p"]
}

test "an estimate says when it has been held to a limit" {
  tab = open_tab("/")
  tab.click("A price rise in the gap")
  tab.click("December's bill, £248.00")
  tab.press_in("Use in July this year", "end")
  expect tab.has_text(css(".basis"), "the limit of 200%. No estimate goes above 1,000 kWh.")
  expect tab.texts(css(".charge dt")) == ["December 1,000 kWh at 40p"]
}

test "after an empty July, an estimate is held to half of last year's" {
  tab = open_tab("/")
  tab.click("A price rise in the gap")
  tab.click("December's bill, £248.00")
  tab.press_in("Use in July this year", "home")
  expect tab.has_text(css(".basis"), "scaled to the limit of 50%.")
  expect tab.texts(css(".charge dt")) == ["December 310 kWh at 40p"]
}

test "each kind of bill has its own stamp" {
  tab = open_tab("/")
  expect tab.texts(css(".stamp")) == ["Catch-up"]
  tab.click("November's bill, £72.00")
  expect tab.texts(css(".stamp")) == ["Estimate"]
  tab.click("March's bill, £126.00")
  expect tab.texts(css(".stamp")) == ["Read"]
}

test "an estimate says when last year gives its readings nothing to compare with" {
  tab = open_tab("/")
  tab.click("Last year")
  tab.press_in("Use in July last year", "home")
  tab.press_in("Use in August last year", "home")
  tab.click("November's bill, £72.00")
  expect tab.texts(css(".basis")) == [
    "Nobody read the meter. Last November you used 300 kWh. Every reading so far covers a month that used nothing last year, and is left out, so there's no trend to scale it by.",
  ]
}

test "months that were empty last year don't raise the later estimates" {
  tab = open_tab(link_to(moved_in_last_february()))
  expect tab.texts(css("#ledger td:nth-child(6)"))[8..].join(" ") == "£87.00 £72.00 £60.00 £54.00"
  tab.click("June's bill, £54.00")
  expect tab.texts(css(".charge dt")) == ["June 180 kWh at 30p"]
  tab.click("March's bill, £87.00")
  expect tab.texts(css(".basis")) == [
    "Nobody read the meter. Last March you used 290 kWh. Any reading that covers a month which used nothing last year is left out. No other reading suggests a change, so that's the estimate.",
  ]
}

test "February sets the scale by itself, unless it's in one stretch with an empty January" {
  var home = moved_in_last_february()
  home.used[7] = 530
  tab = open_tab(link_to(home))
  tab.click("March's bill, £140.10")
  expect tab.texts(css(".charge dt")) == ["March 467 kWh at 30p"]
  expect tab.has_text(css(".basis"), "is left out. The other readings come to 161% of last year's")
  tab.click("Meter visit at the end of January")
  expect tab.texts(css(".charge > *")) == ["March 290 kWh at 30p", "£87.00"]
  expect tab.has_text(css(".basis"), "is left out, so there's no trend to scale it by.")
}

// July, August and March used 760 kWh, against 630.
test "one empty month leaves its whole stretch out of the scale" {
  (september, february, april, scale) =
    each((0, "£401.22", "£87.00", "121%"), (190, "£355.14", "£103.80", "144%"))
  var home = Story.tripled.household()
  home.account.last_year[2] = september
  home.visited[9] = false
  tab = open_tab(link_to(home))
  expect tab.is_visible("February's bill, {february}")
  tab.click("April's bill, {april}")
  expect tab.has_text(css(".basis"), scale)
  expect tab.has_text(css(".basis"), "left out") == (september == 0)

  // No reading covers September yet when November is estimated.
  tab.click("November's bill, £72.00")
  expect not tab.has_text(css(".basis"), "left out")
}

test "an estimate can both leave a reading out and be held to the limit" {
  tab = open_tab("/")
  tab.press_in("Use in August this year", "end")
  tab.click("Last year")
  tab.press_in("Use in July last year", "home")
  tab.click("November's bill, £144.00")
  expect tab.texts(css(".charge > *")) == ["November 600 kWh at 24p", "£144.00"]
  expect tab.texts(css(".basis")) == [
    "Nobody read the meter. Last November you used 300 kWh. Any reading that covers a month which used nothing last year is left out. The other readings are well away from last year's, so it's scaled to the limit of 200%.",
  ]
}

test "after a nearly empty last year, almost all of a gap's units are its last month's own" {
  var home = Story.tripled.household()
  for month in 2..=6 { home.account.last_year[month] = 1 }
  tab = open_tab(link_to(home))
  expect tab.texts(css(".charge dt"))[0] == "February 2,670 kWh at 30p"
  expect tab.texts(css(".total dd")) == ["£810.24"]
  expect tab.has_text(css("#headline"), "£9.24 of it is for earlier months")
}

// All that a month's bill says under its lines of units.
fn foot(tab: BrowserTab, month: Str) -> List<Text> {
  tab.click(css("#bills .month-name", text: month))
  lines = tab.texts(css(".subtotal > *, .adjustment > *, .total > *"))
  lines.chunks(2).map(pair => pair.join(" ")) + tab.texts(css(".owed"))
}

test "a plan puts most of a catch-up off, and the next bills each have an instalment" {
  tab = open_tab(link_to(first_household(instalments: 4)))
  expect foot(tab, "Feb") == [
    "Charges £355.14",
    "Put off to later bills −£153.40",
    "To pay £201.74",
    "£153.40 is still owed, over 3 more bills.",
  ]
  expect foot(tab, "Apr") == [
    "Charges £87.00",
    "Instalment £51.13",
    "To pay £138.13",
    "£51.13 is still owed, over 1 more bill.",
  ]
  expect foot(tab, "May") == ["Charges £63.00", "Instalment £51.13", "To pay £114.13"]
  expect foot(tab, "Jun") == ["To pay £54.00"]
}

test "a write-off is a line of money, and the units are still billed" {
  tab = open_tab("/")
  tab.click("Time to pay")
  expect tab.texts(css(".charge dt"))
    == ["February 502 kWh at 30p", "Catch-up 381 kWh at 24p", "Catch-up 377 kWh at 30p"]
  expect foot(tab, "Feb") == [
    "Charges £355.14",
    "Written off −£54.00",
    "Put off to later bills −£112.90",
    "To pay £188.24",
    "£112.90 is still owed, over 3 more bills.",
  ]
}

test "June's bill counts the instalments that are due after it" {
  tab = open_tab(link_to(first_household(instalments: 12)))
  expect foot(tab, "Jun")[1..]
    == ["Instalment £17.05", "To pay £71.05", "£119.29 is still owed, over 7 more bills."]
}

test "a bill can start one plan while it pays off another" {
  tab = open_tab(link_to(helpers.overlapping_plans()))
  expect foot(tab, "Feb") == [
    "Charges £242.70",
    "Put off to later bills −£68.00",
    "Instalment £6.36",
    "To pay £181.06",
    "£80.72 is still owed, over 5 more bills.",
  ]
}

test "money that's given back is set against the plan" {
  tab = open_tab(link_to(helpers.plan_cut_short()))
  expect foot(tab, "May") == [
    "Charges £46.80",
    "Instalment £34.09",
    "Set against your plan £28.80",
    "To pay £109.69",
    "£39.38 is still owed, over 2 more bills.",
  ]
}

test "a refund is only paid out once the plan is cleared" {
  tab = open_tab(link_to(helpers.plan_cleared()))
  expect foot(tab, "Apr") == [
    "Charges −£125.40",
    "Instalment £51.13",
    "Set against your plan £51.13",
    "Owed to you £23.14",
  ]
  expect foot(tab, "May") == ["To pay £63.00"]
}

test "a refund with no plan behind it has none of the lines of money" {
  expect foot(open_tab(link_to(helpers.winter_away_on_terms())), "Mar") == ["Owed to you £230.94"]
}

// Every line of a month's bill.
fn lines(tab: BrowserTab, month: Str) -> List<Text> {
  tab.click(css("#bills .month-name", text: month))
  tab.texts(css("#paper dl > div > *")).chunks(2).map(pair => pair.join(" "))
}

test "a bill has a standing charge for its own days, whether it's read or estimated" {
  tab = open_tab(link_to(with_daily_rate(Story.tripled.household(), 50)))
  expect lines(tab, "Aug")
    == ["August 170 kWh at 24p £40.80", "Standing charge 31 days at 50p £15.50", "To pay £56.30"]
  expect lines(tab, "Jan")
    == ["January 370 kWh at 30p £111.00", "Standing charge 31 days at 50p £15.50", "To pay £126.50"]
  expect tab.texts(css(".stamp")) == ["Estimate"]
  expect lines(tab, "Feb")[3..] == ["Standing charge 28 days at 50p £14.00", "To pay £369.14"]
}

test "an empty house pays just the standing charge" {
  tab = open_tab(link_to(with_daily_rate(Story.tripled.household(), 50)))
  tab.press_in("Use in August this year", "home")
  expect lines(tab, "Aug") == ["Standing charge 31 days at 50p £15.50", "To pay £15.50"]
}

test "a bill that ends a gap of six months has one standing charge, after its catch-up" {
  tab = open_tab(link_to(with_daily_rate(Story.price_rise.household(), 60)))
  expect lines(tab, "Jan") == [
    "January 975 kWh at 40p £390.00",
    "Catch-up 281 kWh at 22p £61.82",
    "Catch-up 524 kWh at 40p £209.60",
    "Standing charge 31 days at 60p £18.60",
    "To pay £680.02",
  ]
}

test "a standing charge is among the charges, and is neither written off nor put off" {
  var home = Story.price_rise.household()
  home.terms = Terms { months_back: 3, instalments: 4 }
  relief: List<Text> = ["Written off −£30.36", "Put off to later bills −£180.79"]
  expect lines(open_tab(link_to(home)), "Jan")[3..]
    == ["Charges £661.42", relief[0], relief[1], "To pay £450.27"]
  expect lines(open_tab(link_to(with_daily_rate(home, 60))), "Jan")[3..] == [
    "Standing charge 31 days at 60p £18.60",
    "Charges £680.02",
    relief[0],
    relief[1],
    "To pay £468.87",
  ]
}

test "a standing charge comes off a refund" {
  tab = open_tab(link_to(with_daily_rate(helpers.back_in_january(), 50)))
  expect lines(tab, "Jan")[3..] == ["Standing charge 31 days at 50p £15.50", "Owed to you £107.86"]
}
