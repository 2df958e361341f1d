import test_tabs { BrowserTab, css, open_tab, role }
import ../helpers { first_household, link_to, with_daily_rate }
import ../household { Household }
import ../stories { Story }

with test_tabs

// Each row's heading and amount.
fn rows(tab: BrowserTab) -> List<Text> {
  words = tab.texts(css("#why li > b"))
  words.chunks(2).map(pair => pair.join(" "))
}

// The bars from row `first` on are drawn end to end. The track and each bar are given as the pounds
// that they run from and to.
fn expect_staircase(tab: BrowserTab, track: (F64, F64), bars: [(F64, F64)], first: Size = 0) {
  (low, high) = track
  ruler = tab.bounding_box(css("#why li:first-child .track"))
  drawn = tab.bounding_boxes(css("#why .bar"))[first..]
  for i, (from, to) in bars {
    start = (min(from, to) - low) / (high - low)
    expect ((drawn[i].x - ruler.x) / ruler.width - start).abs() < 0.003

    // A step of nothing is still drawn, a pixel wide.
    length = max((to - from).abs() / (high - low), 1.0 / ruler.width)
    expect (drawn[i].width / ruler.width - length).abs() < 0.003
  }
}

// January's 370 units at 24p become 564. February has 62 fewer, its 502 cost 6p more each, and 758
// are late.
test "a price rise on 1 February gives the bill three causes, drawn end to end" {
  tab = open_tab("/")
  tab.type("Day of the price change", "215")
  expect tab.is_visible("Why it's £243.72 more than January's")
  expect tab.texts(css("#why .amount"))
    == ["£88.80", "+£46.56", "−£14.88", "+£30.12", "+£181.92", "£332.52"]
  expect tab.has_text(css(".cause-price_change small"), "means +£30.12 on this month's units.")
  expect_staircase(tab, (0.0, 332.52), [
    (0.0, 88.8), (88.8, 135.36), (135.36, 120.48), (120.48, 150.6), (150.6, 332.52),
  ])
}

test "the bill that tripled is put down to a low estimate and a catch-up, with the price in it" {
  tab = open_tab("/")
  expect rows(tab) == [
    "January's bill £111.00",
    "January's estimate was too low +£58.20",
    "Less use −£18.60",
    "Price change £0.00",
    "Catch-up +£204.54",
    "February's bill £355.14",
  ]
  expect tab.texts(css("#why small")) == [
    "564 kWh as corrected, against 370 kWh estimated. This step only corrects the comparison. Nothing is charged twice: the difference is charged once, in the catch-up.",
    "502 kWh allotted this month, against 564 kWh the month before, as corrected.",
    "Going from 24p to 30p on 1 December shows in the catch-up, and not in this step.",
    "758 kWh added for September to January, in a gap that began at 24p. That's £204.54, of which £22.62 comes from the price change.",
  ]
  expect tab.texts(css(".cause-estimate_error .amount")) == ["+£58.20"]
  expect tab.texts(css(".cause-catch_up .amount")) == ["+£204.54"]
}

test "a home that uses 600 kWh every month isn't told of extra use" {
  var home = Household { ..Story.tripled.household(), used: [600; 12], visited: [true; 12] }
  home.account.last_year = [300; 12]
  for month in 0..=4 { home.visited[month] = false }
  tab = open_tab(link_to(home))
  expect rows(tab) == [
    "November's bill £72.00",
    "November's estimate was too low +£72.00",
    "Same use £0.00",
    "Price change +£36.00",
    "Catch-up +£360.00",
    "December's bill £540.00",
  ]
}

test "extra use is still blamed for what a month has over the one before, as corrected" {
  tab = open_tab("/")
  tab.click("A price rise in the gap")
  expect rows(tab) == [
    "December's bill £248.00",
    "December's estimate was too low +£118.00",
    "Extra use +£24.00",
    "Price change £0.00",
    "Catch-up +£271.42",
    "January's bill £661.42",
  ]
  expect tab.is_visible(
    "975 kWh allotted this month, against 915 kWh the month before, as corrected."
  )
}

test "an estimated bill speaks of estimated use, whichever way it goes" {
  tab = open_tab("/")
  tab.click("December's bill, £105.00")
  expect rows(tab) == [
    "November's bill £72.00",
    "Estimated use +£12.00",
    "Price change +£21.00",
    "Catch-up £0.00",
    "December's bill £105.00",
  ]

  tab.click("Still to come")
  tab.click("February's bill, £99.00")
  expect rows(tab)[1] == "Estimated use −£12.00"
}

test "an estimate that needed no correction gets no step" {
  home = Story.tripled.household()
  tab = open_tab(link_to(Household { ..home, used: home.account.last_year }))
  tab.click("February's bill, £99.00")
  expect rows(tab)[1..4] == ["Less use −£12.00", "Price change £0.00", "Catch-up £0.00"]
}

// Ten of January's 31 days have the old price. That leaves 131 of its late units at the new one,
// and February's 502 would have had 162 at the old.
test "a price cut in the gap's last estimate shows in both the price change and the catch-up" {
  var home = Story.tripled.household()
  home.prices = Tariff { old_price: 30, new_price: 24, change_day: 194 }
  tab = open_tab(link_to(home))
  expect tab.texts(css(".cause-price_change small")) == [
    "Going from 30p to 24p on 11 January means −£9.72 on this month's units. Its effect on the late units is in the catch-up.",
  ]
  expect tab.has_text(css("#why"), "That's £219.54, of which −£7.86 comes from the price change.")
}

test "with one price for the whole gap, neither note blames the price" {
  tab = open_tab("/")
  tab.type("Day of the price change", "62")
  expect tab.is_visible("No change of price comes into it.")
  expect tab.is_visible(
    "758 kWh added for September to January, at the 30p that the gap began with."
  )
}

test "the bill after a catch-up falls back" {
  tab = open_tab("/")
  tab.click("March's bill, £126.00")
  expect tab.is_visible("Why it's £229.14 less than February's")
  expect rows(tab) == [
    "February's bill £355.14",
    "Less use −£24.60",
    "Price change £0.00",
    "Catch-up −£204.54",
    "March's bill £126.00",
  ]
}

test "July is compared with what was really used last June" {
  tab = open_tab("/")
  tab.click("July's bill, £40.80")
  expect tab.is_visible("Why it's £2.40 less than last June's")
  expect tab.is_visible("170 kWh used this month, against 180 kWh used the month before.")
}

// Of the 905 units that are given back, 704 were billed at 30p.
test "a refund is explained as a high estimate, less use, and units given back" {
  tab = open_tab("/")
  tab.click("A winter away")
  expect rows(tab) == [
    "February's bill £99.00",
    "February's estimate was too high −£66.30",
    "Less use −£4.20",
    "Price change £0.00",
    "Catch-up −£259.44",
    "March's bill −£230.94",
  ]
  expect tab.texts(css("#why small"))[..2] == [
    "109 kWh as corrected, against 330 kWh estimated. This step only corrects the comparison. Nothing is given back twice: the difference is given back once, in the catch-up.",
    "95 kWh allotted this month, against 109 kWh the month before, as corrected.",
  ]
  expect tab.has_text(css("#why"), "905 kWh given back for November to February")
  expect tab.has_text(css("#why"), "That's −£259.44, of which −£42.24 comes from the price change.")
}

test "a gap whose estimates were right leaves no correction for the next bill to mention" {
  home = Story.tripled.household()
  tab = open_tab(link_to(Household { ..home, used: home.account.last_year }))
  tab.click("March's bill, £87.00")
  expect tab.texts(css(".cause-catch_up small")) == ["Neither bill corrects an earlier one."]
}

const money_notes = ".cause-written_off small, .cause-payment_plan small"

test "a write-off and a plan follow the other steps, which keep their amounts" {
  tab = open_tab("/")
  tab.click("Time to pay")
  expect tab.is_visible("Why it's £77.24 more than January's")
  expect rows(tab) == [
    "January's bill £111.00",
    "January's estimate was too low +£58.20",
    "Less use −£18.60",
    "Price change £0.00",
    "Catch-up +£204.54",
    "Written off −£54.00",
    "Payment plan −£112.90",
    "February's bill £188.24",
  ]
  expect tab.texts(css(money_notes)) == [
    "A bill can only go back 3 months, so you'll never pay the catch-up for September to October.",
    "This bill is £112.90 lower for what's put off to later bills. The last had no plan.",
  ]

  // The staircase climbs to the charges, and comes back down to the amount to pay.
  bars = [(150.6, 355.14), (355.14, 301.14), (301.14, 188.24), (0.0, 188.24)]
  expect_staircase(tab, (0.0, 355.14), bars, first: 4)
}

test "the next bill has neither the write-off nor what was put off, and adds an instalment" {
  tab = open_tab("/")
  tab.click("Time to pay")
  tab.click(css("#bills .month-name", text: "Mar"))
  expect rows(tab) == [
    "February's bill £188.24",
    "Less use −£24.60",
    "Price change £0.00",
    "Catch-up −£204.54",
    "Written off +£54.00",
    "Payment plan +£150.54",
    "March's bill £163.64",
  ]
  expect tab.texts(css(money_notes)) == [
    "The last bill was £54.00 lower for a write-off, which isn't repeated.",
    "This bill is £37.64 higher for an instalment. The last was £112.90 lower for what's put off to later bills.",
  ]
}

test "the plan has a step for as long as either bill has one of its lines, even if it's zero" {
  tab = open_tab(link_to(first_household(instalments: 4)))
  tab.click(css("#bills .month-name", text: "Jan"))
  expect rows(tab)[3..] == ["Catch-up £0.00", "January's bill £111.00"]
  tab.click(css("#bills .month-name", text: "May"))
  expect rows(tab)[3..] == ["Catch-up £0.00", "Payment plan £0.00", "May's bill £114.13"]
  tab.click(css("#bills .month-name", text: "Jun"))
  expect rows(tab)[3..] == ["Catch-up £0.00", "Payment plan −£51.13", "June's bill £54.00"]
  expect tab.texts(css(money_notes))
    == ["This bill has no instalment. The last was £51.13 higher for an instalment."]
}

test "a limit with no plan has only its own step" {
  tab = open_tab(link_to(first_household(months_back: 4)))
  expect rows(tab)[5..] == ["Written off −£23.76", "February's bill £331.38"]
  expect tab.texts(css(money_notes))
    == ["A bill can only go back 4 months, so you'll never pay the catch-up for September."]
}

test "the plan's note gives each of a bill's lines" {
  tab = open_tab(link_to(helpers.plan_cut_short()))
  tab.click(css("#bills .month-name", text: "May"))
  expect tab.texts(css(".cause-payment_plan > :is(.amount, small)")) == [
    "+£28.80",
    "This bill is £34.09 higher for an instalment, and £28.80 higher for money that cancels later instalments instead of being given back. The last was £34.09 higher for an instalment.",
  ]
}

test "a shorter month's standing charge is a step of its own, between the catch-up and the terms" {
  tab = open_tab(link_to(with_daily_rate(Story.time_to_pay.household(), 99)))
  expect rows(tab) == [
    "January's bill £141.69",
    "January's estimate was too low +£58.20",
    "Less use −£18.60",
    "Price change £0.00",
    "Catch-up +£204.54",
    "Standing charge −£2.97",
    "Written off −£54.00",
    "Payment plan −£112.90",
    "February's bill £215.96",
  ]
  expect tab.texts(css(".cause-standing_charge small"))
    == ["28 days at 99p, against 31 the month before."]

  // The staircase peaks at £385.83, before the three days come off.
  bars = [(385.83, 382.86), (382.86, 328.86), (328.86, 215.96)]
  expect_staircase(tab, (0.0, 385.83), bars, first: 5)
}

test "last June had the same standing charge for its 30 days, and August has as many as July" {
  tab = open_tab(link_to(with_daily_rate(Story.tripled.household(), 50)))
  tab.click("July's bill, £56.30")
  expect rows(tab) == [
    "June's bill £58.20",
    "Less use −£2.40",
    "Price change £0.00",
    "Catch-up £0.00",
    "Standing charge +£0.50",
    "July's bill £56.30",
  ]
  tab.click("August's bill, £56.30")
  expect rows(tab)[4..] == ["Standing charge £0.00", "August's bill £56.30"]
}

test "an estimated bill can have a step for the standing charge, a write-off and a plan" {
  tab = open_tab("/")
  tab.click("Time to pay")
  tab.click("Meter visit at the end of March")
  tab.type(role(:field, "Standing charge"), "50")
  tab.press("enter")
  tab.click("March's bill, £178.54")
  expect rows(tab) == [
    "February's bill £202.24",
    "Estimated use −£25.20",
    "Price change £0.00",
    "Catch-up −£204.54",
    "Standing charge +£1.50",
    "Written off +£54.00",
    "Payment plan +£150.54",
    "March's bill £178.54",
  ]
  expect tab.texts(css(".owed")) == ["£75.26 is still owed, over 2 more bills."]
}

test "a refund's staircase goes down through zero" {
  tab = open_tab("/")
  tab.click("A winter away")
  bars = [(0.0, 99.0), (99.0, 32.7), (32.7, 28.5), (28.5, 28.5), (28.5, -230.94), (-230.94, 0.0)]
  expect tab.count(css("#why .bar")) == bars.size
  expect_staircase(tab, (-230.94, 99.0), bars)
}
