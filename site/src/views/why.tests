import test_tabs { css, open_tab }
import ../household { Household }
import ../links
import ../stories { Story }

with test_tabs

// January is 370 units at 24p. February has 132 more, its 502 cost 6p more each, and 758 are late.
test "a price rise on 1 February gives the bill three causes, drawn end to end" {
  tab = open_tab("/")
  tab.type("Day of the price change", "215")
  expect tab.is_visible("Why it's £243.72 more than January's")
  expect tab.texts(css("#why .amount")) == ["£88.80", "+£31.68", "+£30.12", "+£181.92", "£332.52"]
  expect tab.has_text(css(".cause-extra_use"), "Extra use")
  expect tab.has_text(css(".cause-price_change small"), "means +£30.12 on this month's units.")

  track = tab.bounding_box(css(".cause-catch_up .track"))
  bar = tab.bounding_box(css(".cause-catch_up .bar"))
  expect (bar.width / track.width - 181.92 / 332.52).abs() < 0.01
  expect ((bar.x - track.x) / track.width - 150.6 / 332.52).abs() < 0.01
}

test "a price rise earlier in the gap is part of the catch-up, whose note says how much" {
  tab = open_tab("/")
  expect tab.texts(css("#why .amount"))[1..4] == ["+£39.60", "£0.00", "+£204.54"]
  expect tab.texts(css("#why small")) == [
    "502 kWh allotted this month, against 370 kWh estimated the month before.",
    "Going from 24p to 30p on 1 December makes no difference to this step, which covers only this month's units. Its effect on the late units is in the catch-up.",
    "758 kWh added for September to January, in a gap that began at 24p. That's £204.54, of which £22.62 comes from the price change.",
  ]
}

// Ten of January's 31 days have the old price. That leaves 131 of its late units at the new one,
// and February's 502 would have had 162 at the old.
test "a price cut in the gap's last estimate shows in both the price change and the catch-up" {
  var home = Story.tripled.household()
  home.prices = Tariff { old_price: 30, new_price: 24, change_day: 194 }
  tab = open_tab("/#{links.write(home)}")
  expect tab.texts(css(".cause-price_change small")) == [
    "Going from 30p to 24p on 11 January means −£9.72 on this month's units. Its effect on the late units is in the catch-up.",
  ]
  expect tab.has_text(css("#why"), "That's £219.54, of which −£7.86 comes from the price change.")
}

test "with one price for the whole gap, neither note blames the price" {
  tab = open_tab("/")
  tab.type("Day of the price change", "62")
  expect tab.is_visible("No change of price comes into it.")
  expect tab.is_visible(
    "758 kWh added for September to January, at the 30p that the gap began with."
  )
}

test "the bill after a catch-up falls back" {
  tab = open_tab("/")
  tab.click("March's bill, £126.00")
  expect tab.is_visible("Why it's £229.14 less than February's")
  expect tab.texts(css("#why .amount")) == ["£355.14", "−£24.60", "£0.00", "−£204.54", "£126.00"]
}

test "July is compared with what was really used last June" {
  tab = open_tab("/")
  tab.click("July's bill, £40.80")
  expect tab.is_visible("Why it's £2.40 less than last June's")
  expect tab.is_visible("170 kWh used this month, against 180 kWh used the month before.")
}

// March has 235 fewer units than February. Of the 905 that are given back, 704 were billed at 30p.
test "a refund is explained as less use, and units given back" {
  tab = open_tab("/")
  tab.click("A winter away")
  expect tab.texts(css("#why .amount")) == ["£99.00", "−£70.50", "£0.00", "−£259.44", "−£230.94"]
  expect tab.has_text(css(".cause-extra_use"), "Less use")
  expect tab.has_text(css(".cause-catch_up small"), "905 kWh given back for November to February")
  expect tab.has_text(css("#why"), "That's −£259.44, of which −£42.24 comes from the price change.")
}

test "a gap whose estimates were right leaves no correction for the next bill to mention" {
  home = Story.tripled.household()
  tab = open_tab("/#{links.write(Household { ..home, used: home.account.last_year })}")
  tab.click("March's bill, £87.00")
  expect tab.texts(css(".cause-catch_up small")) == ["Neither bill corrects an earlier one."]
}
