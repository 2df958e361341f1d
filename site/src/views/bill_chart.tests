import test_tabs { BrowserTab, css, open_tab }
import ../helpers { link_to, with_daily_rate }
import ../stories { Story }

with test_tabs

test "the chart gives amounts to pay, and only outlines charges that are higher" {
  tab = open_tab("/")
  expect tab.count(css("#bills :is(.ink-charges, .ink-instalment)")) == 0
  tab.click("Time to pay")
  expect tab.texts(css("#bills .figure")).join(" ")
    == "£41 £41 £46 £58 £72 £105 £111 £188 £164 £125 £101 £54"
  expect tab.is_visible("February's bill, £188.24")
  expect tab.texts(css(".bill:has(.ink-charges) .month-name")) == ["Feb"]
  expect tab.texts(css(".bill:has(.ink-instalment) .month-name")) == ["Mar", "Apr", "May"]
}

// Each block is its ink, and the pounds that it runs from and to. July's bill is the ruler.
fn expect_column(tab: BrowserTab, month: Int, blocks: [(Str, F64, F64)], july_bill: F64 = 40.8) {
  july = tab.bounding_box(css("#bills > :first-child .block"))
  (zero, pound) = (july.y + july.height, july.height / july_bill)
  column = "#bills > :nth-child({month + 1})"
  plot = tab.bounding_box(css("{column} .plot"))
  expect tab.count(css("{column} .block")) == blocks.size
  for (ink, from, to) in blocks {
    box = tab.bounding_box(css("{column} .ink-{ink}"))
    expect ((zero - box.y) / pound - to).abs() < 1.0
    expect (box.height / pound - (to - from)).abs() < 1.0
    expect box.y > plot.y - 1.0
  }
}

test "the part of a catch-up that's paid now, the charges and an instalment are drawn to scale" {
  tab = open_tab("/")
  tab.click("Time to pay")
  expect_column(tab, 7, [
    ("read", 0.0, 150.6), ("catch_up", 150.6, 188.24), ("charges", 0.0, 355.14),
  ])
  expect_column(tab, 8, [("read", 0.0, 126.0), ("instalment", 126.0, 163.64)])
}

test "money that's set against the plan isn't drawn as given back" {
  tab = open_tab(link_to(helpers.plan_cut_short()))
  expect_column(tab, 10, [("read", 0.0, 75.6), ("instalment", 75.6, 109.69)])
}

test "a refund that covers an instalment is drawn as giving it back" {
  tab = open_tab(link_to(helpers.plan_cleared()))
  expect_column(tab, 9, [("given_back", 0.0, 51.13), ("refund", -23.14, 0.0)])
}

test "a standing charge is part of the month's own bar, and not of its catch-up" {
  tab = open_tab(link_to(with_daily_rate(Story.tripled.household(), 50)))
  expect tab.texts(css("#bills .figure")).join(" ")
    == "£56 £56 £61 £73 £87 £121 £127 £369 £142 £102 £79 £69"
  expect_column(tab, 6, [("estimated", 0.0, 126.5)], july_bill: 56.3)
  expect_column(tab, 7, [("read", 0.0, 164.6), ("catch_up", 164.6, 369.14)], july_bill: 56.3)
}

// January's own 69 units cost £20.70.
test "a refund is drawn as covering the standing charge too" {
  tab = open_tab(link_to(with_daily_rate(helpers.back_in_january(), 50)))
  expect_column(tab, 6, [("given_back", 0.0, 36.2), ("refund", -107.86, 0.0)], july_bill: 56.3)
}
