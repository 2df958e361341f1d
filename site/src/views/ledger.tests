import test_tabs { css, open_tab }
import ../helpers { first_household, link_to, with_daily_rate }
import ../stories { Story }

with test_tabs

test "unbilled units build up through the gap, and the reading clears them" {
  tab = open_tab("/")
  expect tab.texts(css("#ledger td:nth-child(5)")).join(" ")
    == "0 0 +20 +110 +270 +490 +730 0 0 0 0 0"
  expect tab.texts(css("#ledger td"))[42..48] == ["Feb", "44250", "530", "1,260", "0", "£355.14"]
  expect tab.has_text(
    css("#ledger .intro"),
    "used 4,150 kWh, and was billed £1,157.94 for 4,150 kWh.",
  )
}

test "a year that ends on estimates is billed for fewer units than it used" {
  tab = open_tab("/")
  tab.click("Still to come")
  expect tab.has_text(
    css("#ledger .intro"),
    "used 4,150 kWh, and was billed £844.80 for 3,030 kWh.",
  )
}

test "units that were billed and not used count below zero, until the reading" {
  tab = open_tab("/")
  tab.click("A winter away")
  expect tab.texts(css("#ledger td:nth-child(5)")).join(" ")
    == "0 0 0 0 −230 −520 −830 −1,090 0 0 0 0"
}

test "a thousand units used have a comma, as the table's other amounts do" {
  tab = open_tab("/")
  tab.press_in("Use in July this year", "end")
  expect tab.texts(css("#ledger td"))[..6] == ["Jul", "42200", "1,000", "1,000", "0", "£240.00"]
}

test "the table has amounts to pay and what's still owed, and still bills every unit" {
  tab = open_tab("/")
  tab.click("Time to pay")
  expect tab.texts(css("#ledger td"))[49..56]
    == ["Feb", "44250", "530", "1,260", "0", "£188.24", "£112.90"]
  expect tab.texts(css("#ledger td:nth-child(7)"))[6..]
    == ["£0.00", "£112.90", "£75.26", "£37.63", "£0.00", "£0.00"]
}

test "the year's charges are asked for, written off or still owed" {
  (home, account) = each(
    (first_household(), "£1,157.94 is asked for, nothing is written off, and nothing"),
    (
      first_household(instalments: 4),
      "£1,157.94 is asked for, nothing is written off, and nothing",
    ),
    (
      first_household(months_back: 3, instalments: 4),
      "£1,103.94 is asked for, £54.00 is written off, and nothing",
    ),
    (
      first_household(instalments: 12),
      "£1,038.65 is asked for, nothing is written off, and £119.29",
    ),
  )

  expect open_tab(link_to(home)).texts(css("#ledger .intro")) == [
    "Over the year the household used 4,150 kWh, and was billed £1,157.94 for 4,150 kWh. Of those charges, {account} is still owed.",
  ]
}

test "Still owed is only a column while something is put off, even if the rows are sorted by it" {
  tab = open_tab(link_to(first_household(months_back: 3, instalments: 4)))
  expect tab.count(css("#ledger th")) == 7
  tab.click("Still owed")
  tab.type("Pay a catch-up over", "1 bill")
  expect tab.count(css("#ledger th")) == 6
  expect tab.texts(css("#ledger td:first-child")).join(" ")
    == "Jul Aug Sep Oct Nov Dec Jan Feb Mar Apr May Jun"
  tab.visit(link_to(helpers.winter_away_on_terms()))
  expect tab.count(css("#ledger th")) == 6
}

test "Still owed can be seen without scrolling sideways, on a phone or beside the small print" {
  tab = open_tab(link_to(first_household(months_back: 3, instalments: 12)))
  tab.resize(each(360, 1100), 740)
  (sheet, cell) = (tab.bounding_box(css("#ledger")), tab.bounding_box(css("#ledger th:last-child")))
  expect cell.x + cell.width < sheet.x + sheet.width - 8.0
}

test "the table includes the standing charge, and says how much of the year's charges it is" {
  tab = open_tab(link_to(with_daily_rate(Story.tripled.household(), 50)))
  expect tab.texts(css("#ledger td"))[6..12] == ["Aug", "41540", "170", "170", "0", "£56.30"]
  expect tab.texts(css("#ledger .intro")) == [
    "Over the year the household used 4,150 kWh, and was billed £1,340.44 for 4,150 kWh, of which £182.50 is standing charge. Of those charges, £1,340.44 is asked for, nothing is written off, and nothing is still owed.",
  ]
}

test "all 365 days are charged for, though the meter isn't read after August" {
  expect open_tab(link_to(with_daily_rate(Story.unread.household(), 50))).has_text(
    css("#ledger .intro"),
    "was billed £1,027.30 for 3,030 kWh, of which £182.50 is standing charge.",
  )
}
