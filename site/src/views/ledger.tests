import test_tabs { css, open_tab }

with test_tabs

test "unbilled units build up through the gap, and the reading clears them" {
  tab = open_tab("/")
  expect tab.texts(css("#ledger td:nth-child(5)")).join(" ")
    == "0 0 +20 +110 +270 +490 +730 0 0 0 0 0"
  expect tab.texts(css("#ledger td"))[42..48] == ["Feb", "44250", "530", "1,260", "0", "£355.14"]
  expect tab.has_text(
    css("#ledger .intro"),
    "used 4,150 kWh, and was billed £1,157.94 for 4,150 kWh.",
  )
}

test "a year that ends on estimates is billed for fewer units than it used" {
  tab = open_tab("/")
  tab.click("Still to come")
  expect tab.has_text(
    css("#ledger .intro"),
    "used 4,150 kWh, and was billed £844.80 for 3,030 kWh.",
  )
}

test "units that were billed and not used count below zero, until the reading" {
  tab = open_tab("/")
  tab.click("A winter away")
  expect tab.texts(css("#ledger td:nth-child(5)")).join(" ")
    == "0 0 0 0 −230 −520 −830 −1,090 0 0 0 0"
}

test "a thousand units used have a comma, as the table's other amounts do" {
  tab = open_tab("/")
  tab.press_in("Use in July this year", "end")
  expect tab.texts(css("#ledger td"))[..6] == ["Jul", "42200", "1,000", "1,000", "0", "£240.00"]
}
