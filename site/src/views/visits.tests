import test_tabs { css, open_tab }

with test_tabs

test "missing February's visit moves the catch-up to March, and bringing it back restores it" {
  tab = open_tab("/")
  tab.click("Meter visit at the end of February")
  expect tab.texts(css("#visits .reading")).join(" ")
    == "41370 41540 missed missed missed missed missed missed 44670 44960 45170 45350"
  expect tab.is_visible("February's bill, £99.00")
  expect tab.texts(css("#bills [aria-pressed=true] .month-name")) == ["Mar"]
  tab.click("Meter visit at the end of February")
  expect tab.is_visible("February's bill, £355.14")
}

test "with every visit made there's no catch-up" {
  tab = open_tab("/")
  for month in 2..=6 {
    tab.click("Meter visit at the end of {calendar.name(month)}")
  }

  expect tab.is_visible("There's no catch-up this year.")
  expect tab.is_visible("February's bill, £159.00")
}

test "where the meter starts changes its readings, and no bill" {
  tab = open_tab("/")
  bills = tab.texts(css("#bills .figure"))
  tab.type("Meter starts at", "99000")
  tab.press("enter")
  expect tab.texts(css("#visits .reading"))[7] == "02050"
  expect tab.texts(css("#bills .figure")) == bills
}

test "a reading that the dials can't show is turned down" {
  tab = open_tab("/")
  tab.type("Meter starts at", each("100000", "-1", "lots", ""))
  tab.press("enter")
  expect tab.texts(css("#visits .reading"))[0] == "41370" and tab.is_disabled("Undo")
}

test "once the meter's start is entered, Ctrl+Z in its field takes back the readings too" {
  tab = open_tab("/")
  tab.type("Meter starts at", each("99000", "99,000", "９９０００"))
  tab.press("enter")
  expect tab.texts(css("#visits .reading"))[0] == "99170"
  tab.press("ctrl+z")
  expect tab.value("Meter starts at") == "41200"
    and tab.texts(css("#visits .reading"))[0] == "41370"
}
