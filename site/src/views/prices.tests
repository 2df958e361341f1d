import test_tabs { BrowserTab, css, open_tab, role }
import ../stories { Story }

with test_tabs

const slider = "Day of the price change"

// The gap has 181 days, and 91 come before 1 December. So by days, 468 of the 930 missed units have
// the old price, where by season 381 do. That's 87 units at 6p less.
test "with the price change in the gap, the way of spreading changes the bill" {
  tab = open_tab("/")
  tab.click("By days")
  expect tab.is_visible("February's bill, £349.92")
}

// February's bill is for 1,260 units.
test "with the price change outside the gap, both ways give the same bill" {
  tab = open_tab("/")
  tab.click(each("By days", "By season"))
  tab.type(slider, "243")
  expect tab.is_visible("24p until 28 February") and tab.is_visible("February's bill, £302.40")
  tab.type(slider, "62")
  expect tab.is_visible("30p from 1 September") and tab.is_visible("February's bill, £378.00")
}

// The first label is the year's, and the second is the gap's, which runs from day 62 to day 243.
test "a slider's label names the price of the days that it sits over" {
  (day, labels) = each(
    ("0", ["30p from 1 July", "30p from 1 July"]),
    ("152", ["30p from 30 November", "30p from 30 November"]),
    ("153", ["30p from 1 December", "24p until 30 November"]),
    ("183", ["24p until 30 December", "24p until 30 December"]),
    ("365", ["24p until 30 June", "24p until 30 June"]),
  )

  tab = open_tab("/")
  tab.resize(360, 740)
  tab.type(slider, day)
  expect tab.texts(css(".date")) == labels.map(label => "{label}")
  (thumbs, strips) = (tab.bounding_boxes(css(".handle")), tab.bounding_boxes(css(".strip")))
  for i, label in tab.bounding_boxes(css(".date")) {
    expect (label.x < thumbs[i].x) == labels[i].starts_with("24p")
    expect strips[i].x <= label.x and label.x + label.width <= strips[i].x + strips[i].width
  }
}

test "a drag lands on the day under the pointer, and is one step to undo" {
  tab = open_tab("/")
  day_width = (tab.bounding_box(slider).width - 28.0) / 365.0
  tab.point_at(slider, 14.0 + 153.0 * day_width, 14.0)
  tab.pointer_down()
  tab.point_at(slider, 14.0 + 170.0 * day_width, 14.0)
  tab.point_at(slider, 14.0 + 194.0 * day_width, 14.0)
  tab.pointer_up()
  expect tab.is_visible("24p until 10 January")
  tab.click("Undo")
  expect tab.is_visible("30p from 1 December") and tab.is_disabled("Undo")
}

test "the prices can be changed, but only to whole pence from 1 to 99" {
  tab = open_tab("/")
  tab.type("New price", "24")
  tab.press("enter")
  expect tab.is_visible("February's bill, £302.40")
  tab.type("Old price", each("0", "100", "24.5", ""))
  tab.press("enter")
  expect tab.is_visible("February's bill, £302.40")
  tab.type("Old price", "10")
  tab.press("enter")
  expect tab.is_visible("July's bill, £17.00")
}

test "once a price is entered, Ctrl+Z and Ctrl+Shift+Z in its field undo and redo the year" {
  (field, before, bill) = each(("New price", "30", "£530.94"), ("Old price", "24", "£454.20"))
  tab = open_tab("/")
  tab.type(field, "50")
  tab.press("enter")
  tab.press("ctrl+z")
  expect tab.value(field) == before and tab.is_visible("February's bill, £355.14")
  tab.press("ctrl+shift+z")
  expect tab.value(field) == "50" and tab.is_visible("February's bill, {bill}")
}

test "after a refused price, the Undo button takes back the last one that was entered" {
  tab = open_tab("/")
  tab.type("New price", "50")
  tab.press("enter")
  tab.type("Old price", "500")
  tab.press("enter")
  tab.click("Undo")
  expect tab.value("Old price") == "24" and tab.value("New price") == "30"
  expect tab.is_visible("February's bill, £355.14")
}

test "the handle and the gap's bracket line up with the months of the bills" {
  tab = open_tab("/")
  september = tab.bounding_box("September's bill, £45.60")
  december = tab.bounding_box("December's bill, £105.00")
  march = tab.bounding_box("March's bill, £126.00")
  handle = tab.bounding_box(css(".step .handle"))
  bracket = tab.bounding_box(css(".gaps > span"))
  expect (handle.x + handle.width / 2.0 - december.x).abs() < 1.0
  expect (bracket.x - september.x).abs() < 1.0 and (bracket.x + bracket.width - march.x).abs() < 1.0
}

const rate = role(:field, "Standing charge")

fn standing_lines(tab: BrowserTab) -> List<Text> {
  tab.texts(css(".charge dt")).filter(line => line.starts_with("Standing charge"))
}

test "none of the six households has a standing charge" {
  tab = open_tab("/")
  tab.type(rate, "50")
  tab.press("enter")
  for story in Story.all {
    tab.click(story.title)
    expect tab.value(rate) == "0" and standing_lines(tab).is_empty()
  }
}

test "a standing charge that isn't whole pence from 0 to 99 is refused, as a bad price is" {
  tab = open_tab("/")
  typed = each("100", "-1", "12.5", "")
  tab.type(rate, typed)
  tab.press("enter")
  tab.press("tab")
  expect tab.is_visible("February's bill, £355.14") and standing_lines(tab).is_empty()
  expect tab.is_disabled("Undo") and tab.address() == "/" and tab.value(rate) == "0"
  expect tab.is_visible("Standing charge: This isn't valid.") == (typed != "")
}

test "the standing charge can go up to 99, and back to 0" {
  tab = open_tab("/")
  tab.type(rate, "99")
  tab.press("enter")
  expect tab.is_visible("February's bill, £382.86")
  tab.type(rate, "0")
  tab.press("enter")
  expect tab.is_visible("February's bill, £355.14") and standing_lines(tab).is_empty()
}

test "a copied link has the standing charge that was typed, and one undo takes it off" {
  tab = open_tab("/")
  tab.type(rate, "50")
  tab.click("Copy link")
  copied = tab.copied() else panic("nothing was copied")
  friend = open_tab("/#{copied.cut('#').1 else ""}", browser: "friend")
  expect friend.value(rate) == "50" and standing_lines(friend) == ["Standing charge 28 days at 50p"]
  tab.click("Undo")
  expect tab.value(rate) == "0" and standing_lines(tab).is_empty() and tab.is_disabled("Undo")
}

test "on a phone's screen, the standing charge can be reached, set and undone from the keyboard" {
  tab = open_tab("/")
  tab.resize(360, 740)
  tab.press_in("New price", "tab")
  expect tab.is_focused(rate)
  tab.type(rate, "50")
  tab.press(each("tab", "enter"))
  expect standing_lines(tab) == ["Standing charge 28 days at 50p"]
  expect not tab.overflows_horizontally(css("html"))
  tab.press("ctrl+z")
  expect tab.value(rate) == "0" and standing_lines(tab).is_empty() and tab.is_disabled("Undo")
  tab.press("ctrl+shift+z")
  expect tab.value(rate) == "50" and standing_lines(tab) == ["Standing charge 28 days at 50p"]
}

test "undoing a standing charge that's still being typed takes back nothing else" {
  tab = open_tab("/")
  tab.resize(360, 740)
  tab.click("By days")
  tab.type(rate, each("50", "100"))
  tab.press("ctrl+z")
  expect tab.value(rate) == "0" and tab.is_visible("February's bill, £349.92")
}
