import test_tabs { BrowserTab, css, open_tab }

with test_tabs

pub const pad = "#sketch"
pub const first_use = "170 170 210 330 460 570 610 530 420 290 210 180"

pub fn figures(tab: BrowserTab) -> Text { tab.texts(css("#sketch .figure")).join(" ") }

pub fn place(tab: BrowserTab, month: Int, units: Int) -> (F64, F64) {
  box = tab.bounding_box(css(pad))
  (box.width * (F64(month) + 0.5) / 12.0, box.height * (1.0 - F64(units) / 1000.0))
}

fn point(tab: BrowserTab, month: Int, units: Int) {
  (x, y) = place(tab, month, units)
  tab.point_at(css(pad), x, y)
}

test "a stroke redraws the months that it crosses, and is one step to undo" {
  tab = open_tab("/")
  point(tab, 8, 800)
  tab.pointer_down()
  point(tab, 9, 700)
  point(tab, 11, 500)
  tab.pointer_up()
  point(tab, 0, 900)
  drawn = "170 170 210 330 460 570 610 530 800 700 600 500"
  expect figures(tab) == drawn and tab.is_visible("March's bill, £240.00")

  tab.click("Undo")
  expect figures(tab) == first_use and tab.is_disabled("Undo")
  tab.press("ctrl+shift+z")
  expect figures(tab) == drawn
}

test "Escape or Undo takes back a stroke, and the rest of it draws nothing" {
  tab = open_tab("/")
  point(tab, 1, 800)
  tab.pointer_down()
  expect figures(tab) != first_use
  tab.press(each("escape", "ctrl+z"))
  point(tab, 4, 800)
  tab.pointer_up()
  expect figures(tab) == first_use and tab.is_disabled("Undo")
}

test "use in the gap changes the catch-up bill, and no estimate" {
  tab = open_tab("/")
  tab.press_in("Use in December this year", "end")
  expect tab.texts(css("#bills .figure"))[2..8].join(" ") == "£46 £58 £72 £105 £111 £474"
}

test "last year's sketch sets the estimates" {
  tab = open_tab("/")
  tab.click("Last year")
  tab.press_in("Use in October last year", "up")
  expect figures(tab) == "170 170 190 250 300 350 370 330 290 240 200 180"
  expect tab.is_visible("October's bill, £60.00")
  tab.click("This year")
  expect figures(tab) == first_use
}

test "January's bar has the 240 missed units on top of its estimate of 370" {
  tab = open_tab("/")
  unit = tab.bounding_box(css(pad)).height / 1000.0
  estimate = tab.bounding_box(css("#sketch > :nth-of-type(7) .ink-estimated"))
  missed = tab.bounding_box(css("#sketch > :nth-of-type(7) .ink-catch_up"))
  expect (estimate.height - 370.0 * unit).abs() < 0.5
  expect (missed.height - 240.0 * unit).abs() < 0.5

  last_year = tab.bounding_box(css("#sketch > :nth-of-type(7) .last-year"))
  expect (last_year.y - estimate.y).abs() < 0.5
}

// A page test can't read the pixels, so the paper behind the figure has only been checked by eye.
test "where last year's line passes behind a figure, it still shows on both sides" {
  tab = open_tab("/")
  tab.resize(each(360, 1280), 800)
  for _ in 0..6 { tab.press_in("Use in July this year", "down") }
  figure = tab.bounding_box(css("#sketch > :nth-of-type(1) .figure"))
  line = tab.bounding_box(css("#sketch > :nth-of-type(1) .last-year"))
  expect figure.y < line.y < figure.y + figure.height
  expect line.x + 3.0 < figure.x and figure.x + figure.width < line.x + line.width - 3.0
}
