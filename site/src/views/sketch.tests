import test_tabs { BrowserTab, css, open_tab }
import ../helpers { open_phone }

with test_tabs

const pad = "#sketch"
const first_use = "170 170 210 330 460 570 610 530 420 290 210 180"

fn figures(tab: BrowserTab) -> Text { tab.texts(css("#sketch .figure")).join(" ") }

fn place(tab: BrowserTab, month: Int, units: Int) -> (F64, F64) {
  box = tab.bounding_box(css(pad))
  (box.width * (F64(month) + 0.5) / 12.0, box.height * (1.0 - F64(units) / 1000.0))
}

fn point(tab: BrowserTab, month: Int, units: Int) {
  (x, y) = place(tab, month, units)
  tab.point_at(css(pad), x, y)
}

test "a stroke redraws the months that it crosses, and is one step to undo" {
  tab = open_tab("/")
  point(tab, 8, 800)
  tab.pointer_down()
  point(tab, 9, 700)
  point(tab, 11, 500)
  tab.pointer_up()
  point(tab, 0, 900)
  drawn = "170 170 210 330 460 570 610 530 800 700 600 500"
  expect figures(tab) == drawn and tab.is_visible("March's bill, £240.00")

  tab.click("Undo")
  expect figures(tab) == first_use and tab.is_disabled("Undo")
  tab.press("ctrl+shift+z")
  expect figures(tab) == drawn
}

test "Escape or Undo takes back a stroke, and the rest of it draws nothing" {
  tab = open_tab("/")
  point(tab, 1, 800)
  tab.pointer_down()
  expect figures(tab) != first_use
  tab.press(each("escape", "ctrl+z"))
  point(tab, 4, 800)
  tab.pointer_up()
  expect figures(tab) == first_use and tab.is_disabled("Undo")
}

test "a second finger draws nothing, and like an interruption, takes the stroke back" {
  tab = open_tab("/")
  (x, y) = place(tab, 0, 500)
  tab.finger_down(css(pad), x, y)
  tab.finger_move(css(pad), x + 20.0, y)
  expect figures(tab) == "500 170 210 330 460 570 610 530 420 290 210 180"
  if each(false, true) {
    tab.finger_down(css(pad), x + 300.0, y, finger: 2)
  } else {
    tab.cancel_touch()
  }

  expect figures(tab) == first_use and tab.is_disabled("Undo")
}

fn top_of_pad(tab: BrowserTab) -> F64 { tab.bounding_box(css(pad)).y }

test "on a phone, a swipe up from February's bar scrolls the page, and changes nothing" {
  tab = open_phone()
  (x, y) = place(tab, 7, 400)
  tab.finger_down(css(pad), x, y)
  top = top_of_pad(tab)
  tab.finger_move(css(pad), x, y - 200.0)
  tab.finger_up()
  expect tab.is_visible("February's bill, £355.14") and tab.is_disabled("Undo")
  expect top_of_pad(tab) < top - 100.0
}

test "a tap high in February's column raises February alone" {
  tab = open_phone()
  (x, y) = place(tab, 7, 900)
  tab.finger_down(css(pad), x, y)
  tab.finger_up()
  expect figures(tab) == "170 170 210 330 460 570 610 900 420 290 210 180"
  tab.click("Undo")
  expect figures(tab) == first_use and tab.is_disabled("Undo")
}

test "a tap on last year's sketch sets last year alone" {
  tab = open_phone()
  tab.click("Last year")
  (x, y) = place(tab, 3, 500)
  tab.finger_down(css(pad), x, y)
  tab.finger_up()
  expect figures(tab) == "170 170 190 500 300 350 370 330 290 240 200 180"
  expect tab.is_visible("October's bill, £120.00") and tab.is_visible("February's bill, £280.50")
  tab.click("This year")
  expect figures(tab) == first_use
  tab.click("Undo")
  expect tab.is_visible("October's bill, £57.60") and tab.is_visible("February's bill, £355.14")
  expect tab.is_disabled("Undo")
}

test "a tap can wobble a little, but a short swipe is no tap" {
  (slip, february) = each((5.0, "900"), (12.0, "530"))
  tab = open_phone()
  (x, y) = place(tab, 7, 900)
  tab.finger_down(css(pad), x, y)
  tab.finger_move(css(pad), x, y + slip)
  tab.finger_up()
  expect figures(tab) == "170 170 210 330 460 570 610 {february} 420 290 210 180"
}

test "the hint says how a finger draws" {
  expect open_phone().texts(css("#sketch .hint"))
    == ["kWh a month. Drag sideways or tap to redraw."]
}

test "a finger that sets off sideways from September can climb to December, without scrolling" {
  tab = open_phone()
  (x, y) = place(tab, 2, 300)
  tab.finger_down(css(pad), x, y)
  top = top_of_pad(tab)
  for (month, units) in [(3, 300), (4, 600), (5, 900)] {
    (next_x, next_y) = place(tab, month, units)
    tab.finger_move(css(pad), next_x, next_y)
  }

  tab.finger_up()
  drawn = tab.texts(css("#sketch .figure"))
  expect drawn[..3].join(" ") == "170 170 300"
    and drawn[5..].join(" ") == "900 610 530 420 290 210 180"
  expect drawn[3] != "330" and drawn[4] != "460"
  expect top_of_pad(tab) == top
  tab.click("Undo")
  expect figures(tab) == first_use and tab.is_disabled("Undo")
}

test "a finger that sets off mostly sideways draws, whichever way it turns afterwards" {
  set_time_limit(120s)
  (across, month) = each((-35.0, 3), (35.0, 5))
  lean = each(-25.0, 0.0, 25.0)
  (turn, units) = each((-200.0, "1000"), (64.0, "100"))
  tab = open_phone()
  (x, y) = place(tab, 4, 500)
  tab.finger_down(css(pad), x, y)
  top = top_of_pad(tab)
  tab.finger_move(css(pad), x + across, y + lean)
  tab.finger_move(css(pad), x + across, y + turn)
  tab.finger_up()
  expect tab.texts(css("#sketch .figure"))[month] == units and top_of_pad(tab) == top
  tab.click("Undo")
  expect figures(tab) == first_use and tab.is_disabled("Undo")
}

test "the year doesn't change even for a moment under a finger that scrolls" {
  tab = open_phone()
  (x, y) = place(tab, 7, 400)
  always(
    () => figures(tab) == first_use,
    () => {
      tab.finger_down(css(pad), x, y)
      for distance in [5.0, 12.0, 100.0] {
        tab.finger_move(css(pad), x + distance / 2.0, y - distance)
      }

      tab.finger_up()
    },
  )
}

test "use in the gap changes the catch-up bill, and no estimate" {
  tab = open_tab("/")
  tab.press_in("Use in December this year", "end")
  expect tab.texts(css("#bills .figure"))[2..8].join(" ") == "£46 £58 £72 £105 £111 £474"
}

test "last year's sketch sets the estimates" {
  tab = open_tab("/")
  tab.click("Last year")
  tab.press_in("Use in October last year", "up")
  expect figures(tab) == "170 170 190 250 300 350 370 330 290 240 200 180"
  expect tab.is_visible("October's bill, £60.00")
  tab.click("This year")
  expect figures(tab) == first_use
}

test "January's bar has the 240 missed units on top of its estimate of 370" {
  tab = open_tab("/")
  unit = tab.bounding_box(css(pad)).height / 1000.0
  estimate = tab.bounding_box(css("#sketch > :nth-of-type(7) .ink-estimated"))
  missed = tab.bounding_box(css("#sketch > :nth-of-type(7) .ink-catch_up"))
  expect (estimate.height - 370.0 * unit).abs() < 0.5
  expect (missed.height - 240.0 * unit).abs() < 0.5

  last_year = tab.bounding_box(css("#sketch > :nth-of-type(7) .last-year"))
  expect (last_year.y - estimate.y).abs() < 0.5
}

// A page test can't read the pixels, so the paper behind the figure has only been checked by eye.
test "where last year's line passes behind a figure, it still shows on both sides" {
  tab = open_tab("/")
  tab.resize(each(360, 1280), 800)
  for _ in 0..6 { tab.press_in("Use in July this year", "down") }
  figure = tab.bounding_box(css("#sketch > :nth-of-type(1) .figure"))
  line = tab.bounding_box(css("#sketch > :nth-of-type(1) .last-year"))
  expect figure.y < line.y < figure.y + figure.height
  expect line.x + 3.0 < figure.x and figure.x + figure.width < line.x + line.width - 3.0
}
