// What fingers do, anywhere on the page.
import test_tabs { BrowserTab, css, open_blank_tab, open_tab }
import ./views/sketch { figures, first_use, pad, place }

with test_tabs

fn open_phone() -> BrowserTab {
  tab = open_blank_tab()
  tab.add_touch_screen()
  tab.visit("/")
  tab.resize(390, 800)
  tab
}

fn top_of_pad(tab: BrowserTab) -> F64 { tab.bounding_box(css(pad)).y }

fn expect_no_change(tab: BrowserTab) {
  expect figures(tab) == first_use
  expect tab.is_visible("February's bill, £355.14")
  expect tab.is_disabled("Undo") and tab.address() == "/"
}

test "the hint says how a finger draws" {
  expect open_phone().texts(css("#sketch .hint"))
    == ["kWh a month. Drag sideways or tap to redraw."]
}

test "a tap high in February's column raises February alone" {
  tab = open_phone()
  (x, y) = place(tab, 7, 900)
  tab.finger_down(css(pad), x, y)
  tab.finger_up()
  expect figures(tab) == "170 170 210 330 460 570 610 900 420 290 210 180"
  tab.click("Undo")
  expect figures(tab) == first_use and tab.is_disabled("Undo")
}

test "a tap on last year's sketch sets last year alone" {
  tab = open_phone()
  tab.click("Last year")
  (x, y) = place(tab, 3, 500)
  tab.finger_down(css(pad), x, y)
  tab.finger_up()
  expect figures(tab) == "170 170 190 500 300 350 370 330 290 240 200 180"
  expect tab.is_visible("October's bill, £120.00") and tab.is_visible("February's bill, £280.50")
  tab.click("This year")
  expect figures(tab) == first_use
  tab.click("Undo")
  expect tab.is_visible("October's bill, £57.60") and tab.is_visible("February's bill, £355.14")
  expect tab.is_disabled("Undo")
}

test "a tap can wobble a little, but a short swipe is no tap" {
  (slip, february) = each((5.0, "900"), (12.0, "530"))
  tab = open_phone()
  (x, y) = place(tab, 7, 900)
  tab.finger_down(css(pad), x, y)
  tab.finger_move(css(pad), x, y + slip)
  tab.finger_up()
  expect figures(tab) == "170 170 210 330 460 570 610 {february} 420 290 210 180"
}

test "a finger that sets off sideways from September can climb to December, without scrolling" {
  tab = open_phone()
  (x, y) = place(tab, 2, 300)
  tab.finger_down(css(pad), x, y)
  top = top_of_pad(tab)
  for (month, units) in [(3, 300), (4, 600), (5, 900)] {
    (next_x, next_y) = place(tab, month, units)
    tab.finger_move(css(pad), next_x, next_y)
  }

  tab.finger_up()
  drawn = tab.texts(css("#sketch .figure"))
  expect drawn[..3].join(" ") == "170 170 300"
    and drawn[5..].join(" ") == "900 610 530 420 290 210 180"
  expect drawn[3] != "330" and drawn[4] != "460"
  expect top_of_pad(tab) == top
  tab.click("Undo")
  expect figures(tab) == first_use and tab.is_disabled("Undo")
}

test "a finger that sets off mostly sideways draws, whichever way it turns afterwards" {
  set_time_limit(120s)
  (across, month) = each((-35.0, 3), (35.0, 5))
  lean = each(-25.0, 0.0, 25.0)
  (turn, units) = each((-200.0, "1000"), (64.0, "100"))
  tab = open_phone()
  (x, y) = place(tab, 4, 500)
  tab.finger_down(css(pad), x, y)
  top = top_of_pad(tab)
  tab.finger_move(css(pad), x + across, y + lean)
  tab.finger_move(css(pad), x + across, y + turn)
  tab.finger_up()
  expect tab.texts(css("#sketch .figure"))[month] == units and top_of_pad(tab) == top
  tab.click("Undo")
  expect figures(tab) == first_use and tab.is_disabled("Undo")
}

test "a touch on anything that's dragged is one step if it ends, and none if it's interrupted" {
  set_time_limit(120s)
  target =
    each(css("#sketch"), "Day of the price change", "Day of the price change, within the gap")
  is_interrupted = each(false, true)
  tab = open_tab("/")
  before = tab.texts(css("#ledger td"))
  tab.finger_down(target, 60.0, 14.0)
  tab.finger_move(target, 200.0, 14.0)
  expect tab.texts(css("#ledger td")) != before

  if is_interrupted {
    tab.cancel_touch()
  } else {
    tab.finger_up()
    expect tab.address() != "/"
    tab.click("Undo")
  }

  expect tab.texts(css("#ledger td")) == before
  expect tab.is_disabled("Undo") and tab.address() == "/"
}

test "on a phone, a swipe up from February's bar scrolls the page, and changes nothing" {
  tab = open_phone()
  (x, y) = place(tab, 7, 400)
  tab.finger_down(css(pad), x, y)
  top = top_of_pad(tab)
  tab.finger_move(css(pad), x, y - 200.0)
  tab.finger_up()
  expect tab.is_visible("February's bill, £355.14") and tab.is_disabled("Undo")
  expect top_of_pad(tab) < top - 100.0
}

test "scrolling a phone from the price strip leaves the date as it was" {
  (tab, slider) = (open_phone(), "Day of the price change")
  tab.finger_down(slider, 60.0, 14.0)
  tab.finger_move(slider, 60.0, -150.0)
  tab.finger_up()
  expect tab.is_visible("30p from 1 December") and tab.is_disabled("Undo")
}

// Every row of the page that a finger can change the year on, or open a bill from.
const touched_rows: [Str; 5] = [
  "#sketch", "#visits", ".step .strip", "#bills", "#comparison .strip",
]

test "wherever a finger sets off mostly up or down, the page scrolls and the year stays" {
  set_time_limit(3m)
  row = css(touched_rows[each(0..touched_rows.size)])
  tab = open_phone()
  for x in [20.0, 150.0, 300.0] {
    for (across, down) in [(0.0, -60.0), (45.0, -60.0), (-45.0, 60.0), (0.0, 60.0)] {
      // This brings the row to the middle of the screen, so the finger has room either way.
      tab.hover(row)
      tab.scroll_by(row, 0.0, tab.bounding_box(row).y - 400.0)
      tab.finger_down(row, x, 14.0)
      top = tab.bounding_box(row).y
      tab.finger_move(row, x + across, 14.0 + down)
      tab.finger_up()
      expect (tab.bounding_box(row).y - top) * down > 0.0
      expect_no_change(tab)
    }
  }
}

test "the year doesn't change even for a moment under a finger that scrolls" {
  tab = open_phone()
  (x, y) = place(tab, 7, 400)
  always(
    () => figures(tab) == first_use,
    () => {
      tab.finger_down(css(pad), x, y)
      for distance in [5.0, 12.0, 100.0] {
        tab.finger_move(css(pad), x + distance / 2.0, y - distance)
      }

      tab.finger_up()
    },
  )
}

test "a second finger draws nothing, and like an interruption, takes the stroke back" {
  tab = open_tab("/")
  (x, y) = place(tab, 0, 500)
  tab.finger_down(css(pad), x, y)
  tab.finger_move(css(pad), x + 20.0, y)
  expect figures(tab) == "500 170 210 330 460 570 610 530 420 290 210 180"
  if each(false, true) {
    tab.finger_down(css(pad), x + 300.0, y, finger: 2)
  } else {
    tab.cancel_touch()
  }

  expect figures(tab) == first_use and tab.is_disabled("Undo")
}

test "two fingers on the sketch change nothing, whichever way they pinch" {
  set_time_limit(120s)
  (across, down) = each((60.0, 0.0), (0.0, 60.0), (40.0, 40.0), (-20.0, 0.0), (0.0, 0.0))
  tab = open_phone()
  tab.finger_down(css(pad), 130.0, 70.0)
  tab.finger_down(css(pad), 200.0, 90.0, finger: 2)
  tab.finger_move(css(pad), 130.0 - across, 70.0 - down)
  tab.finger_move(css(pad), 200.0 + across, 90.0 + down, finger: 2)
  for finger in each([1, 2], [2, 1]) { tab.finger_up(finger: finger) }
  expect_no_change(tab)
}

test "a pinch changes nothing, even if its first finger had begun to draw, or its second is elsewhere" {
  set_time_limit(120s)
  (slide, second) = (each(0.0, 30.0), each(css(pad), css("#headline")))
  tab = open_phone()
  tab.finger_down(css(pad), 160.0, 70.0)
  tab.finger_move(css(pad), 160.0 - slide, 70.0)
  tab.finger_down(second, 200.0, 90.0, finger: 2)
  tab.finger_move(css(pad), 40.0, 80.0)
  tab.finger_up()
  tab.finger_up(finger: 2)
  expect_no_change(tab)
}
