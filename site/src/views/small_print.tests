import test_tabs { css, open_tab }

with test_tabs

test "the small print explains the limit and the plan, and says that real terms vary" {
  words = open_tab("/").texts(css("h3 + p")).join(" ")
  expect words.contains("February may charge late for November to January only.")
  expect words.contains("paid in equal instalments")
  expect words.contains("real suppliers' terms vary")
}

test "the small print explains the standing charge, and doesn't say that there's none" {
  words = open_tab("/").texts(css("h3 + p")).join(" ")
  expect words.contains("every bill has it for the days of its own month")
  expect words.contains("There's no tax here") and not words.contains("no standing charge")
}

test "the small print gives the rule for months that were empty last year" {
  words = open_tab("/").texts(css("h3 + p")).join(" ")
  expect words.contains("that whole stretch is left out of the scale, for both years.")
  expect words.contains("If no stretch is left, the scale is 100%.")
}
