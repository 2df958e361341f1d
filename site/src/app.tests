import test_tabs { BrowserTab, css, open_tab }
import ./amounts
import ./bills { Bill }
import ./calendar { Month }
import ./helpers { first_household, link_to }
import ./household { Household }
import ./tariff { Pence }
import ./views/chart

with test_tabs

// In the first story, September to February used 2,710 kWh against estimates of 1,780. By season,
// 381 of the 930 missed units fall before the price goes from 24p to 30p, and February gets 172.
test "the page opens on a bill that tripled" {
  tab = open_tab("/")
  expect tab.texts(css("#headline p")) == [
    "February's bill is £355.14, 3.2 times January's.",
    "£204.54 of it is for earlier months, which had only been estimated.",
  ]
  expect tab.texts(css("#bills .figure")).join(" ")
    == "£41 £41 £46 £58 £72 £105 £111 £355 £126 £87 £63 £54"
  expect tab.texts(css("#bills [aria-pressed=true] .month-name")) == ["Feb"]
}

test "README.md's example works as it's shown" {
  tab = open_tab("/")
  expect tab.is_visible("February's bill is £355.14, 3.2 times January's.")
  tab.click("By days")
  expect tab.texts(css(".total dd")) == ["£349.92"]
  tab.click("Time to pay")
  expect tab.texts(css(".adjustment dd, .total dd")) == ["−£54.00", "−£112.90", "£188.24"]
  for _ in 0..2 { tab.click("Undo") }
  expect tab.texts(css(".total dd")) == ["£355.14"]
}

test "the bills are drawn to scale" {
  tab = open_tab("/")
  january = tab.bounding_box(css("#bills > :nth-child(7) .ink-estimated")).height
  catch_up = tab.bounding_box(css("#bills .ink-catch_up")).height
  expect (catch_up / january - 204.54 / 111.0).abs() < 0.02
}

// November to March used 540 kWh against 1,640. Of the 1,100 to give back, 201 are at 24p.
test "a winter away ends in a refund, which is drawn below the line" {
  tab = open_tab("/")
  tab.click("A winter away")
  expect tab.is_visible("March's bill is a refund of £230.94.")
  expect tab.count(css("#bills > :nth-child(9) .ink-refund")) == 1
}

test "the key to the bills shows every ink that they're drawn in" {
  tab = open_tab("/")
  legend = ".step:has(#bills) .legend"
  expect tab.texts(css("{legend} li:has(.ink-given_back)")) == ["Given back"]
  expect tab.texts(css("{legend} li:has(.ink-refund)")) == ["Refund"]
  for story in Story.all {
    tab.click(story.title)
    for ink in chart.Ink.all {
      if tab.count(css("#bills .ink-{ink.name}")) > 0 {
        expect tab.count(css("{legend} .ink-{ink.name}")) == 1
      }
    }
  }
}

test "a gap that never ends leaves units unbilled" {
  tab = open_tab("/")
  tab.click("Still to come")
  expect tab.texts(css("#headline p")) == [
    "The correction hasn't arrived yet.",
    "The year ends with 1,120 kWh used but not billed, waiting for the next real reading.",
  ]
}

test "of two catch-ups, the headline is about the one with more units, though it's cheaper" {
  tab = open_tab("/")
  tab.click("A price rise in the gap")
  tab.click("Meter visit at the end of October")
  tab.click("Meter visit at the end of December")
  expect tab.texts(css("#headline p")) == [
    "October's bill is £114.40, 3.1 times September's.",
    "£23.76 of it is for earlier months, which had only been estimated.",
  ]
  expect tab.texts(css(".charge > *"))[2..] == ["Catch-up 108 kWh at 22p", "£23.76"]
  tab.click("December's bill, £416.40")
  expect tab.texts(css(".charge > *"))[2..] == ["Catch-up 100 kWh at 40p", "£40.00"]
}

test "every story fits a phone" {
  tab = open_tab("/")
  tab.resize(360, 740)
  for story in Story.all {
    tab.click(story.title)
    expect not tab.overflows_horizontally(css("html"))
  }
}

test "the longest headline stays clear of the sketch" {
  var home = Household {
    ..first_household(months_back: 5, instalments: 2),
    used: [1000; 12],
    visited: [false; 12],
  }

  home.visited[9] = true
  home.account.last_year = [1; 12]
  home.prices.old_price = 99
  home.prices.new_price = 99
  tab = open_tab(link_to(home))
  expect tab.has_text(css("#headline"), "is put off to later bills. The year ends with")
  for width in [360, 740, 1100, 1220] {
    tab.resize(width, 800)
    words = tab.bounding_box(css("#headline .muted"))
    expect words.y + words.height <= tab.bounding_box(css("#headline + .step")).y
  }
}

fn pence(shown: Str) -> Pence {
  digits = shown.replace("−", "-").replace("£", "").replace(",", "").replace(".", "")
  digits.to_int() else panic("that isn't an amount of money")
}

fn amounts_in(tab: BrowserTab, selector: Str) -> List<Pence> {
  tab.texts(css(selector)).map(shown => pence(shown))
}

// The amount to pay, as the open bill's explanation ends with it.
fn to_pay(tab: BrowserTab) -> Pence {
  [amount] = amounts_in(tab, "#why li:last-child .amount") else panic("there's one last row")
  amount
}

fn expect_bill_adds_up(tab: BrowserTab, home: Household, month: Month) {
  two_bills = home.payments()[max(month - 1, 0)..month + 1]
  is_shown = [
    ("estimate_error", tab.has_text(css("#why"), "estimate was too")),
    ("extra_use", true),
    ("price_change", true),
    ("catch_up", true),
    ("standing_charge", home.prices.daily_rate > 0),
    ("written_off", two_bills.any(it => it.written_off != 0)),
    ("payment_plan", two_bills.any(it => it.put_off + it.instalment + it.set_against != 0)),
  ]

  for (cause, is_there) in is_shown {
    expect tab.count(css(".cause-{cause}")) == if is_there { 1 } else { 0 }
  }

  expect tab.count(css("#why .amount")) == 2 + is_shown.count(it => it.1)
  expect amounts_in(tab, "#why li:not(:last-child) .amount").sum() == to_pay(tab)
  expect amounts_in(tab, ".charge dd, .adjustment dd").sum() == to_pay(tab)
}

// The table's bills and what's still owed account for the charges, but for what's written off.
fn expect_table_adds_up(tab: BrowserTab, home: Household, month: Month) {
  for row, unbilled in tab.texts(css("#ledger td:nth-child(5)")) {
    if home.visited[row] { expect unbilled == "0" }
  }

  asked = amounts_in(tab, "#ledger td:nth-child(6)")
  owed = amounts_in(tab, "#ledger td:nth-child(7)").last() else 0
  expect asked[month] == to_pay(tab)
  expect asked.sum() + owed + home.payments().sum(it => it.written_off)
    == home.bills().sum(bill => bill.charges(home.prices))
}

fn expect_lines_and_headline_give(tab: BrowserTab, catch_up: Pence) {
  lines = tab.texts(css(".charge > *")).chunks(2).filter(line => line[0].starts_with("Catch-up"))
  expect lines.sum(line => pence(line[1])) == catch_up
  expect tab.has_text(css("#headline"), "for earlier months") == (catch_up != 0)
  if catch_up != 0 {
    expect tab.has_text(css("#headline .muted"), amounts.pounds(catch_up.abs()))
  }
}

fn expect_extra_use_goes_by_corrected_units(tab: BrowserTab, bill: Bill) {
  months = bill.settlement?.corrections else panic("the bill ends a gap")
  expect tab.is_visible("Extra use") == (bill.own_units() > months[months.size - 1].corrected)
}

fn expect_next_bill_takes_off(tab: BrowserTab, month: Month, catch_up: Pence) {
  tab.click(css("#bills > :nth-child({month + 2})"))
  expect amounts_in(tab, ".cause-catch_up .amount") == [-catch_up]
  expect tab.count(css(".cause-estimate_error")) == 0
}

// The page opens on the headline's bill. If that ends a gap, its catch-up has one figure.
test "for any household, the amounts on the page add up" (home: Household) {
  set_time_limit(5m)
  (tab, month) = (open_tab(link_to(home)), headline.startling_month(home))
  expect_bill_adds_up(tab, home, month)
  expect_table_adds_up(tab, home, month)
  if tab.texts(css(".stamp")) != ["Catch-up"] { return }

  catch_up = amounts_in(tab, ".cause-catch_up .amount").sum()
  expect_lines_and_headline_give(tab, catch_up)
  expect_extra_use_goes_by_corrected_units(tab, home.bills()[month])
  if month < 11 { expect_next_bill_takes_off(tab, month, catch_up) }
}

// These are the edges at which a sentence has no scale, pattern or correction to speak of.
test "the reasons that the page gives are so, however much of last year was empty" {
  set_time_limit(120s)
  var home = Story.tripled.household()
  for month in 0..each(0, 1, 2, 7, 8, 12) { home.account.last_year[month] = 0 }
  if each(false, true) { home.used = home.account.last_year }
  (used, last_year) = (home.used, home.account.last_year)
  tab = open_tab(link_to(home))

  // The meter is read in July and August, and next in February.
  expect tab.has_text(css(".ways"), "heaviest last year") == not last_year[2..8].has(0)
  tab.click(css("#bills > :nth-child(8)"))
  has_correction = tab.texts(css(".charge dt")).any(line => line.starts_with("Catch-up"))
  tab.click(css("#bills > :nth-child(9)"))
  expect tab.has_text(css("#why"), "had a correction") == has_correction
  tab.click(css("#bills > :nth-child(3)"))
  expect tab.has_text(css(".basis"), "is left out") == last_year[..2].has(0)
  expect tab.has_text(css(".basis"), "No reading so far suggests a change")
    == (not last_year[..2].has(0) and used[..2].sum() == last_year[..2].sum())
  expect tab.has_text(css(".basis"), "No other reading suggests a change")
    == (last_year[0] == 0 and last_year[1] > 0 and used[1] == last_year[1])
}

test "clicking and typing at random breaks nothing" {
  set_time_limit(120s)
  open_tab("/").run_random_steps(80)
}
