import test_tabs { css, open_tab }
import ../helpers { first_household, link_to }
import ../household { Household }
import ../stories { Story }
import ../terms { Instalments, MonthsBack }

with test_tabs

const slider = "Day of the price change, within the gap"

// As sketched, 270 of the missed units came before the price rise, and not 381 or 468.
test "the missed units are shown in three ways, each with its bill" {
  tab = open_tab("/")
  expect tab.has_text(css("#comparison .intro"), "moved 2,710 kWh, which is 930 kWh more")
  figures = tab.texts(css(".way .figure"))
  expect figures[..6] == ["+154", "+159", "+155", "+159", "+159", "+144"]
  expect figures[6..12] == ["+99", "+126", "+156", "+183", "+194", "+172"]
  expect figures[12..] == ["+20", "+90", "+160", "+220", "+240", "+200"]
  expect tab.texts(css(".outcome b")) == ["£349.92", "£355.14", "£361.80"]
  expect tab.texts(css(".outcome .is-billed")) == ["£355.14"]
  expect tab.has_text(css(".verdict"), "owes £5.22 more by season than by days")
}

test "the way that's marked as billed follows the choice, and is the bill that's printed" {
  tab = open_tab("/")
  tab.click("By days")
  expect tab.texts(css(".outcome b")) == ["£349.92", "£355.14", "£361.80"]
  expect tab.texts(css(".outcome small"))
    == ["February's bill is", "February's bill would be", "February's bill would be"]
  expect tab.texts(css(".total dd, .outcome .is-billed")) == ["£349.92", "£349.92"]
}

test "the missed units are divided between the catch-up and the last month, in the chosen way" {
  tab = open_tab("/")
  intro = css("#comparison .intro")
  expect tab.has_text(
    intro,
    "months. By season, that's 758 kWh more for September to January, which is the catch-up, and 172 kWh more for February itself.",
  )
  tab.click("By days")
  expect tab.has_text(
    intro,
    "By days, that's 786 kWh more for September to January, which is the catch-up, and 144 kWh more for February itself.",
  )
  tab.click("A winter away")
  expect tab.has_text(
    intro,
    "By season, that's 905 kWh less for November to February, which is the catch-up, and 195 kWh less for March itself.",
  )
}

test "if the two prices are the same, so are the three bills" {
  tab = open_tab("/")
  tab.type("New price", "24")
  tab.press("enter")
  expect tab.texts(css(".outcome b")) == ["£302.40", "£302.40", "£302.40"]
  expect tab.has_text(css(".verdict"), "The price doesn't change")
}

test "estimates that were right leave nothing to spread, even across a price change" {
  home = Story.tripled.household()
  tab = open_tab(link_to(Household { ..home, used: home.account.last_year }))
  expect tab.has_text(css("#comparison .intro"), "1,780 kWh, just as last year's pattern predicted")
  expect not tab.has_text(css("#comparison .intro"), "which is the catch-up")
  expect tab.texts(css(".outcome b")) == ["£99.00", "£99.00", "£99.00"]
  expect tab.has_text(css(".verdict"), "Both ways put as many units before the price change")
}

// September and October give back all that they have. The other 1,460 units are shared by 92 days.
test "by days, months of one length give back the same, even once others have run out" {
  var home = Story.price_rise.household()
  home.used = [120, 120, 60, 60, 60, 60, 60, 580, 460, 300, 180, 130]
  home.visited = [true, true, false, false, false, false, true, true, true, true, true, true]
  home.account.method = :days
  home.prices.change_day = calendar.first_day(6)

  tab = open_tab(link_to(home))
  expect tab.has_text(css("#comparison .intro"), "moved 300 kWh, which is 1,930 kWh less")
  expect tab.texts(css(".way .figure"))[..5] == ["−170", "−300", "−476", "−492", "−492"]
  expect tab.has_text(css(".way:nth-child(1)"), "No month gives back more than its estimate.")
  expect tab.is_visible("January's bill is a refund of £249.16.")
}

test "a price cut turns the verdict round" {
  tab = open_tab("/")
  tab.type("New price", "14")
  tab.press("enter")
  expect tab.has_text(css(".verdict"), "owes £8.70 less by season than by days")
}

test "the two sliders move together, and at the gap's edge all three ways agree" {
  tab = open_tab("/")
  tab.type(slider, "62")
  expect tab.value("Day of the price change") == "62"
  expect tab.texts(css(".outcome b")) == ["£378.00", "£378.00", "£378.00"]
  expect tab.has_text(css(".verdict"), "The whole gap has one price")
}

// February's bill then has a rollover to speak of, as well as a write-off or a plan.
fn long_bill(months_back: MonthsBack? = none, instalments: Instalments = 1) -> Household {
  var home = first_household(months_back: months_back, instalments: instalments)
  home.account.opening = 98_000
  home.visited[3] = true
  home
}

test "on a wide screen, the gap's slider stays where it is as the bill beside the charts changes" {
  set_time_limit(5m)
  home = each(
    Story.rollover.household(),
    Story.away.household(),
    long_bill(months_back: 1),
    long_bill(instalments: 12),
    long_bill(months_back: 1, instalments: 12),
  )

  tab = open_tab(link_to(helpers.with_daily_rate(home, each(0, 99))))
  tab.resize(1280, 2400)
  top = tab.bounding_box(slider).y
  for day in ["123", "170", "194", "222", "243"] {
    tab.type(slider, day)
    expect tab.bounding_box(slider).y == top
  }
}

test "of two gaps, the one with the open bill is shown" {
  tab = open_tab("/")
  tab.click("Meter visit at the end of November")
  expect tab.has_text(css("#comparison .intro"), "From December to February")
  tab.click("October's bill, £57.60")
  expect tab.has_text(css("#comparison .intro"), "From September to November")
}

test "visits that are missed to the end of the year leave no gap to look into" {
  tab = open_tab("/")
  tab.click("Still to come")
  expect tab.has_text(css("#comparison .intro"), "There's no gap") and tab.count(css(".way")) == 0
}

test "the new price is shaded from its day on, over bars that are to scale" {
  tab = open_tab("/")
  tab.type(slider, "92")
  picture = tab.bounding_box(css(".way:nth-child(3) .picture"))
  shade = tab.bounding_box(css(".way:nth-child(3) .new-price"))
  expect (shade.x - picture.x - picture.width * 30.0 / 181.0).abs() < 1.0

  october = tab.bounding_box(css(".way:nth-child(3) .plot:nth-child(3) .block"))
  january = tab.bounding_box(css(".way:nth-child(3) .plot:nth-child(6) .block"))
  expect (october.height / january.height - 90.0 / 240.0).abs() < 0.01
}

fn link_with_empty_months(first: Month, last: Month) -> Text {
  var home = Story.tripled.household()
  for month in first..=last { home.account.last_year[month] = 0 }
  link_to(home)
}

const caption = ".way:nth-child(2) h3 + small"

test "by season says when last year gives it no pattern to follow" {
  tab = open_tab(link_with_empty_months(0, 11))
  expect tab.texts(css(caption)) == ["These months used nothing last year, so the days decide."]
}

test "for someone who moved in last February, by season goes by days and says why" {
  tab = open_tab(link_with_empty_months(2, 6))
  tab.click(each("By days", "By season"))
  expect tab.texts(css(".outcome b")) == ["£741.18", "£741.18", "£753.00"]
  expect tab.texts(css(".total dd")) == ["£741.18"]
  expect tab.has_text(css("#headline"), "£531.78 of it is for earlier months")
  expect tab.texts(css(caption))
    == ["5 of these months used nothing last year, so the days decide."]
}

test "one empty month in the gap is enough for the days to decide" {
  tab = open_tab(link_with_empty_months(2, 2))
  expect tab.texts(css(".outcome b"))[..2] == ["£401.22", "£401.22"]
  expect tab.texts(css(caption)) == ["September used nothing last year, so the days decide."]
}

test "an empty month outside the gap leaves it its seasons" {
  tab = open_tab(link_with_empty_months(8, 8))
  expect tab.texts(css(".outcome b"))[..2] == ["£349.92", "£355.14"]
  expect tab.texts(css(caption)) == ["The months that were heaviest last year take the most."]
}

test "each way has its own write-off, and the verdict gives both reasons" {
  tab = open_tab("/")
  tab.click("Time to pay")
  expect tab.texts(css(".outcome b")) == ["£274.80", "£301.14", "£335.40"]
  expect tab.texts(css(".caveat")).chunks(2).map(pair => pair.join(", ")) == [
    "after £75.12 written off, before any payment plan",
    "after £54.00 written off, before any payment plan",
    "after £26.40 written off, before any payment plan",
  ]
  expect tab.texts(css(".verdict")) == [
    "For the same units, the household owes £26.34 more by season than by days. By season, the price change makes the charges £5.22 more, and £21.12 less is written off.",
  ]
}

test "by days, the bill has that way's write-off, and the rows leave its plan out" {
  tab = open_tab("/")
  tab.click("Time to pay")
  tab.click("By days")
  expect tab.texts(css(":is(.subtotal, .adjustment, .total) > *"))
      .chunks(2)
      .map(pair => pair.join(" "))
    == [
      "Charges £349.92",
      "Written off −£75.12",
      "Put off to later bills −£99.45",
      "To pay £175.35",
    ]
  expect tab.texts(css(".outcome > *")).chunks(4).map(row => row.join(" ")) == [
    "February's bill is £274.80 after £75.12 written off before any payment plan",
    "February's bill would be £301.14 after £54.00 written off before any payment plan",
    "February's bill would be £335.40 after £26.40 written off before any payment plan",
  ]
}

test "at one price, the difference is put down to the write-off" {
  tab = open_tab("/")
  tab.click("Time to pay")
  if each(false, true) {
    tab.type(slider, "243")
  } else {
    tab.type("New price", "24")
    tab.press("enter")
  }

  expect tab.texts(css(".outcome b")) == ["£227.28", "£248.40", "£276.00"]
  expect tab.texts(css(".verdict")) == [
    "For the same units, the household owes £21.12 more by season than by days. That's all down to the write-off: by season, £21.12 less is written off.",
  ]
}

// By season, 88 fewer units come at 24p and not 9p, and September has 55 fewer to write off at 24p.
test "the verdict says so when the price change and the write-off cancel out" {
  var home = first_household(months_back: 4)
  home.prices = Tariff { old_price: 24, new_price: 9, change_day: calendar.first_day(4) }
  tab = open_tab(link_to(home))
  expect tab.texts(css(".outcome b"))[..2] == ["£123.39", "£123.39"]
  expect tab.texts(css(".verdict")) == [
    "Both ways come to the same. By season, the price change makes the charges £13.20 less, and £13.20 less is written off.",
  ]
}

test "ways that cost the same under a limit say that their write-offs are equal" {
  var home = first_household(months_back: 3)
  home.account.last_year[2] = 0
  home.prices.new_price = 24
  expect open_tab(link_to(home)).texts(css(".verdict"))
    == ["The price doesn't change and the write-offs are equal, so both ways cost the same."]
}

test "the rows only speak of a write-off or a plan that makes a difference" {
  (home, caveats) = each(
    (first_household(), ""),
    (first_household(months_back: 5), ""),
    (helpers.winter_away_on_terms(), ""),
    (first_household(months_back: 4), "after £23.76 written off"),
    (first_household(instalments: 4), "before any payment plan"),
  )

  expect open_tab(link_to(home)).texts(css(".way:nth-child(2) .caveat")).join("") == caveats
}

test "a gap that gives money back is compared before the instalment and the set-off" {
  tab = open_tab(link_to(helpers.plan_cut_short()))
  tab.click("May's bill, £109.69")
  expect tab.texts(css(".outcome .is-billed, .is-billed + .caveat"))
    == ["£46.80", "before any payment plan"]
}

// September used 100 units more at 24p, January 30 fewer at 30p, and February the other 70 fewer.
test "as sketched, no more is written off than the catch-up, though the supplier sees none" {
  var home = first_household(months_back: 3, instalments: 4)
  home.used = home.account.last_year
  home.used[2] += 100
  home.used[6] -= 30
  home.used[7] -= 70
  tab = open_tab(link_to(home))
  expect tab.texts(css(".outcome b")) == ["£99.00", "£99.00", "£78.00"]
  expect tab.texts(css(".caveat"))
    == ["after £0.00 written off", "after £0.00 written off", "after £15.00 written off"]

  // With no limit, that catch-up would go on a plan.
  tab.type("Bill back at most", "No limit")
  expect tab.texts(css(".way:nth-child(3) .outcome > *"))[1..]
    == ["£93.00", "before any payment plan"]
}

test "all three ways have the last month's standing charge, and no other" {
  tab = open_tab(link_to(helpers.with_daily_rate(Story.price_rise.household(), 60)))
  expect tab.texts(css(".outcome b")) == ["£629.80", "£680.02", "£691.00"]
  expect tab.texts(css(".verdict"))
    == ["For the same units, the household owes £50.22 more by season than by days."]
}
