import ./gaps
import ./helpers { first_household }
import ./stories { Story }
import ./terms { Terms }

// March keeps 95 of its units, which cost £28.50.
test "a refund says how much is given back for earlier months" {
  expect of(Story.away.household()) == Headline {
    main: "March's bill is a refund of £230.94.",
    detail: "It gives back £259.44 for earlier months, which had only been estimated.",
  }
}

// By May the scale is 139%, so June is estimated at 250 units, and uses 180.
test "a catch-up doesn't hide units that are still to be corrected" {
  var home = Story.tripled.household()
  home.visited[11] = false
  expect of(home).detail.starts_with("£204.54 of it is for earlier months")
  expect of(home).detail.contains("The year ends with 70 kWh billed but not used")
}

test "a year with no catch-up says why" {
  home = Story.tripled.household()
  expect of(Household { ..home, visited: [true; 12] }).detail.starts_with("The meter was read")
  expect of(Household { ..home, used: home.account.last_year }).detail
    .starts_with("The estimates needed no")
}

// July is estimated at 170 units, and August's bill has the rest.
test "a multiple is only given from half as much again" {
  var home = Household { ..Story.tripled.household(), visited: [true; 12] }
  home.visited[0] = false
  home.used[1] = 255
  expect of(home).main == "August's bill is £61.20, 1.5 times July's."
  home.used[1] = 254
  expect of(home).main == "August's bill is £60.96."
}

test "someone who moved in last February is told of the catch-up on their five bills of £0" {
  var home = Story.tripled.household()
  for month in 2..=6 { home.account.last_year[month] = 0 }
  expect of(home) == Headline {
    main: "February's bill is £741.18.",
    detail: "£531.78 of it is for earlier months, which had only been estimated.",
  }
}

// February's 330 units were really used in January, which the meter can't show.
test "estimates that were wrong aren't called right, though nothing corrects them" {
  var home = Story.tripled.household()
  home.used = home.account.last_year
  home.used[6] += 330
  home.used[7] = 0
  expect of(home) == Headline {
    main: "February's bill is £99.00.",
    detail: "The estimates were 330 kWh too low, but that's put down to February's use.",
  }
}

// The meter moves just as predicted, so the supplier can't tell.
test "an estimate that was too high is owned up to, though the next month makes up for it" {
  var home = Story.tripled.household()
  home.used = home.account.last_year
  home.used[6] -= 100
  home.used[7] += 100
  expect of(home) == Headline {
    main: "February's bill is £99.00.",
    detail: "The estimates were 100 kWh too high, but that's put down to February's use.",
  }
}

// Drawn estimates are nearly always corrected. So this home repeats last year, but for swapping
// each missed month's use with the next one's, which the meter can't show.
test "the estimates are only said to need no correction if they left nothing unbilled" (
  drawn: Household,
) {
  var home = Household { ..drawn, used: drawn.account.last_year }
  home.visited[11] = true
  for month in 0..calendar.month_count {
    if not home.visited[month] { home.used.swap(month, month + 1) }
  }

  sent = home.bills()
  is_called_right = of(home).detail.contains("needed no correction")
  for gap in gaps.find(sent) {
    estimated = sent[gap.first..gap.last].sum(bill => bill.units())
    expect not is_called_right or estimated == home.used[gap.first..gap.last].sum()
  }
}

test "wrong estimates come before a larger bill, and don't hide units that are still to come" {
  var home = Story.tripled.household()
  home.used = home.account.last_year
  home.used[6] += 10
  home.used[7] -= 10
  home.used[9] = 1000
  home.visited[11] = false
  expect of(home).detail.starts_with("The estimates were 10 kWh too low")
  expect of(home).detail.contains("The year ends with")
}

test "the headline gives the amount to pay, the whole catch-up, and what isn't asked for" {
  expect of(Story.time_to_pay.household()) == Headline {
    main: "February's bill is £188.24, 1.7 times January's.",
    detail: "The catch-up for earlier months is £204.54, of which £54.00 is written off and £112.90 is put off to later bills.",
  }

  expect of(first_household(months_back: 3)) == Headline {
    main: "February's bill is £301.14, 2.7 times January's.",
    detail: "The catch-up for earlier months is £204.54, of which £54.00 is written off.",
  }

  expect of(first_household(instalments: 4)).detail
    == "The catch-up for earlier months is £204.54, of which £153.40 is put off to later bills."
}

test "terms that leave the bill alone leave its headline alone" {
  expect of(first_household(months_back: 5)) == of(Story.tripled.household())
  expect of(helpers.winter_away_on_terms()) == of(Story.away.household())
}

// July's 30 late units leave 11 instalments of 60p. March pays the seventh, and cancels the rest.
test "a refund says how much of what it gives back goes to the plan" {
  var home = Household { ..Story.away.household(), terms: Terms { instalments: 12 } }
  home.visited[0] = false
  home.used[0] = 230
  home.used[2] = 130
  expect of(home) == Headline {
    main: "March's bill is a refund of £227.94.",
    detail: "It gives back £259.44 for earlier months, of which £2.40 is set against the payment plan.",
  }
}

test "the terms have no say in which bill is picked" (home: Household) {
  expect startling_month(home) == startling_month(Household { ..home, terms: Terms {} })
}

// December's bill is £248.00 and £18.60.
test "the headline's amounts to pay include the standing charge, and its catch-up doesn't" {
  expect of(helpers.with_daily_rate(Story.price_rise.household(), 60)) == Headline {
    main: "January's bill is £680.02, 2.6 times December's.",
    detail: "£271.42 of it is for earlier months, which had only been estimated.",
  }
}

test "a standing charge makes a refund smaller, though as much is given back" {
  (rate, refund) = each((0, "£123.36"), (50, "£107.86"))
  expect of(helpers.with_daily_rate(helpers.back_in_january(), rate)) == Headline {
    main: "January's bill is a refund of {refund}.",
    detail: "It gives back £144.06 for earlier months, which had only been estimated.",
  }
}
