import ./gaps

// What each month is charged for in the end, once any correction has come.
fn final_units(sent: [Bill]) -> List<Int> {
  var units: List<Int> = sent.map(bill => bill.own_units())
  for bill in sent {
    settlement = bill.settlement else continue
    for correction in settlement.corrections { units[correction.month] = correction.corrected }
  }

  units
}

test "by each real reading, every month has been paid for once, at its own prices" (
  home: Household,
) {
  sent = home.bills()
  var paid = 0, owed = 0
  for month, units in final_units(sent) {
    paid += sent[month].charges(home.prices)
    owed += home.prices.cost(month, units) + calendar.days_in(month) * home.prices.daily_rate
    if home.visited[month] { expect paid == owed }
  }
}

test "at one price, missed visits change when the household pays and not how much" (
  home: Household,
) {
  var settled = Household {
    ..home,
    prices: Tariff { ..home.prices, new_price: home.prices.old_price },
  }

  settled.visited[11] = true
  paid = settled.bills().sum(bill => bill.charges(settled.prices))
  expect paid == home.used.sum() * home.prices.old_price + 365 * home.prices.daily_rate
}

test "with every visit made, each bill is for what its month used" (home: Household) {
  for month, bill in Household { ..home, visited: [true; 12] }.bills() {
    expect bill.units() == home.used[month] and bill.catch_up_cost(home.prices) == 0
  }
}

test "a year of the heaviest use, read only at its end, is billed in full across a rollover" {
  var visited = [false; 12]
  visited[11] = true
  home = Household {
    used: [1000; 12],
    visited,
    account: Account { opening: 99_999, last_year: [1; 12], method: :season },
    prices: Tariff { old_price: 99, new_price: 99, change_day: 0 },
  }

  expect home.readings()[11] == 11_999
  expect home.bills()[11].units() == 12_000 - 11
}

// Drawn households seldom use so little that a month runs out, so this one uses a fraction.
test "by days, a nearly empty home's months give back equal shares" (drawn: Household) {
  var home = Household { ..drawn, account: Account { ..drawn.account, method: :days } }
  for edit units in home.used { units /= 4 }
  sent = home.bills()
  units = final_units(sent)
  for gap in gaps.find(sent) {
    var long_months = List<Int>()
    for month in gap.first..=gap.last {
      if calendar.days_in(month) == 31 and units[month] > 0 {
        long_months.push(units[month] - sent[month].estimate)
      }
    }

    expect (long_months.max() else 0) - (long_months.min() else 0) <= 1
  }
}

test "a gap with a month that was empty last year has one bill, by days or by season" (
  drawn: Household,
  empty: calendar.Month,
) {
  var home = copy drawn
  home.account.last_year[empty] = 0
  (by_days, by_season) = (home.with_method(:days).bills(), home.with_method(:season).bills())
  for gap in gaps.find(by_days) {
    if gap.first <= empty <= gap.last { expect by_season[gap.last] == by_days[gap.last] }
  }
}

test "redrawing a month of last year moves no earlier bill" (
  home: Household,
  month: calendar.Month,
  units: MonthlyUnits,
) {
  var redrawn = copy home
  redrawn.account.last_year[month] = units
  expect redrawn.bills()[..month] == home.bills()[..month]
}

// A plain model of the scale, which goes a stretch at a time.
fn scale_before(home: Household, month: calendar.Month) -> Int {
  var now = 0, then = 0, first = 0
  for last in 0..month {
    if not home.visited[last] { continue }
    a_year_ago = home.account.last_year[first..last + 1]
    if not a_year_ago.has(0) {
      now += home.used[first..last + 1].sum()
      then += a_year_ago.sum()
    }

    first = last + 1
  }

  if then == 0 { 100 } else { ((200 * now + then) / (2 * then)).clamp(50, 200) }
}

type FewMonths = List<calendar.Month> where it.size <= 3

test "the scale goes by the stretches that had no empty month last year" (
  drawn: Household,
  empty: FewMonths,
) {
  // Drawn years are seldom near enough to each other to be inside the scale's limits.
  var home = copy drawn
  for month, units in home.used {
    home.account.last_year[month] = (units + drawn.account.last_year[month]) / 2
  }

  for month in empty { home.account.last_year[month] = 0 }
  for bill in home.bills() { expect bill.basis.scale == scale_before(home, bill.month) }
}

test "each bill knows whether none, some or all of the stretches before it were left out" (
  drawn: Household,
  empty: FewMonths,
) {
  var home = copy drawn
  for month in empty { home.account.last_year[month] = 0 }

  var stretches = 0, left_out = 0, has_empty_month = false
  for month, bill in home.bills() {
    expect (bill.basis.left_out == :no_stretch) == (left_out == 0)
    expect (bill.basis.left_out == :every_stretch) == (left_out > 0 and left_out == stretches)
    if home.account.last_year[month] == 0 { has_empty_month = true }
    if not home.visited[month] { continue }
    stretches += 1
    if has_empty_month { left_out += 1 }
    has_empty_month = false
  }
}

test "a household that has only filled last year's empty months is estimated as last year" (
  drawn: Household,
  empty: FewMonths,
) {
  var home = copy drawn
  home.account.last_year = drawn.used
  for month in empty { home.account.last_year[month] = 0 }
  for bill in home.bills() { expect bill.estimate == home.account.last_year[bill.month] }
}
