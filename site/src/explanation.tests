import ./supplier { Account }
import ./terms { Terms }
import ./helpers

// August and September are estimated at 100 units each, and the price goes up on 1 October.
const home = Household {
  used: [100, 300, 300, 300, 300, 250, 250, 250, 250, 250, 250, 250],
  visited: [true, false, false, true, true, true, true, true, true, true, true, true],
  account: Account {
    opening: 0,
    last_year: [100, 100, 100, 100, 100, 100, 100, 100, 100, 100, 100, 80],
    method: :season,
  },
  prices: Tariff { old_price: 10, new_price: 15, change_day: 92 },
}

fn parts(why: Explanation) -> (Pence, Pence, Pence, Pence) {
  (why.estimate_error, why.extra_use, why.price_change, why.catch_up)
}

test "a catch-up bill puts the rise in units down to the low estimate, if the use didn't rise" {
  expect parts(explain(home, 3)) == (200 * 10, 0, 300 * 5, 400 * 10)
}

// By days, the 600 missed units give September 196 and October 202.
test "a catch-up bill has all three causes" {
  expect parts(explain(home.with_method(:days), 3)) == (196 * 10, 6 * 10, 302 * 5, 398 * 10)
}

test "the next bill falls because the catch-up isn't repeated" {
  expect parts(explain(home, 4)) == (0, 0, 0, -400 * 10)
}

test "an ordinary bill changes only with use" {
  expect parts(explain(home, 5)) == (0, -50 * 15, 0, 0)
}

test "July is compared with last June, at the old price" {
  dearer = Household { ..home, prices: Tariff { ..home.prices, change_day: 0 } }
  expect explain(dearer, 0).previous_to_pay == 800
  expect parts(explain(dearer, 0)) == (0, 20 * 10, 100 * 5, 0)
}

test "more use and a higher price never explain a lower bill" (any_home: Household, month: Month) {
  why = explain(any_home, month)
  extra_units = any_home.bills()[month].own_units() - why.previous_units
  expect why.extra_use * extra_units >= 0
  rise = any_home.prices.new_price - any_home.prices.old_price
  expect why.price_change * rise >= 0

  // Units that are given back are the exception, since a higher price makes the refund larger.
  expect why.price_on_late * rise * any_home.bills()[month].catch_up_units() >= 0
}

// September's 200 late units cost 5p more each. October's own have the same price as September's.
test "a price rise on late units counts as catch-up, and the next bill takes all of it off" {
  from_september = Household { ..home, prices: Tariff { ..home.prices, change_day: 62 } }
  expect parts(explain(from_september, 3)) == (200 * 15, 0, 0, 200 * 10 + 200 * 15)
  expect explain(from_september, 3).price_on_late == 200 * 5
  expect parts(explain(from_september, 4)) == (0, 0, 0, -(200 * 10 + 200 * 15))
}

test "a price change outside a gap isn't blamed for that gap's bill" (any_home: Household) {
  for gap in gaps.find(any_home.bills()) {
    if gap.is_divided_by(any_home.prices.change_day) { continue }
    why = explain(any_home, gap.last)
    expect why.price_change == 0 and why.price_on_late == 0
  }
}

// The price goes up on 11 October, so 97 of that month's 300 units have the old one.
test "a price change partway through a month is explained over two bills" {
  midway = Household { ..home, prices: Tariff { ..home.prices, change_day: 102 } }
  expect parts(explain(midway, 3)) == (200 * 10, 0, 203 * 5, 400 * 10)
  expect parts(explain(midway, 4)) == (0, 0, 97 * 5, -400 * 10)
}

// A slow model, from the rules' own words. It keeps a table of each month's units as the bills
// arrive, and prices them afresh. July has its own test.
test "each explanation matches a slow model" (any_home: Household) {
  prices = any_home.prices
  var units = [0; 12], last_catch_up = 0
  for month, bill in any_home.bills() {
    billed = copy units
    units[month] = bill.own_units()
    if bill.settlement is some(settlement) {
      for it in settlement.corrections { units[it.month] = it.corrected }
    }

    var catch_up = 0
    for m in 0..month {
      catch_up += prices.cost(m, units[m]) - prices.cost(m, billed[m])
    }

    if month > 0 {
      before = month - 1
      expect parts(explain(any_home, month))
        == (
          prices.cost(before, units[before]) - prices.cost(before, billed[before]),
          prices.cost(before, units[month]) - prices.cost(before, units[before]),
          prices.cost(month, units[month]) - prices.cost(before, units[month]),
          catch_up - last_catch_up,
        )
      expect explain(any_home, month).standing_charge
        == (calendar.days_in(month) - calendar.days_in(before)) * prices.daily_rate
    }

    last_catch_up = catch_up
  }
}

test "a limit and a plan only add their own steps" (any_home: Household, month: Month) {
  (why, plain) =
    (explain(any_home, month), explain(Household { ..any_home, terms: Terms {} }, month))
  expect parts(why) == parts(plain) and (plain.written_off, plain.payment_plan) == (0, 0)
  expect why.to_pay == any_home.payments()[month].to_pay()
}

test "a standing charge only adds its own step" (any_home: Household, month: Month) {
  (why, without) = (explain(any_home, month), explain(helpers.with_daily_rate(any_home, 0), month))
  expect parts(why) == parts(without) and without.standing_charge == 0
  expect (why.written_off, why.payment_plan) == (without.written_off, without.payment_plan)
}
