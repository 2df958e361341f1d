import ./supplier { Account }

// August and September are estimated at 100 units each, and the price goes up on 1 October.
const home = Household {
  used: [100, 300, 300, 300, 300, 250, 250, 250, 250, 250, 250, 250],
  visited: [true, false, false, true, true, true, true, true, true, true, true, true],
  account: Account {
    opening: 0,
    last_year: [100, 100, 100, 100, 100, 100, 100, 100, 100, 100, 100, 80],
    method: :season,
  },
  prices: Tariff { old_price: 10, new_price: 15, change_day: 92 },
}

fn parts(why: Explanation) -> (Pence, Pence, Pence) {
  (why.extra_use, why.price_change, why.catch_up)
}

test "a catch-up bill has all three causes" {
  expect parts(explain(home, 3)) == (200 * 10, 300 * 5, 400 * 10)
}

test "the next bill falls because the catch-up isn't repeated" {
  expect parts(explain(home, 4)) == (0, 0, -400 * 10)
}

test "an ordinary bill changes only with use" { expect parts(explain(home, 5)) == (-50 * 15, 0, 0) }

test "July is compared with last June, at the old price" {
  dearer = Household { ..home, prices: Tariff { ..home.prices, change_day: 0 } }
  expect explain(dearer, 0).previous_total == 800
  expect parts(explain(dearer, 0)) == (20 * 10, 100 * 5, 0)
}

test "more use and a higher price never explain a lower bill" (any_home: Household, month: Month) {
  why = explain(any_home, month)
  extra_units = any_home.bills()[month].own_units() - why.previous.own_units()
  expect why.extra_use * extra_units >= 0
  expect why.price_change * (any_home.prices.new_price - any_home.prices.old_price) >= 0
}
