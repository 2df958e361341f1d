import ./household { Household }
import ./stories { Story }
import ./calendar

test "a bill's lines add up to its units, and with the standing charge to its charges" (
  home: Household,
) {
  for bill in home.bills() {
    printed = on_bill(bill, home.prices)
    expect printed.sum(line => line.units) == bill.units()
    standing = calendar.days_in(bill.month) * home.prices.daily_rate
    expect printed.sum(line => line.cost()) + standing == bill.charges(home.prices)
  }
}

// Day 222 is 8 February, so a quarter of that month's 502 units have the old price.
test "a month that the price changes in has a line for each price" {
  home = Story.tripled.household()
  expect on_bill(home.bills()[7], Tariff { ..home.prices, change_day: 222 }) == [
    UnitLine { is_catch_up: false, units: 126, price: 24 },
    UnitLine { is_catch_up: false, units: 376, price: 30 },
    UnitLine { is_catch_up: true, units: 758, price: 24 },
  ]
}
