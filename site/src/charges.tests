import ./household { Household }

test "a bill's lines add up to its units and its total" (home: Household) {
  for bill in home.bills() {
    printed = on_bill(bill, home.prices)
    expect printed.sum(charge => charge.units) == bill.units()
    expect printed.sum(charge => charge.cost()) == bill.total(home.prices)
  }
}
