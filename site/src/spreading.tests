expect spread(900, [100, 200, 300], [1, 1, 1]) == [200, 300, 400]
expect spread(900, [100, 200, 300], [100, 200, 300]) == [150, 300, 450]
expect spread(100, [0, 0, 0], [1, 1, 1]) == [33, 34, 33]
expect spread(450, [100, 200, 300], [1, 1, 1]) == [50, 150, 250]

test "no month gives back more than it was billed for" {
  expect spread(320, [20, 300, 300], [1, 1, 1]) == [0, 160, 160]
  expect spread(320, [300, 300, 20], [1, 1, 1]) == [160, 160, 0]
  expect spread(0, [300, 20, 300], [1, 1, 1]) == [0, 0, 0]
}

test "what a month can't give back is shared evenly by the others" {
  expect spread(300, [170, 300, 480, 620, 660], [30, 31, 30, 31, 31]) == [0, 0, 4, 128, 168]
  expect spread(300, [660, 620, 480, 300, 170], [31, 31, 30, 31, 30]) == [168, 128, 4, 0, 0]
}

test "a month can run out only because a later one did" {
  expect spread(500, [110, 400, 400, 0], [1, 1, 1, 1]) == [0, 250, 250, 0]
}

type Weight = Int where 1 <= it <= 1000

test "each month's part of the missed units is within one of its exact share" (
  months: [(MonthlyUnits, Weight); 6],
  missed: MonthlyUnits,
) {
  estimates = months.map(month => month.0)
  weights: List<MonthlyUnits> = months.map(month => month.1)
  for i, units in spread(estimates.sum() + missed, estimates, weights) {
    exact = F64(missed) * F64(weights[i]) / F64(weights.sum())
    expect (F64(units - estimates[i]) - exact).abs() < 1.0
  }
}

// A slow model. It searches for the one rate, in units for each unit of weight, at which the months
// come to what was metered.
fn exact_spread(metered: Int, months: [(MonthlyUnits, Weight)]) -> List<F64> {
  var low = -1000.0, high = 100_000.0
  for _ in 0..80 {
    rate = (low + high) / 2.0
    var total = 0.0
    for units in units_at(months, rate) { total += units }
    if total <= F64(metered) { low = rate } else { high = rate }
  }

  units_at(months, low)
}

fn units_at(months: [(MonthlyUnits, Weight)], rate: F64) -> List<F64> {
  months.map(((estimate, weight)) => max(F64(estimate) + rate * F64(weight), 0.0))
}

type Months = List<(MonthlyUnits, Weight)> where 1 <= it.size <= 12
type Percent = Int where 0 <= it <= 200

test "each month is within one unit of a slow model, however many run out" (
  months: Months,
  used: Percent,
) {
  estimates = months.map(month => month.0)
  weights: List<MonthlyUnits> = months.map(month => month.1)
  metered = estimates.sum() * used / 100
  exact = exact_spread(metered, months)
  for i, units in spread(metered, estimates, weights) { expect (F64(units) - exact[i]).abs() < 1.0 }
}
