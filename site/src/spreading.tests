expect spread(900, [100, 200, 300], [1, 1, 1]) == [200, 300, 400]
expect spread(900, [100, 200, 300], [100, 200, 300]) == [150, 300, 450]
expect spread(100, [0, 0, 0], [1, 1, 1]) == [33, 34, 33]
expect spread(450, [100, 200, 300], [1, 1, 1]) == [50, 150, 250]

test "no month gives back more than it was billed for" {
  expect spread(320, [20, 300, 300], [1, 1, 1]) == [0, 120, 200]
  expect spread(320, [300, 300, 20], [1, 1, 1]) == [200, 120, 0]
  expect spread(0, [300, 20, 300], [1, 1, 1]) == [0, 0, 0]
}

type Weight = Int where 1 <= it <= 1000

test "each month's part of the missed units is within one of its exact share" (
  months: [(MonthlyUnits, Weight); 6],
  missed: MonthlyUnits,
) {
  estimates = months.map(month => month.0)
  weights: List<MonthlyUnits> = months.map(month => month.1)
  for i, units in spread(estimates.sum() + missed, estimates, weights) {
    exact = F64(missed) * F64(weights[i]) / F64(weights.sum())
    expect (F64(units - estimates[i]) - exact).abs() < 1.0
  }
}
