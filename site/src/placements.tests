test "only a price change inside a gap makes its placement matter" (
  home: Household,
  method: Method,
) {
  for gap in gaps.find(home.bills()) {
    (guess, truth) = (by_method(home, gap, method), as_used(home, gap))
    expect guess.missed.sum() == truth.missed.sum()
    if not gap.is_divided_by(home.prices.change_day) { expect guess.charges == truth.charges }

    // No month is corrected against the direction of the whole.
    expect guess.missed.all(units => units * truth.missed.sum() >= 0)
  }
}
