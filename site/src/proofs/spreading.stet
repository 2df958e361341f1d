part of spreading

// Each month is either as it was, or gone because it would run out at the rate that's now asked of
// the others.
spec fn only_spent_months_are_gone(
  metered: Units,
  estimates: [MonthlyUnits],
  weights: [MonthlyUnits],
  estimates_left: [MonthlyUnits],
  weights_left: [MonthlyUnits],
) -> Bool {
  missed = metered - estimates_left.sum()
  estimates.size == weights.size == estimates_left.size == weights_left.size
    and (if metered >= estimates.sum() { missed == metered - estimates.sum() } else { missed <= 0 })
    and every i in 0..estimates.size {
      (estimates_left[i] == estimates[i] and weights_left[i] == weights[i])
        or (estimates_left[i] == 0
          and weights_left[i] == 0
          and runs_out(estimates[i], weights[i], missed, weights_left.sum()))
    }
}

proof fn dropping_a_month(
  metered: Units,
  estimates: [MonthlyUnits],
  weights: [MonthlyUnits],
  estimates_left: [MonthlyUnits],
  weights_left: [MonthlyUnits],
  month: Size,
) {
  require can_spread(estimates_left, weights_left), month < estimates_left.size
  require only_spent_months_are_gone(metered, estimates, weights, estimates_left, weights_left)
  require runs_out(
    estimates_left[month],
    weights_left[month],
    metered - estimates_left.sum(),
    weights_left.sum(),
  )
  claim 0 < weights_left[month] < weights_left.sum()
  claim only_spent_months_are_gone(
    metered,
    estimates,
    weights,
    estimates_left.with_item_at(month, 0),
    weights_left.with_item_at(month, 0),
  )

  (missed, whole) = (metered - estimates_left.sum(), weights_left.sum())

  // The last month with any weight would take all that was metered, so it can't run out.
  no_weight_means_no_estimate(
    estimates_left.with_item_at(month, 0),
    weights_left.with_item_at(month, 0),
  )
  prove every i in 0..estimates.size {
    if runs_out(estimates[i], weights[i], missed, whole) {
      runs_out(
        estimates[i],
        weights[i],
        metered - estimates_left.with_item_at(month, 0).sum(),
        weights_left.with_item_at(month, 0).sum(),
      )
    }
  } by {
    still_runs_out(
      estimates[i],
      weights[i],
      missed,
      whole,
      metered - estimates_left.with_item_at(month, 0).sum(),
      weights_left.with_item_at(month, 0).sum(),
    )
  }
}

proof fn no_weight_means_no_estimate(estimates: [MonthlyUnits], weights: [MonthlyUnits]) {
  require estimates.size == weights.size
  require every i in 0..weights.size { weights[i] > 0 or estimates[i] == 0 }
  claim weights.sum() > 0 or estimates.sum() == 0

  if weights.size > 0 { no_weight_means_no_estimate(estimates[1..], weights[1..]) }
}

// Dropping a month that runs out only raises the rate at which the rest give back.
proof fn still_runs_out(
  estimate: Int,
  weight: Int,
  missed: Int,
  whole: Int,
  missed_left: Int,
  whole_left: Int,
) {
  require weight >= 0, 0 < whole_left <= whole, runs_out(estimate, weight, missed, whole)
  require runs_out(missed_left - missed, whole - whole_left, missed, whole)
  claim runs_out(estimate, weight, missed_left, whole_left)
}

proof fn rounding_twice(
  missed: Int,
  whole: Int,
  before: Int,
  after: Int,
  weight: Int,
  placed: Int,
  due: Int,
) {
  require after == before + weight
  require -whole < 2 * (placed * whole - missed * before) <= whole
  require -whole < 2 * (due * whole - missed * after) <= whole
  claim is_nearly_its_share(due - placed, weight, missed, whole)
}

proof fn share_is_in_range(estimate: Int, units: Int, weight: Int, missed: Int, whole: Int) {
  require 0 <= weight <= whole, is_nearly_its_share(units, weight, missed, whole)
  require not runs_out(estimate, weight, missed, whole)
  claim estimate + units >= 0
  claim if missed >= 0 { 0 <= units <= missed } else { units <= 0 }
}

proof fn shares_are_even(
  metered: Units,
  estimates: [MonthlyUnits],
  weights: [MonthlyUnits],
  estimates_left: [MonthlyUnits],
  weights_left: [MonthlyUnits],
  corrected: [Units],
) {
  require can_spread(estimates_left, weights_left),
    none_runs_out(metered, estimates_left, weights_left)
  require only_spent_months_are_gone(metered, estimates, weights, estimates_left, weights_left)
  require corrected.size == estimates.size
  require every i in 0..corrected.size {
    is_nearly_its_share(
      corrected[i] - estimates_left[i],
      weights_left[i],
      metered - estimates_left.sum(),
      weights_left.sum(),
    )
  }

  claim every i in 0..corrected.size {
    if metered >= estimates.sum() {
      0 <= corrected[i] - estimates[i] <= metered - estimates.sum()
    } else {
      corrected[i] <= estimates[i]
    }
  }

  claim every i in 0..corrected.size {
    every j in 0..corrected.size {
      corrected[i] == 0
        or takes_no_more(
          corrected[i] - estimates[i],
          weights[i],
          corrected[j] - estimates[j],
          weights[j],
        )
    }
  }

  (missed, whole) = (metered - estimates_left.sum(), weights_left.sum())

  prove every i in 0..corrected.size {
    every j in 0..corrected.size {
      if corrected[i] > 0 {
        takes_no_more(
          corrected[i] - estimates[i],
          weights[i],
          corrected[j] - estimates[j],
          weights[j],
        )
      }
    }
  } by {
    either_side_of_one_rate(
      corrected[i] - estimates[i],
      weights[i],
      corrected[j] - estimates[j],
      weights[j],
      missed,
      whole,
    )
  }
}

proof fn either_side_of_one_rate(
  units: Int,
  weight: Int,
  other_units: Int,
  other_weight: Int,
  missed: Int,
  whole: Int,
) {
  require weight > 0, other_weight >= 0, whole > 0
  require (units - 1) * whole < missed * weight, missed * other_weight < (other_units + 1) * whole
  claim takes_no_more(units, weight, other_units, other_weight)
}
