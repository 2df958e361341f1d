// A real reading says how many units the estimates missed, but not when they were used. This file
// decides which months they go in.
import json { Json }
import ./calendar { month_count }
import ./meter { MonthlyUnits, Units }
import ./shares { share }

part proofs/spreading

pub table Method | label: Str {
  days           | "By days"
  season         | "By season"
}

Method is Json

// Corrects the estimates so that they add up to `metered`. Each month takes a share of the missed
// units in proportion to its weight. If the estimates were too high, a month gives units back until
// it has none, and the others share the rest by their weights.
pub fn spread(metered: Units, estimates: [MonthlyUnits], weights: [MonthlyUnits]) -> List<Units> {
  proved require can_spread(estimates, weights)
  claim never panics
  claim terminates
  claim result.size == estimates.size
  claim result.sum() == metered

  // Estimates that were right in total are left as they were.
  claim if estimates.sum() == metered {
    every i in 0..result.size { result[i] == estimates[i] }
  }

  // No month is corrected against the direction of the whole.
  claim every i in 0..result.size {
    if metered >= estimates.sum() { result[i] >= estimates[i] } else { result[i] <= estimates[i] }
  }

  // Only a month that has run out gives back less than its share.
  claim every i in 0..result.size {
    every j in 0..result.size {
      result[i] == 0
        or takes_no_more(result[i] - estimates[i], weights[i], result[j] - estimates[j], weights[j])
    }
  }

  // A month that runs out leaves more for the others to give, so one of those may run out next.
  var estimates_left: List<MonthlyUnits> = copy estimates
  var weights_left: List<MonthlyUnits> = copy weights
  while first_to_run_out(metered, estimates_left, weights_left) is some(month) {
    // Some month is always left to take a share.
    invariant can_spread(estimates_left, weights_left)

    // A month that has been set aside never has to be brought back.
    invariant only_spent_months_are_gone(metered, estimates, weights, estimates_left, weights_left)
    decreases weights_left.sum()

    proof dropping_a_month(metered, estimates, weights, estimates_left, weights_left, month)
    estimates_left[month] = 0
    weights_left[month] = 0
  }

  corrected = share_out(metered, estimates_left, weights_left)
  proof shares_are_even(metered, estimates, weights, estimates_left, weights_left, corrected)
  corrected
}

// A month with no weight takes no share, so it mustn't have an estimate to give back.
pub spec fn can_spread(estimates: [MonthlyUnits], weights: [MonthlyUnits]) -> Bool {
  estimates.size == weights.size <= month_count
    and weights.sum() > 0
    and every i in 0..weights.size { weights[i] > 0 or estimates[i] == 0 }
}

// For its weight, one month takes no more units than another, but for less than a unit of rounding
// in each. Units that are given back count as negative.
pub spec fn takes_no_more(units: Int, weight: Int, other_units: Int, other_weight: Int) -> Bool {
  (units - 1) * other_weight < (other_units + 1) * weight
}

// Whether a month's share of the units to give back is more than its estimate.
spec fn runs_out(estimate: Int, weight: Int, missed: Int, whole: Int) -> Bool {
  estimate * whole + missed * weight < 0
}

spec fn is_nearly_its_share(units: Int, weight: Int, missed: Int, whole: Int) -> Bool {
  -whole < units * whole - missed * weight < whole
}

fn first_to_run_out(metered: Units, estimates: [MonthlyUnits], weights: [MonthlyUnits]) -> Size? {
  proved require estimates.size == weights.size <= month_count
  claim never panics
  claim if result is some(i) {
    i < estimates.size
      and runs_out(estimates[i], weights[i], metered - estimates.sum(), weights.sum())
  } else {
    none_runs_out(metered, estimates, weights)
  }

  (missed, whole) = (metered - estimates.sum(), weights.sum())
  for i in 0..estimates.size {
    if estimates[i] * whole + missed * weights[i] < 0 { return i }
  }

  none
}

spec fn none_runs_out(metered: Units, estimates: [MonthlyUnits], weights: [MonthlyUnits]) -> Bool {
  estimates.size == weights.size and every i in 0..estimates.size {
    not runs_out(estimates[i], weights[i], metered - estimates.sum(), weights.sum())
  }
}

fn share_out(metered: Units, estimates: [MonthlyUnits], weights: [MonthlyUnits]) -> List<Units> {
  proved require can_spread(estimates, weights), none_runs_out(metered, estimates, weights)
  claim never panics
  claim result.size == estimates.size and result.sum() == metered
  claim every i in 0..result.size {
    is_nearly_its_share(
      result[i] - estimates[i],
      weights[i],
      metered - estimates.sum(),
      weights.sum(),
    )
  }

  (missed, whole) = (metered - estimates.sum(), weights.sum())
  var corrected = List<Units>(), placed = 0
  for i in 0..estimates.size {
    invariant placed == share(missed, weights[..i].sum(), whole)
    invariant corrected.size == i and corrected.sum() == estimates[..i].sum() + placed
    invariant every j in 0..i {
      is_nearly_its_share(corrected[j] - estimates[j], weights[j], missed, whole)
    }

    // Rounding the running total, and not each month, means that no unit is lost to rounding.
    due = share(missed, weights[..i + 1].sum(), whole)
    proof rounding_twice(
      missed,
      whole,
      weights[..i].sum(),
      weights[..i + 1].sum(),
      weights[i],
      placed,
      due,
    )
    proof share_is_in_range(estimates[i], due - placed, weights[i], missed, whole)
    corrected.push(estimates[i] + due - placed)
    placed = due
  }

  corrected
}
