// A real reading says how many units the estimates missed, but not when they were used. This file
// decides which months they go in.
import json { Json }
import ./meter { MonthlyUnits, Units }
import ./shares { share }

pub table Method | label: Str {
  days           | "By days"
  season         | "By season"
}

Method is Json

// Corrects the estimates so that they add up to `metered`. Each month takes a share of the missed
// units in proportion to its weight. If the estimates were too high, a month gives units back until
// it has none, and the others give the rest.
pub fn spread(metered: Units, estimates: [MonthlyUnits], weights: [MonthlyUnits]) -> List<Units> {
  require estimates.size == weights.size, weights.sum() > 0
  claim result.size == estimates.size
  claim result.sum() == metered

  // Estimates that were right in total are left as they were.
  claim if estimates.sum() == metered {
    every i in 0..result.size { result[i] == estimates[i] }
  }

  missed = metered - estimates.sum()
  var corrected = List<Units>()
  var placed: Units = 0
  for i in 0..estimates.size {
    invariant corrected.size == i and corrected.sum() == placed
    invariant if i == estimates.size { placed == metered }
    invariant if missed == 0 {
      placed == estimates[..i].sum() and every j in 0..i { corrected[j] == estimates[j] }
    }

    // Rounding the running total, and not each month, means that no unit is lost to rounding.
    due = estimates[..i + 1].sum() + share(missed, weights[..i + 1].sum(), weights.sum())
    units = due.clamp(placed, metered) - placed
    corrected.push(units)
    placed += units
  }

  corrected
}
