const ten_pence = Tariff { old_price: 10, new_price: 10, change_day: 0 }

// Each month from July on was estimated at 100 units, and is out by this many.
fn written_off(months_back: MonthsBack?, missed: [Int]) -> Pence {
  corrections = List.filled_by(missed.size, month => Correction {
    month,
    estimated: 100,
    corrected: 100 + missed[month],
  })

  Terms { months_back }.write_off(missed.size, corrections, ten_pence)
}

test "only the months before the limit are written off" {
  missed = [1, 2, 4, 8]
  expect written_off(1, missed) == 70 and written_off(3, missed) == 10
  expect written_off(each(4, 10), missed) == 0 and written_off(none, missed) == 0
}

test "the longest limit only reaches July, from June" {
  expect written_off(10, [1, 2, 2, 2, 2, 2, 2, 2, 2, 2, 2]) == 10
}

test "no refund is cut" { expect written_off(1, [-1, -2, -4, -8]) == 0 }

// The supplier's corrections all go one way, but what was really used needn't.
test "a write-off is never below zero, or above the catch-up" {
  expect written_off(1, [-5, 20]) == 0
  expect written_off(1, [20, -5]) == 150
  expect written_off(1, [5, -20]) == 0
}
