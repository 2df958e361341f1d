// `amount` × `part` ÷ `whole`, to the nearest whole number. A half is rounded up.
pub fn share(amount: Int, part: Int, whole: Int) -> Int {
  require part >= 0, whole > 0
  claim -whole < 2 * (result * whole - amount * part) <= whole
  claim if amount >= 0 { result >= 0 } else { result <= 0 }
  claim if amount >= 0 and part <= whole { result <= amount }
  claim if part == whole { result == amount }
  claim if part == 0 or amount == 0 { result == 0 }

  (2 * amount * part + whole).floor_div(2 * whole)
}

expect share(100, 1, 3) == 33 and share(100, 2, 3) == 67 and share(5, 1, 2) == 3
expect share(-100, 1, 3) == -33 and share(-100, 2, 3) == -67
