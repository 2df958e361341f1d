// Facts about sums that the proofs need.

pub proof fn sum_in_step<A: Exact, B: Exact>(xs: [A], ys: [B], f: fn(A) -> Int, g: fn(B) -> Int) {
  require xs.size == ys.size, every i in 0..xs.size { f(xs[i]) == g(ys[i]) }
  claim xs.sum(f) == ys.sum(g)
  decreases xs.size

  if xs.size > 0 { sum_in_step(xs[1..], ys[1..], f, g) }
}

pub proof fn sum_of_parts<A: Exact>(
  xs: [A],
  whole: fn(A) -> Int,
  f: fn(A) -> Int,
  g: fn(A) -> Int,
) {
  require every x in xs { whole(x) == f(x) + g(x) }
  claim xs.sum(whole) == xs.sum(f) + xs.sum(g)
  decreases xs.size

  if xs.size > 0 { sum_of_parts(xs[1..], whole, f, g) }
}
