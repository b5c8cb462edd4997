// Bisection, for tests whose answer changes only once between the two values given.

// Returns the whole number nearest to `wanted` that passes, given that `known` does.
pub fn nearest_int<E>(wanted: Int, known: Int, passes: fn(Int) -> Bool fails E) -> Int {
  if wanted == known or passes(wanted) { return wanted }

  var bad = wanted, good = known
  while (good - bad).abs() > 1 {
    middle = bad + (good - bad) / 2
    if passes(middle) { good = middle } else { bad = middle }
  }

  good
}

// The same for floats that aren't negative. Those are in the same order as their bits, so this
// takes at most 64 tests, and is as precise for tiny values as for large ones.
pub fn nearest(wanted: F64, known: F64, passes: fn(F64) -> Bool) -> F64 {
  require wanted >= 0.0, known >= 0.0

  float_at(nearest_int(rank(wanted), rank(known), at => passes(float_at(at))))
}

fn rank(value: F64) -> Int { Int(value.abs().bits()) }  // `abs` clears the sign of -0.
fn float_at(at: Int) -> F64 { F64.from_bits(u64(at)) }

expect nearest_int(0, 100, n => n >= 37) == 37
expect nearest_int(100, 0, n => n <= 37) == 37
expect nearest_int(50, 0, n => n <= 99) == 50
expect nearest(0.0, 1e9, x => x >= 1e-30) == 1e-30
expect nearest(9.0, 0.0, x => x <= 0.3) == 0.3
