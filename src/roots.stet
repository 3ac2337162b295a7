// Finds where a function of one number rises through zero.

// Returns a point between `low` and `high` where `f` is within `tolerance` of zero, or else the
// float at which it steps over zero. `f` has to be negative at `low` and positive at `high`, which
// may be infinity.
//
// It takes secant steps from `guess`, the first of them along `slope`. It bisects when a step would
// leave the bracket, and always once the secant has had its chance, so it ends for any `f`.
pub fn find(low: F64, high: F64, guess: F64, slope: F64, tolerance: F64, f: fn(F64) -> F64) -> F64 {
  claim if low <= high { low <= result <= high }

  var below = low, above = high, next = guess
  var last: (F64, F64)? = none
  var steps = 0
  loop {
    invariant if low <= high { low <= below <= above <= high }

    is_trusted = below < next < above and steps < secant_steps
    x = if is_trusted { next } else { split(below, above) }
    if not (below < x < above) { return above }

    y = f(x)
    if y.abs() <= tolerance { return x }
    if y < 0.0 { below = x } else { above = x }

    next = if last is some((last_x, last_y)) {
      x - y * (x - last_x) / (y - last_y)
    } else {
      x - y / slope
    }

    last = (x, y)
    steps += 1
  }
}

const secant_steps = 30

// The middle of a bracket, or if it has no top yet, a point about twice as far out.
fn split(below: F64, above: F64) -> F64 {
  if above.is_finite() { below + (above - below) / 2.0 } else { below + below.abs() + 1.0 }
}

test "a smooth root is found from any guess" {
  guess = each(-5.0, 0.1, 1.4, 99.0, F64.nan())
  expect find(0.0, 100.0, guess, 1.0, 1e-12, x => x * x - 2.0).is_near(F64(2).sqrt(), 1e-11)
}

test "a flat stretch or a jump doesn't stop it" {
  expect find(0.0, 100.0, 1.0, 1.0, 1e-12, x => max(x - 90.0, 0.0) - 1.0).is_near(91.0, 1e-11)
  expect find(0.0, 100.0, 1.0, 1.0, 1e-12, x => if x < 7.0 { -1.0 } else { 1.0 }) == 7.0
}

test "the bracket needs no top" {
  root = find(-5.0, F64.infinity(), -4.0, -1.0, 1e-6, x => max(x - 1e6, 0.0) - 1.0)
  expect root.is_near(1_000_001.0, 1e-6)
}
