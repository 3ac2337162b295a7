const no_ceiling = F64.infinity()

fn cube(size: Size) -> List<Range> { List.filled(size, Range { low: -10.0, high: 10.0 }) }

fn bowl(point: [F64], bottom: F64) -> F64 { 1.0 + point.sum(x => (x - bottom) * (x - bottom)) }

test "it finds the bottom of a bowl, or the nearest corner of the box" {
  size = each(1, 2, 10)
  (bottom, least) = each((3.0, 1.0), (11.0, 1.0 + F64(size)))
  found = minimize(cube(size), List.filled(size, -20.0), no_ceiling, at => Sample {
    cost: bowl(at, bottom),
    excesses: [],
  })

  expect found.cost.is_near(least, 1e-5)
}

// Two discs of radius 5, whose centers are `gap` either side of (2, 0).
fn lens(at: [F64], gap: F64) -> Sample {
  excesses = [-gap, gap].map(side => (at[0] - 2.0 - side).hypot(at[1]) - 5.0)
  Sample { cost: 20.0 + at[1], excesses }
}

type Place = Int where -10 <= it <= 10

test "from anywhere, it finds the corner between two limits, even if they only touch" (
  x: Place,
  y: Place,
) {
  gap = each(3.0, 4.9999, 5.0)
  found = minimize(cube(2), [F64(x), F64(y)], no_ceiling, at => lens(at, gap))
  expect found.cost.is_near(20.0 - (25.0 - gap * gap).sqrt(), 1e-3)
  expect lens(found.point, gap).breach() < 1e-7
}

test "if nothing is allowed, it ends at the nearest miss, with an infinite cost" {
  start = [7.0, 7.0]
  miss = minimize(cube(2), start, no_ceiling, at => lens(at, 5.000_001))
  expect miss.cost == no_ceiling and lens(miss.point, 5.000_001).breach() < 2e-6

  (cost, excess) = each((F64.nan(), 0.0), (1.0, F64.infinity()))
  expect minimize(cube(2), start, no_ceiling, _ => Sample { cost, excesses: [excess] }).cost
    == no_ceiling
}

test "it gets under a ceiling exactly if the valley does" {
  (ceiling, is_under) = each((15.999, false), (16.001, true))
  expect (minimize(cube(2), [7.0, 7.0], ceiling, at => lens(at, 3.0)).cost < ceiling) == is_under
}

test "it follows a bent line that has no width to its cheap end" {
  found = minimize(cube(2), [-3.0, 1.0], no_ceiling, at => {
    off = at[1] - at[0].sin()
    Sample { cost: 20.0 - at[0], excesses: [off, -off, at[0] - 4.0] }
  })

  expect found.cost.is_near(16.0, 1e-4)
}

// An exchanger puts such a kink in the energy, where a boost stops being free.
test "it goes along a kink in the cost, in any currency" {
  unit = each(1.0, 1e-200, 1e12)
  found = minimize(cube(2), [-2.0, 5.0], no_ceiling, at => Sample {
    cost: unit * (50.0 + 10.0 * (at[0] - at[1]).abs() + (at[0] - 3.0).powi(2)),
    excesses: [],
    extras: [unit * 20.0 * (at[0] - at[1])],
  })

  expect found.cost < unit * 50.0005
}

// The limit is broken by very little between the two, and the cost falls steeply across that.
test "it stays in a small allowed place, though a cheaper one is near" {
  found = minimize(cube(1), [1.1], no_ceiling, at => Sample {
    cost: at[0].exp(),
    excesses: [1e-3 * (at[0] - 1.0).powi(2) * (at[0] - 0.5) - 1e-8],
  })

  expect found.point[0].is_near(1.0, 0.01)
}
