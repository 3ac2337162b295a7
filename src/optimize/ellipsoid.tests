const no_ceiling = F64.infinity()

fn cube(size: Size) -> List<Range> { List.filled(size, Range { low: -10.0, high: 10.0 }) }

fn bowl(point: [F64], bottom: F64) -> F64 { 1.0 + point.sum(x => (x - bottom) * (x - bottom)) }

test "it finds the bottom of a bowl, or the nearest corner of the box" {
  size = each(0, 1, 2, 6)
  inside = minimize(cube(size), no_ceiling, 1e-6, at => Probe { cost: bowl(at, 3.0), excess: 0.0 })
  expect inside is some(found) and found.cost.is_near(1.0, 1e-5)

  outside =
    minimize(cube(size), no_ceiling, 1e-6, at => Probe { cost: bowl(at, 11.0), excess: 0.0 })
  expect outside is some(found) and found.cost.is_near(1.0 + F64(size), 1e-4)
}

// Two discs of radius 5, whose centers are `gap` either side of (2, 0).
fn lens(at: [F64], gap: F64) -> Probe {
  reach = max((at[0] - 2.0 - gap).hypot(at[1]), (at[0] - 2.0 + gap).hypot(at[1]))
  Probe { cost: 20.0 + at[1], excess: reach - 5.0 }
}

test "it finds the corner between two limits, even if they leave only a sliver" {
  gap = each(3.0, 4.9999)
  found = minimize(cube(2), no_ceiling, 1e-6, at => lens(at, gap)) else panic("nothing was found")
  expect found.cost.is_near(20.0 - (25.0 - gap * gap).sqrt(), 1e-4)
  expect lens(found.point, gap).excess <= 0.0
}

test "it finds nothing if nothing is allowed, or nothing is under the ceiling" {
  expect minimize(cube(2), no_ceiling, 1e-6, at => lens(at, 5.001)) is none
  expect minimize(cube(2), 15.99, 1e-6, at => lens(at, 3.0)) is none
  expect minimize(cube(2), 16.01, 1e-6, at => lens(at, 3.0)) is not none
  expect minimize(cube(2), no_ceiling, 1e-6, _ => Probe { cost: 1.0, excess: F64.nan() }) is none
}
