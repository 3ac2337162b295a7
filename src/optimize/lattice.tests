type Weight = Int where 1 <= it <= 9

fn least_point(axes: [Axis], to_beat: F64, probe: fn([F64]) -> Probe) -> Best? {
  minimize(axes, try relax(axes, F64.infinity(), probe), to_beat, probe)
}

// Make a × b × c at least `need`, at the least weighted sum. Rounding the best fractions often
// gives the wrong answer.
test "it agrees with trying every point" (weights: [Weight; 3], need: u8, is_pinned: Bool) {
  c_high = if is_pinned { 1 } else { 4 }
  var least: Int? = none
  for a in 1..=8 {
    for b in 1..=6 {
      for c in 1..=c_high {
        cost = a * weights[0] + b * weights[1] + c * weights[2]
        if a * b * c > need and cost < (least else 1000) { least = cost }
      }
    }
  }

  axes = [Axis { low: 1, high: 8 }, Axis { low: 1, high: 6 }, Axis { low: 1, high: c_high }]
  best = least_point(axes, F64.infinity(), at => Probe {
    cost: at[0] * F64(weights[0]) + at[1] * F64(weights[1]) + at[2] * F64(weights[2]),
    excess: (F64(need) + 0.5) / (at[0] * at[1] * at[2]) - 1.0,
  })

  expect best?.cost == least.map(cost => F64(cost))
  if best is some(found) {
    expect found.values[0] * found.values[1] * found.values[2] > need
  }
}

test "it finds nothing if only fractions are allowed" {
  between = least_point([Axis { low: 1, high: 9 }], F64.infinity(), at => Probe {
    cost: at[0],
    excess: (at[0] - 4.5).abs() - 0.4,
  })

  expect between is none
}

test "an axis with an offset reaches zero" {
  best = least_point([Axis { low: 0, high: 300, offset: 500.0 }], F64.infinity(), at => Probe {
    cost: 5.0 + at[0],
    excess: 0.0,
  })

  expect best == Best { values: [0], cost: 5.0 }
}

test "a saving under the tolerance is still taken if it's a step away" {
  // The best fractions are near (5.4, 5.4), but (5, 5) is on the steep side of both.
  slight = least_point(
    [Axis { low: 1, high: 9 }, Axis { low: 1, high: 9 }],
    F64.infinity(),
    at => Probe { cost: 1.0 + at.sum(x => max(5.4 - x, (x - 5.4) / 10.0)) * 1e-4, excess: 0.0 },
  )
  expect slight?.values == [6, 6]
}

test "rounding off takes the cheaper side, and not the nearer" {
  axes = [Axis { low: 1, high: 9 }, Axis { low: 1, high: 5 }, Axis { low: 2, high: 2 }]
  rounded = round_off(axes, at => Probe {
    cost: 1.0 + at.sum(x => max(5.4 - x, (x - 5.4) / 10.0)),
    excess: 0.0,
  })

  expect rounded?.values == [6, 5, 2]
}

test "an axis that spoils every branch doesn't hold up the search" {
  // Only the last axis matters, and it's the finest. Below each pair of the others, the search
  // would have 810,000 dead ends to visit.
  axes = [Axis { low: 1, high: 900 }, Axis { low: 1, high: 900 }, Axis { low: 1000, high: 2000 }]
  best = least_point(axes, F64.infinity(), at => Probe {
    cost: 1.0 + (at[2] - 1500.4).abs(),
    excess: 0.0,
  })

  expect best is some(found) and found.values[2] == 1500
}

type Length = Int where 1 <= it <= 1_000_000_000

// The whole of each axis is worth less than the tolerance, so the best fractions may be anywhere on
// it, with a cheaper neighbor at every step from there to its end.
test "the work doesn't grow with the length of an axis" (high: Length, is_rising: Bool) {
  axes = List.filled(each(1, 2, 3), Axis { low: 1, high })
  slope = (if is_rising { 1e-4 } else { -1e-4 }) / F64(high)
  var probes = 0
  best = least_point(axes, F64.infinity(), at => {
    probes += 1
    expect probes <= 2000
    Probe { cost: 1.0 + slope * at.sum(), excess: 0.0 }
  })

  expect best is not none
}

// Every fraction is a hair cheaper than the cost to beat, and no whole point is.
test "a tie with the cost to beat doesn't have it try every point" (high: Length, gap: Weight) {
  to_beat = 1.0 + tolerance * F64(gap) / 10.0
  var probes = 0
  best = least_point(List.filled(each(1, 2, 3), Axis { low: 1, high }), to_beat, at => {
    probes += 1
    expect probes <= 2000
    Probe { cost: if at.all(x => x == x.floor()) { to_beat } else { 1.0 }, excess: 0.0 }
  })

  expect best is none
}
