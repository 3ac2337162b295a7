type Weight = Int where 1 <= it <= 9

// Searches from the low corner and the high one, with the middle and both corners as other starts.
fn least_point(region: Region, to_beat: F64, sample: fn([F64]) -> Sample) -> Best? {
  corners = [region.axes.map(axis => F64(axis.low)), region.axes.map(axis => F64(axis.high))].list()
  floor = try region.floors(corners, to_beat, _ => [], sample).first()
  region.minimize(floor, to_beat, _ => corners, sample)
}

fn counts(highs: [Int]) -> Region {
  Region { axes: highs.map(high => Axis { low: 1, high }), counted: (0, highs.size) }
}

// Make a × b × c at least `need`, at the least weighted sum. The best may be exactly on that limit.
test "it agrees with trying every point" (weights: [Weight; 3], need: u8, is_pinned: Bool) {
  c_high = if is_pinned { 1 } else { 4 }
  var least: Int? = none
  for a in 1..=8 {
    for b in 1..=6 {
      for c in 1..=c_high {
        cost = a * weights[0] + b * weights[1] + c * weights[2]
        if a * b * c >= need and cost < (least else 1000) { least = cost }
      }
    }
  }

  best = least_point(counts([8, 6, c_high]), F64.infinity(), at => Sample {
    cost: at[0] * F64(weights[0]) + at[1] * F64(weights[1]) + at[2] * F64(weights[2]),
    excesses: [F64(need) / (at[0] * at[1] * at[2]) - 1.0],
  })

  expect best?.cost == least.map(cost => F64(cost))
  if best is some(found) {
    expect found.values[0] * found.values[1] * found.values[2] >= need
  }
}

test "it finds nothing if only fractions are allowed, or a point that's a hair past a limit" {
  (middle, room) = each((4.5, 0.4), (4.0, -1e-12))
  best = least_point(counts([9]), F64.infinity(), at => Sample {
    cost: at[0],
    excesses: [at[0] - middle - room, middle - room - at[0]],
  })

  expect best is none
}

test "it finds the one whole point on a line, however far that is from the best fractions" {
  best = least_point(counts([40, 40]), F64.infinity(), at => {
    off = (37.0 * at[0] - 31.0 * at[1]) / 1000.0
    Sample { cost: at.sum(), excesses: [off, -off] }
  })

  expect best?.values == [31, 37]
}

test "if a valley has no whole point, it goes on to another that's cut off from it" {
  best = least_point(counts([9]), F64.infinity(), at => Sample {
    cost: at[0],
    excesses: [min((at[0] - 1.5).powi(2), (at[0] - 8.0).powi(2)) - 0.01],
  })

  expect best?.values == [8]
}

test "a valley is listed once, however many starts lead to it" {
  floors = counts([9]).floors(
    [[1.0], [2.0], [3.0]],
    F64.infinity(),
    _ => [[8.5], [20.0]],
    at => Sample {
      cost: min(2.0 + (at[0] - 2.5).powi(2), 1.0 + (at[0] - 8.0).powi(2)),
      excesses: [],
    },
  )

  expect floors.map(floor => floor.cost.to_fixed(3)) == ["1.000", "2.000"]
}

type Length = Int where 1000 <= it <= 1_000_000_000

// Only one axis, or only the total, matters, and the fractions there are far cheaper.
test "the work doesn't grow with the ways to round what doesn't matter" (
  high: Length,
  is_total: Bool,
) {
  var samples = 0
  best = least_point(counts([high, high, high]), F64.infinity(), at => {
    samples += 1
    expect samples <= 5000
    value = if is_total { at.sum() } else { at[2] }
    Sample { cost: (value / 900.0).powi(10), excesses: [900.4 / value - 1.0] }
  })

  expect best is some(found) and found.cost == (901.0 / 900.0).powi(10)
}

test "a saving under the tolerance isn't searched for" {
  (to_beat, is_beaten) = each((3.002, false), (3.003, true))
  best = least_point(counts([9]), to_beat, at => Sample { cost: at[0], excesses: [2.5 - at[0]] })
  expect (best is not none) == is_beaten
}
