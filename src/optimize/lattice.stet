// Finds the cheapest allowed whole point in one roomy valley, by branch and bound.
//
// No whole point can beat the best fractional one. So we find that, pin one axis to the whole
// number nearest to it, and search the other axes in the same way. Then we move the pin outward on
// each side, until even fractions can't beat the best whole point so far.
import ./ellipsoid { Found, Probe, Range }

// Axes are searched by the logarithm of `value + offset`, because it's ratios that matter to a
// plant. The offset has to keep that sum positive.
pub data Axis { low: Int, high: Int, offset: F64 = 0.0 } where low <= high

pub data Best { values: List<Int>, cost: F64 }

// A saving of less than this fraction isn't worth searching for.
pub const tolerance = 1e-3

pub fn Axis.is_free(self) -> Bool { @low < @high }

pub fn Axis.range(self) -> Range {
  Range { low: (F64(@low) + @offset).ln(), high: (F64(@high) + @offset).ln() }
}

// The value on every axis, given a point that has a logarithm for each free one.
pub fn values_at(axes: [Axis], point: [F64]) -> List<F64> {
  var values = List<F64>(), next = 0
  for axis in axes {
    if axis.is_free() {
      values.push(point[next].exp() - axis.offset)
      next += 1
    } else {
      values.push(F64(axis.low))
    }
  }

  values
}

// The cheapest allowed point under `ceiling`, if the free axes may take fractions.
pub fn relax(axes: [Axis], ceiling: F64, probe: fn([F64]) -> Probe) -> Found? {
  settle(axes, try relax_once(axes, ceiling, probe), probe)
}

// The limits aren't convex, so a cut that's made far away can lose the bottom of the valley. We
// look again around each answer, until that saves nothing.
fn settle(axes: [Axis], take start: Found, probe: fn([F64]) -> Probe) -> Found {
  var best = start
  loop {
    best = relax_near(axes, best.point, best.cost * (1.0 - tolerance / 2.0), probe) else return best
  }
}

fn relax_once(axes: [Axis], ceiling: F64, probe: fn([F64]) -> Probe) -> Found? {
  relax_within(axes, axes.filter(axis => axis.is_free()).map(axis => axis.range()), ceiling, probe)
}

// Looks only around the answer `before`, where the limits are less likely to mislead the ellipsoid.
// It looks further out if a pin has moved an axis away from that answer.
fn relax_near(axes: [Axis], before: [F64], ceiling: F64, probe: fn([F64]) -> Probe) -> Found? {
  var moved = 0.0
  for i, axis in axes {
    if not axis.is_free() {
      moved += (axis.range().low - (before[i] + axis.offset).ln()).abs()
    }
  }

  reach = 0.25 + 5.0 * moved
  var box = List<Range>()
  for i, axis in axes {
    if not axis.is_free() { continue }
    center = (before[i] + axis.offset).ln()
    whole = axis.range()
    box.push(Range { low: max(whole.low, center - reach), high: min(whole.high, center + reach) })
  }

  relax_within(axes, box, ceiling, probe)
}

fn relax_within(axes: [Axis], box: [Range], ceiling: F64, probe: fn([F64]) -> Probe) -> Found? {
  found = try ellipsoid.minimize(box, ceiling, tolerance / 10.0, at => probe(values_at(axes, at)))
  Found { point: values_at(axes, found.point), cost: found.cost }
}

// The free axis on which a step is the largest share of the value. Rounding costs most there, so
// it's pinned first.
pub fn coarsest(axes: [Axis], values: [F64]) -> Int? {
  claim if result is some(at) { 0 <= at < axes.size and axes[at].is_free() }

  free = List.filled_by(axes.size, i => i).filter(i => axes[i].is_free())
  free.min_by(i => values[i] + axes[i].offset)
}

// The points that are one step away on one axis, or on each of two.
fn neighbors(axes: [Axis], values: [Int]) -> List<List<Int>> {
  claim every point in result { is_inside(axes, point) }

  var found = List<List<Int>>()
  for i in 0..axes.size {
    for step in [-1, 1] {
      var moved = copy values
      moved[i] += step
      found.push(moved)
      for j in 0..i {
        for other_step in [-1, 1] {
          moved[j] = values[j] + other_step
          found.push(moved)
        }

        moved[j] = values[j]
      }
    }
  }

  found.filter(point => is_inside(axes, point))
}

pub fn is_inside(axes: [Axis], values: [Int]) -> Bool {
  values.size == axes.size and every i in 0..axes.size { axes[i].low <= values[i] <= axes[i].high }
}

// Whether each of the `pinned` axes is a part of the whole one.
pub spec fn narrows(pinned: [Axis], axes: [Axis]) -> Bool {
  pinned.size == axes.size and every i in 0..axes.size {
    axes[i].low <= pinned[i].low and pinned[i].high <= axes[i].high
  }
}

// Moves to cheaper neighbors until there's none. This picks up savings that are under the
// tolerance, which a user would otherwise find by trying one more vessel. It goes only so far,
// since on a long axis there can be millions of steps that each save next to nothing.
pub fn polish(axes: [Axis], take start: Best, probe: fn([F64]) -> Probe) -> Best {
  claim if is_inside(axes, start.values) { is_inside(axes, result.values) }

  var best = start
  for _ in 0..max_polish_steps {
    before = best.cost
    for values in take neighbors(axes, best.values) {
      Probe { cost, excess } = probe(values.map(value => F64(value)))
      if excess <= 0.0 and cost < best.cost { best = Best { values, cost } }
    }

    if best.cost == before { break }
  }

  best
}

const max_polish_steps = 30

type Search {
  all_axes: List<Axis>,
  ceiling: F64,
  best: Best? = none,
  dead_ends: List<Int>,  // for each axis, how often no pin on it was any good
}
  claim if @best is some(best) { is_inside(@all_axes, best.values) }

// Whether to give up. If rounding one axis is what spoils every branch, it takes very long to find
// that out below each choice of the others.
fn Search.is_stuck(self) -> Bool { @dead_ends.any(count => count >= 30) }

// Searches these axes, whose best fractional point is `relaxed`.
fn Search.explore(edit self, axes: [Axis], relaxed: Found, probe: fn([F64]) -> Probe) {
  proved require narrows(axes, @all_axes)
  claim identical(@all_axes, old @all_axes)

  values = relaxed.point
  at = coarsest(axes, values) else {
    best = polish(@all_axes, Best { values: axes.map(axis => axis.low), cost: relaxed.cost }, probe)
    @ceiling = best.cost * (1.0 - tolerance)
    @best = best
    return
  }

  // The pins from `low` to `down`, and from `up` to `high`, are left to try.
  Axis { low, high, offset } = axes[at]
  var down = values[at].floor().to_int_clamped(low, high)
  var up = down + 1, pinned = copy axes, is_dead_end = true
  while (down >= low or up <= high) and relaxed.cost < @ceiling and not @is_stuck() {
    goes_down = up > high or (down >= low and values[at] - F64(down) <= F64(up) - values[at])
    pin = if goes_down { down } else { up }
    pinned[at] = Axis { low: pin, high: pin, offset }
    branch = relax_near(pinned, values, @ceiling, probe)
    if branch is some(found) { @explore(pinned, found, probe) }
    is_promising = branch is not none
    if is_promising { is_dead_end = false }
    if goes_down {
      down = if is_promising { down - 1 } else { low - 1 }
    } else {
      up = if is_promising { up + 1 } else { high + 1 }
    }
  }

  if is_dead_end { @dead_ends[at] += 1 }
}

// Returns the cheapest allowed whole point in the valley whose best fractions are `relaxed`, if it
// finds one that beats `to_beat` by more than the tolerance. Settling a closer tie could mean
// trying every point.
pub fn minimize(axes: [Axis], relaxed: Found, to_beat: F64, probe: fn([F64]) -> Probe) -> Best? {
  claim if result is some(best) { is_inside(axes, best.values) }

  ceiling = to_beat * (1.0 - tolerance)
  if relaxed.cost >= ceiling { return none }

  var search = Search { all_axes: axes, ceiling, dead_ends: List.filled(axes.size, 0) }
  search.explore(axes, relaxed, probe)
  search.best
}

// A good whole point, in a time that doesn't depend on luck. It rounds one axis after another to
// the cheaper side, and never goes back.
pub fn round_off(axes: [Axis], probe: fn([F64]) -> Probe) -> Best? {
  claim if result is some(best) { is_inside(axes, best.values) }

  var pinned = copy axes, relaxed = try relax_once(axes, F64.infinity(), probe)
  loop {
    invariant narrows(pinned, axes)

    at = coarsest(pinned, relaxed.point) else break
    Axis { low, high, offset } = pinned[at]
    down = relaxed.point[at].floor().to_int_clamped(low, high - 1)
    var sides = List<(Axis, Found)>()
    for pin in [down, down + 1] {
      pinned[at] = Axis { low: pin, high: pin, offset }
      if relax_near(pinned, relaxed.point, F64.infinity(), probe) is some(found) {
        sides.push((pinned[at], found))
      }
    }

    (axis, found) = try sides.min_by(side => side.1.cost)
    pinned[at] = axis
    relaxed = found
  }

  Best { values: pinned.map(axis => axis.low), cost: relaxed.cost }
}
