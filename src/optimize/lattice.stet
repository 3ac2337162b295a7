// Finds the cheapest allowed whole point in one roomy valley, by branch and bound.
//
// No whole point can beat the best fractional one. So we find that, pin one axis to the whole
// number nearest to it, and search the other axes in the same way. Then we move the pin outward on
// each side, until even fractions can't beat the best whole point so far.
import ./box { Range }
import ./ellipsoid { Probe }
import ./grid { Axis, Best, Floor, is_inside, narrows }

// A saving of less than this fraction isn't worth searching for.
pub const tolerance = 1e-3

// The cheapest allowed point under `ceiling`, if the free axes may take fractions.
pub fn relax(axes: [Axis], ceiling: F64, probe: fn([F64]) -> Probe) -> Floor? {
  settle(axes, try relax_once(axes, ceiling, probe), probe)
}

// The limits aren't convex, so a cut that's made far away can lose the bottom of the valley. We
// look again around each answer, until that saves nothing.
fn settle(axes: [Axis], take start: Floor, probe: fn([F64]) -> Probe) -> Floor {
  var best = start
  loop {
    best =
      relax_near(axes, best.values, best.cost * (1.0 - tolerance / 2.0), probe) else return best
  }
}

fn relax_once(axes: [Axis], ceiling: F64, probe: fn([F64]) -> Probe) -> Floor? {
  relax_within(
    axes,
    axes.filter(axis => axis.is_free()).map(axis => axis.log_range()),
    ceiling,
    probe,
  )
}

// How far `relax_near` looks on each axis, in logarithms. The least is about a quarter of the
// value. When a pin moves one axis, the others may have to move several times as far to make up for
// it.
const least_reach = 0.25
const reach_per_move = 5.0

// Looks only around the answer `before`, where the limits are less likely to mislead the ellipsoid.
// It looks further out if a pin has moved an axis away from that answer.
fn relax_near(axes: [Axis], before: [F64], ceiling: F64, probe: fn([F64]) -> Probe) -> Floor? {
  var moved = 0.0
  for i, axis in axes {
    if not axis.is_free() {
      moved += (axis.log_range().low - axis.log_of(before[i])).abs()
    }
  }

  reach = least_reach + reach_per_move * moved
  var box = List<Range>()
  for i, axis in axes {
    if not axis.is_free() { continue }
    center = axis.log_of(before[i])
    whole = axis.log_range()
    box.push(Range { low: max(whole.low, center - reach), high: min(whole.high, center + reach) })
  }

  relax_within(axes, box, ceiling, probe)
}

fn relax_within(axes: [Axis], box: [Range], ceiling: F64, probe: fn([F64]) -> Probe) -> Floor? {
  found =
    try ellipsoid.minimize(box, ceiling, tolerance / 10.0, at => probe(grid.values_at(axes, at)))
  grid.floor_at(axes, found)
}

type Search {
  all_axes: List<Axis>,
  ceiling: F64,
  best: Best? = none,
  dead_ends: List<Int>,  // for each axis, how often no pin on it was any good
}
  claim if @best is some(best) { is_inside(@all_axes, best.values) }

// If rounding one axis is what spoils every branch, it takes very long to find that out below each
// choice of the others. So the search gives up after this many dead ends on any one axis.
const max_dead_ends = 30

fn Search.is_stuck(self) -> Bool { @dead_ends.any(count => count >= max_dead_ends) }

// Searches these axes, whose best fractional point is `relaxed`.
fn Search.explore(edit self, axes: [Axis], relaxed: Floor, probe: fn([F64]) -> Probe) {
  proved require narrows(axes, @all_axes)
  claim identical(@all_axes, old @all_axes)

  values = relaxed.values
  at = grid.coarsest(axes, values) else {
    whole = Best { values: axes.map(axis => axis.low), cost: relaxed.cost }
    best = grid.polish(@all_axes, whole, near => probe(near).cost_if_allowed())
    @ceiling = best.cost * (1.0 - tolerance)
    @best = best
    return
  }

  // The pins from `low` to `down`, and from `up` to `high`, are left to try.
  Axis { low, high, offset } = axes[at]
  var down = values[at].floor().to_int_clamped(low, high)
  var up = down + 1, pinned = copy axes, is_dead_end = true
  while (down >= low or up <= high) and relaxed.cost < @ceiling and not @is_stuck() {
    goes_down = up > high or (down >= low and values[at] - F64(down) <= F64(up) - values[at])
    pin = if goes_down { down } else { up }
    pinned[at] = Axis { low: pin, high: pin, offset }
    branch = relax_near(pinned, values, @ceiling, probe)
    if branch is some(found) { @explore(pinned, found, probe) }
    is_promising = branch is not none
    if is_promising { is_dead_end = false }
    if goes_down {
      down = if is_promising { down - 1 } else { low - 1 }
    } else {
      up = if is_promising { up + 1 } else { high + 1 }
    }
  }

  if is_dead_end { @dead_ends[at] += 1 }
}

// Returns the cheapest allowed whole point in the valley whose best fractions are `relaxed`, if it
// finds one that beats `to_beat` by more than the tolerance. Settling a closer tie could mean
// trying every point.
pub fn minimize(axes: [Axis], relaxed: Floor, to_beat: F64, probe: fn([F64]) -> Probe) -> Best? {
  claim if result is some(best) { is_inside(axes, best.values) }

  ceiling = to_beat * (1.0 - tolerance)
  if relaxed.cost >= ceiling { return none }

  var search = Search { all_axes: axes, ceiling, dead_ends: List.filled(axes.size, 0) }
  search.explore(axes, relaxed, probe)
  search.best
}

// A good whole point, in a time that doesn't depend on luck. It rounds one axis after another to
// the cheaper side, and never goes back.
pub fn round_off(axes: [Axis], probe: fn([F64]) -> Probe) -> Best? {
  claim if result is some(best) { is_inside(axes, best.values) }

  var pinned = copy axes, relaxed = try relax_once(axes, F64.infinity(), probe)
  loop {
    invariant narrows(pinned, axes)

    at = grid.coarsest(pinned, relaxed.values) else break
    Axis { low, high, offset } = pinned[at]
    down = relaxed.values[at].floor().to_int_clamped(low, high - 1)
    var sides = List<(Axis, Floor)>()
    for pin in [down, down + 1] {
      pinned[at] = Axis { low: pin, high: pin, offset }
      if relax_near(pinned, relaxed.values, F64.infinity(), probe) is some(found) {
        sides.push((pinned[at], found))
      }
    }

    (axis, found) = try sides.min_by(side => side.1.cost)
    pinned[at] = axis
    relaxed = found
  }

  Best { values: pinned.map(axis => axis.low), cost: relaxed.cost }
}
