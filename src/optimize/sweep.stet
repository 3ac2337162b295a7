// Looks through all of a region for a whole point that beats a given cost, by branch and bound.
//
// Each part of the region is split in three along one axis: the whole number that looks best, all
// that's below it, and all that's above. So no point is lost, however oddly the allowed ones lie. A
// part is given up only if no descent, from any of several starts, finds even fractions in it that
// are cheap enough.
import ./box { Range }
import ./descent { Sample }
import ./grid { Axis, Best, Floor, is_inside, narrowed, narrows }

// A saving of less than this fraction isn't searched for. The rest of 0.1% is for a descent's
// error.
pub const tolerance = 9e-4

// The axes from `counted.0` up to `counted.1` count things whose total matters more than any one of
// them does. There may be millions of ways to share a total that's no good, so it's split too.
pub data Region { axes: List<Axis>, counted: (Size, Size) }

fn Region.total(self, values: [F64]) -> F64 { values[@counted.0..@counted.1].sum() }

// The region's axes, and then one for the total.
fn Region.whole(self) -> List<Axis> {
  claim result.size == @axes.size + 1 and identical(result[..@axes.size], @axes[..])

  counted = @axes[@counted.0..@counted.1]
  @axes + [Axis { low: counted.sum(axis => axis.low), high: counted.sum(axis => axis.high) }]
}

// The fractions that `start` leads to in this part of the whole. See `descent.minimize`.
fn Region.descend(
  self,
  part: [Axis],
  start: [F64],
  ceiling: F64,
  sample: fn([F64]) -> Sample,
) -> Floor {
  axes = part[..@axes.size]
  Axis { low, high, .. } = part[@axes.size]
  var box = List<Range>(), logs = List<F64>()
  for i, axis in axes {
    if not axis.is_free() { continue }
    box.push(axis.log_range())
    logs.push(axis.log_of(start[i]))
  }

  found = descent.minimize(box, logs, ceiling, at => {
    values = grid.values_at(axes, at)
    total = @total(values)
    var seen = sample(values)
    seen.excesses.extend([F64(low) / total - 1.0, 1.0 - F64(high) / total])
    seen
  })

  grid.floor_at(axes, found)
}

// In trials, no valley was more than 4% deeper than the deepest that the first starts led to.
const within_reach = 1.05

// Descents into one valley end at slightly different costs. So floors whose costs are within this
// factor are taken for the same one, and it's searched only once.
const same_valley = 1.0001

// The bottom of each valley that's under `to_beat`, as found from `starts` and then from the
// `others` of the deepest.
pub fn Region.floors(
  self,
  starts: [List<F64>],
  to_beat: F64,
  others: fn([F64]) -> List<List<F64>>,
  sample: fn([F64]) -> Sample,
) -> List<Floor> {
  whole = @whole()
  var ends = starts.map(start => @descend(whole, start, to_beat * within_reach, sample))
  deepest = ends.min_by(end => end.cost) else return []
  if deepest.cost.is_finite() and deepest.cost >= to_beat * within_reach { return [] }
  for start in elsewhere(@axes, deepest.values, others) {
    ends.push(@descend(whole, start, to_beat, sample))
  }

  var distinct = List<Floor>()
  for floor in ends.filter(end => end.cost < to_beat).sorted_by(end => end.cost) {
    if not distinct.any(kept => floor.cost <= kept.cost * same_valley) { distinct.push(floor) }
  }

  distinct
}

// The `others` of a point, without those that the ends of the axes make the same.
fn elsewhere(axes: [Axis], point: [F64], others: fn([F64]) -> List<List<F64>>) -> List<List<F64>> {
  var starts: List<List<F64>> = [clamped(axes, point)]
  for start in others(point) { starts.push_unique(clamped(axes, start)) }
  starts.split_off(1)
}

fn clamped(axes: [Axis], point: [F64]) -> List<F64> {
  List.filled_by(point.size, i => point[i].clamp(F64(axes[i].low), F64(axes[i].high)))
}

// Below this, one more or less of a thing can be a valley of its own.
const few = 10.0

// Some allowed fractions under `ceiling` in this part, if any start leads to them.
fn Region.any_floor(
  self,
  part: [Axis],
  near: [F64],
  ceiling: F64,
  others: fn([F64]) -> List<List<F64>>,
  sample: fn([F64]) -> Sample,
) -> Floor? {
  end = @descend(part, near, ceiling, sample)
  if end.cost < ceiling { return end }

  // Where that ended suits the part better than `near`, so the other starts are taken from there.
  for start in elsewhere(part, end.values, others) {
    found = @descend(part, start, ceiling, sample)
    if found.cost < ceiling { return found }
  }

  at = try grid.coarsest(part[..@axes.size], end.values)
  if end.values[at] + part[at].offset >= few { return none }

  Axis { low, high, .. } = part[at]
  down = end.values[at].floor().to_int_clamped(low, high - 1)
  for value in [down, down + 1] {
    found = @descend(narrowed(part, at, value, value), end.values, ceiling, sample)
    if found.cost < ceiling { return found }
  }

  none
}

// A whole number on an axis, and the least that the part costs with it.
data Pin { axis: Int, value: Int, cost: F64 }

// A descent ends near a whole number, and not on it. This near counts as on it.
const nearly_whole = 1e-4

// A pin has to cost this many times another to be the harder, or a descent's error would choose.
const clearly_harder = 1.00001

// No cost is negative.
const below_any_cost = -1.0

// The better of the whole numbers on each side of `floor`, on the axis where that costs most. If
// rounding spoils a part, this finds it out soonest. A tie goes to the coarser axis.
fn Region.hardest_pin(
  self,
  part: [Axis],
  floor: Floor,
  ceiling: F64,
  sample: fn([F64]) -> Sample,
) -> Pin? {
  claim if result is some(pin) {
    0 <= pin.axis < part.size and part[pin.axis].low <= pin.value <= part[pin.axis].high
  }

  values = floor.values + [@total(floor.values)]
  free = List.filled_by(part.size, i => i).filter(i => part[i].is_free())
  var hardest: Pin? = none
  for axis in free.sorted_by(i => values[i] + part[i].offset) {
    Axis { low, high, .. } = part[axis]
    nearest = values[axis].round().to_int_clamped(low, high)
    further = (nearest + if values[axis] < F64(nearest) { -1 } else { 1 }).clamp(low, high)
    is_whole = values[axis].is_near(F64(nearest), nearly_whole)
    to_pass = (hardest?.cost else below_any_cost) * clearly_harder

    var pin = Pin { axis, value: nearest, cost: if is_whole { floor.cost } else { F64.infinity() } }
    for value in [nearest, further] {
      if is_whole or pin.cost <= to_pass and pin.cost.is_finite() { break }
      side = @descend(narrowed(part, axis, value, value), floor.values, ceiling, sample)
      if side.cost < min(pin.cost, ceiling) { pin = Pin { axis, value, cost: side.cost } }
    }

    if pin.cost > to_pass { hardest = pin }
    if not pin.cost.is_finite() { break }
  }

  hardest
}

// A part that's still to be searched from `near`. The one with the least `promise` goes first.
data Part { axes: List<Axis>, near: List<F64>, promise: F64 }

// Returns the cheapest allowed whole point, if it beats `to_beat` by more than the tolerance. The
// search begins in the valley of `first`, and `others` gives starts that may lead to other valleys.
pub fn Region.minimize(
  self,
  first: Floor,
  to_beat: F64,
  others: fn([F64]) -> List<List<F64>>,
  sample: fn([F64]) -> Sample,
) -> Best? {
  claim if result is some(best) { is_inside(@axes, best.values) }

  var ceiling = to_beat * (1.0 - tolerance), best: Best? = none
  if first.cost >= ceiling { return none }

  var waiting: List<Part> = [Part { axes: @whole(), near: first.values, promise: first.cost }]
  while waiting.find_min_by(part => part.promise) is some(next) {
    invariant every part in waiting { narrows(part.axes, @whole()) }

    Part { axes, near, .. } = waiting.swap_remove(next)
    floor = @any_floor(axes, near, ceiling, others, sample) else continue
    pin = @hardest_pin(axes, floor, ceiling, sample) else {
      // A descent lets a rounding error pass, and an answer mustn't.
      if sample(floor.values).breach() > 0.0 { continue }
      values = axes[..@axes.size].map(axis => axis.low)
      polished =
        grid.polish(@axes, Best { values, cost: floor.cost }, at => sample(at).cost_if_allowed())
      ceiling = polished.cost * (1.0 - tolerance)
      best = polished
      continue
    }

    Axis { low, high, .. } = axes[pin.axis]
    promise = min(pin.cost, ceiling)
    for (from, to) in [(low, pin.value - 1), (pin.value + 1, high)] {
      if from > to { continue }
      waiting.push(Part { axes: narrowed(axes, pin.axis, from, to), near: floor.values, promise })
    }

    // The pinned part goes next, so that whole points turn up early and lower the ceiling.
    pinned = narrowed(axes, pin.axis, pin.value, pin.value)
    waiting.push(Part { axes: pinned, near: floor.values, promise: below_any_cost })
  }

  best
}
