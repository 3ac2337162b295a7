// The grid of whole points that `lattice` and `sweep` both search. A point has a value on each
// axis.
//
// Both look first among fractions, by a method that works in a box. The box has a coordinate for
// each free axis, which is a logarithm, because it's ratios that matter to a plant. Only a `Found`
// holds those logarithms. A `Floor` and a `Best` hold the values themselves.
import ./box { Found, Range }

// The box has the logarithm of `value + offset`, so the offset has to keep that sum positive.
pub data Axis { low: Int, high: Int, offset: F64 = 0.0 } where low <= high

// The bottom of a valley, where the free axes may take fractions.
pub data Floor { values: List<F64>, cost: F64 }

// The cheapest whole point that a search has found.
pub data Best { values: List<Int>, cost: F64 }

pub fn Axis.is_free(self) -> Bool { @low < @high }

pub fn Axis.log_of(self, value: F64) -> F64 { (value + @offset).ln() }

pub fn Axis.log_range(self) -> Range {
  Range { low: @log_of(F64(@low)), high: @log_of(F64(@high)) }
}

// The value on every axis, given a logarithm for each free one.
pub fn values_at(axes: [Axis], logs: [F64]) -> List<F64> {
  var values = List<F64>(), next = 0
  for axis in axes {
    if axis.is_free() {
      values.push(logs[next].exp() - axis.offset)
      next += 1
    } else {
      values.push(F64(axis.low))
    }
  }

  values
}

pub fn floor_at(axes: [Axis], found: Found) -> Floor {
  Floor { values: values_at(axes, found.point), cost: found.cost }
}

pub fn is_inside(axes: [Axis], values: [Int]) -> Bool {
  values.size == axes.size and every i in 0..axes.size { axes[i].low <= values[i] <= axes[i].high }
}

// Whether each of the `pinned` axes is a part of the whole one.
pub spec fn narrows(pinned: [Axis], axes: [Axis]) -> Bool {
  pinned.size == axes.size and every i in 0..axes.size {
    axes[i].low <= pinned[i].low and pinned[i].high <= axes[i].high
  }
}

// The same axes, but with the one at `at` going from `low` to `high`.
pub fn narrowed(axes: [Axis], at: Int, low: Int, high: Int) -> List<Axis> {
  var part = copy axes
  part[at] = Axis { ..axes[at], low, high }
  part
}

// The free axis on which a step is the largest share of the value. Rounding costs most there, so
// it's pinned first.
pub fn coarsest(axes: [Axis], values: [F64]) -> Int? {
  claim if result is some(at) { 0 <= at < axes.size and axes[at].is_free() }

  free = List.filled_by(axes.size, i => i).filter(i => axes[i].is_free())
  free.min_by(i => values[i] + axes[i].offset)
}

// The points that are one step away on one axis, or on each of two.
fn neighbors(axes: [Axis], values: [Int]) -> List<List<Int>> {
  claim every point in result { is_inside(axes, point) }

  var found = List<List<Int>>()
  for i in 0..axes.size {
    for step in [-1, 1] {
      var moved = copy values
      moved[i] += step
      found.push(moved)
      for j in 0..i {
        for other_step in [-1, 1] {
          moved[j] = values[j] + other_step
          found.push(moved)
        }

        moved[j] = values[j]
      }
    }
  }

  found.filter(point => is_inside(axes, point))
}

const max_polish_steps = 30

// Moves to cheaper neighbors until there's none. This picks up savings that are under a search's
// tolerance, which a user would otherwise find by trying one more vessel. It goes only so far,
// since on a long axis there can be millions of steps that each save next to nothing.
pub fn polish(axes: [Axis], take start: Best, cost_if_allowed: fn([F64]) -> F64?) -> Best {
  claim if is_inside(axes, start.values) { is_inside(axes, result.values) }

  var best = start
  for _ in 0..max_polish_steps {
    before = best.cost
    for values in take neighbors(axes, best.values) {
      cost = cost_if_allowed(values.map(value => F64(value))) else continue
      if cost < best.cost { best = Best { values, cost } }
    }

    if best.cost == before { break }
  }

  best
}
