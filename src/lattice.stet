// Finds the cheapest allowed point whose coordinates are whole numbers, by branch and bound.
//
// No whole point can beat the best fractional one. So we find that, pin one axis to the whole
// number nearest to it, and search the other axes in the same way. Then we move the pin outward on
// each side, until even fractions can't beat the best whole point so far.
import ./ellipsoid { Probe, Range }

// Axes are searched by the logarithm of `value + offset`, because it's ratios that matter to a
// plant. The offset has to keep that sum positive.
pub data Axis { low: Int, high: Int, offset: F64 = 0.0 }

pub data Best { values: List<Int>, cost: F64 }

// A saving of less than this fraction isn't worth searching for.
pub const tolerance = 1e-4

fn Axis.is_free(self) -> Bool { @low < @high }

fn Axis.range(self) -> Range {
  Range { low: (F64(@low) + @offset).ln(), high: (F64(@high) + @offset).ln() }
}

// The value on every axis, given a point that has a logarithm for each free one.
fn values_at(axes: [Axis], point: [F64]) -> List<F64> {
  var values = List<F64>(), next = 0
  for axis in axes {
    if axis.is_free() {
      values.push(point[next].exp() - axis.offset)
      next += 1
    } else {
      values.push(F64(axis.low))
    }
  }

  values
}

type Search { ceiling: F64, best: Best? = none }

// Searches these axes. Returns false if even fractions can't get under the ceiling.
fn Search.explore(edit self, axes: [Axis], probe: fn([F64]) -> Probe) -> Bool {
  box = axes.filter(axis => axis.is_free()).map(axis => axis.range())
  relaxed = ellipsoid.minimize(
    box,
    @ceiling,
    tolerance / 5.0,
    point => probe(values_at(axes, point)),
  ) else return false

  // Rounding costs most where a step is the largest share of the value, so that axis goes first.
  values = values_at(axes, relaxed.point)
  free = List.filled_by(axes.size, i => i).filter(i => axes[i].is_free())
  at = free.min_by(i => values[i] + axes[i].offset) else {
    @best = Best { values: axes.map(axis => axis.low), cost: relaxed.cost }
    @ceiling = relaxed.cost * (1.0 - tolerance)
    return true
  }

  // The pins from `low` to `down`, and from `up` to `high`, are left to try.
  Axis { low, high, offset } = axes[at]
  var down = values[at].floor().to_int_clamped(low, high)
  var up = down + 1, pinned = copy axes
  while (down >= low or up <= high) and relaxed.cost < @ceiling {
    goes_down = up > high or (down >= low and values[at] - F64(down) <= F64(up) - values[at])
    pin = if goes_down { down } else { up }
    pinned[at] = Axis { low: pin, high: pin, offset }
    is_promising = @explore(pinned, probe)
    if goes_down {
      down = if is_promising { down - 1 } else { low - 1 }
    } else {
      up = if is_promising { up + 1 } else { high + 1 }
    }
  }

  true
}

// Returns the cheapest allowed whole point that costs less than `ceiling`, if it finds one.
pub fn minimize(axes: [Axis], ceiling: F64, probe: fn([F64]) -> Probe) -> Best? {
  var search = Search { ceiling }
  _ = search.explore(axes, probe)
  search.best
}
