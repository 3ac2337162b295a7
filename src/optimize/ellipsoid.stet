// Finds the cheapest allowed point in a box, by the ellipsoid method.
//
// It keeps an ellipsoid around the answer. Each step looks at the center, throws away the half that
// is costlier or further past a limit, and wraps a smaller ellipsoid around the rest. The best
// plant lies in a corner between several limits, where a search that walks downhill gets stuck.
// This one doesn't, and it needs no allowed point to start from. It does assume a single valley.
import ./box { Found, Range }
import ./vector { dot }

// A point is allowed if its `excess` isn't above zero. An allowed point's cost isn't negative.
pub data Probe { cost: F64, excess: F64 }

pub fn Probe.cost_if_allowed(self) -> F64? {
  if @excess <= 0.0 { @cost } else { none }
}

// The points `center + axes × u`, for each vector u no longer than 1.
type Ellipsoid { center: List<F64>, axes: List<List<F64>> }

fn Ellipsoid.around(box: [Range]) -> Ellipsoid {
  to_corner = F64(box.size).sqrt()
  var axes = List.filled(box.size, List.filled(box.size, 0.0))
  for i, range in box { axes[i][i] = (range.high - range.low) / 2.0 * to_corner }

  Ellipsoid { center: box.map(range => (range.low + range.high) / 2.0), axes }
}

// The squares of very small numbers round to 0, but the careful way is slower.
fn length(vector: [F64]) -> F64 {
  var total = dot(vector, vector).sqrt()
  if total < 1e-100 {
    total = 0.0
    for x in vector { total = total.hypot(x) }
  }

  total
}

// Keeps the half that is downhill along `slope`. Returns how far a plane of that slope fell from
// the old center to the old edge. If that isn't positive, the ellipsoid is of no further use.
fn Ellipsoid.cut(edit self, slope: [F64]) -> F64 {
  var direction = List.filled(slope.size, 0.0)
  for i, row in @axes {
    for j, x in row { direction[j] += x * slope[i] }
  }

  fall = length(direction)
  for edit x in direction { x /= fall }

  n = F64(slope.size)
  along = n / (n + 1.0)
  across = if slope.size > 1 { n / (n * n - 1.0).sqrt() } else { 0.0 }
  for i in 0..slope.size {
    shift = dot(@axes[i], direction)
    @center[i] -= shift / (n + 1.0)
    for j, x in direction {
      @axes[i][j] = across * @axes[i][j] + (along - across) * shift * x
    }
  }

  fall
}

// The slope of `f` at `point`, where its value is `here`.
fn slope_at(point: [F64], here: F64, f: fn([F64]) -> F64) -> List<F64> {
  step = 1e-6
  var moved = copy point, slope = List<F64>()
  for i, x in point {
    moved[i] = x + step
    slope.push((f(moved) - here) / step)
    moved[i] = x
  }

  slope
}

// How far the point is outside the box, and the way out. It's none for a point inside.
fn overhang(box: [Range], point: [F64]) -> (F64, List<F64>)? {
  for i, range in box {
    if range.low <= point[i] <= range.high { continue }
    var slope = List.filled(box.size, 0.0)
    slope[i] = if point[i] > range.high { 1.0 } else { -1.0 }
    return (max(point[i] - range.high, range.low - point[i]), slope)
  }

  none
}

// A convex function never falls below its tangent plane. Ours are only roughly convex, so before
// giving up on an ellipsoid we allow for this many times the plane's fall.
const caution = 2.0

// Returns the cheapest allowed point that costs less than `ceiling`, to within the fraction
// `tolerance` of its cost, or none if it finds no such point.
pub fn minimize(box: [Range], ceiling: F64, tolerance: F64, probe: fn([F64]) -> Probe) -> Found? {
  var ellipsoid = Ellipsoid.around(box), best: Found? = none, goal = ceiling

  // That's enough steps to shrink every axis far below a float's precision.
  for _ in 0..=100 * box.size * (box.size + 1) {
    point = ellipsoid.center
    if overhang(box, point) is some((distance, slope)) {
      if ellipsoid.cut(slope) > distance { continue } else { break }
    }

    Probe { cost, excess } = probe(point)
    if excess <= 0.0 {
      if cost < (best?.cost else ceiling) {
        best = Found { point, cost }
        goal = cost * (1.0 - tolerance)
      }

      fall = ellipsoid.cut(slope_at(point, cost, near => probe(near).cost))
      if not (cost - caution * fall < goal) { break }
    } else {
      fall = ellipsoid.cut(slope_at(point, excess, near => probe(near).excess))
      if not (excess < caution * fall and fall > 1e-8) { break }
    }
  }

  best
}
