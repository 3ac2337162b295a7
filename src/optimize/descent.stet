// Walks from a point to the cheapest allowed one in its valley, by sequential quadratic
// programming.
//
// Each step takes the slopes of the cost and of every limit, and goes where those say is best. It
// sees all the limits at once, so it can follow a sliver of any length, or find a lone point where
// they meet. It only ever looks nearby, so another start may lead to another valley.
import ./box { Found, Range }
import ./polytope { Wall }
import ./vector { add_times, dot }

// A point is allowed if none of its `excesses` is above zero. Its cost isn't negative, and includes
// each of the `extras` that's above zero. Slopes would mislead at those kinks, if they weren't
// told.
pub data Sample { cost: F64, excesses: List<F64>, extras: List<F64> = [] }

fn Sample.smooth_cost(self) -> F64 { @cost - @extras.sum(extra => max(extra, 0.0)) }

// The largest excess, or 0 for a point that's allowed.
pub fn Sample.breach(self) -> F64 {
  var worst = 0.0
  for excess in @excesses { worst = max(worst, excess) }
  worst
}

pub fn Sample.cost_if_allowed(self) -> F64? {
  if @breach() <= 0.0 { @cost } else { none }
}

// Costs go by their logarithms, so that the currency doesn't matter. No float's is below -745.
fn level(cost: F64) -> F64 {
  if cost == 0.0 { -1000.0 } else { cost.ln() }
}

// The sample's excesses and then its extras, which are as shares of the cost `unit`.
fn Sample.terms(self, unit: F64) -> List<F64> {
  @excesses + @extras.map(extra => share(extra, unit))
}

fn share(part: F64, whole: F64) -> F64 {
  if whole == 0.0 { 0.0 } else { part / whole }
}

// A point, with the slopes there of its smooth cost, as a share of the cost, and of each term.
data Survey { point: List<F64>, here: Sample, cost_slope: List<F64>, slopes: List<List<F64>> }

fn Survey.new(point: [F64], here: Sample, sample: fn([F64]) -> Sample) -> Survey {
  step = 1e-5
  terms = here.terms(here.cost)
  var moved = copy point, cost_slope = List<F64>()
  var slopes = List.filled(terms.size, List.filled(point.size, 0.0))
  for i, x in point {
    moved[i] = x + step
    near = sample(moved)
    moved[i] = x
    cost_slope.push(share(near.smooth_cost() - here.smooth_cost(), here.cost) / step)
    for j, term in near.terms(here.cost) { slopes[j][i] = (term - terms[j]) / step }
  }

  Survey { point, here, cost_slope, slopes }
}

// What's known of how the slopes change, as axes in which the valley is a round bowl. A stride
// along these shifts the point by `axes × stride`.
type Metric { axes: List<List<F64>> }

const flattest = 10.0

// It begins nearly flat, since too steep a bowl would pass for the bottom.
fn Metric.new(size: Size) -> Metric {
  var axes = List.filled(size, List.filled(size, 0.0))
  for i in 0..size { axes[i][i] = flattest }
  Metric { axes }
}

fn Metric.along(self, slope: [F64]) -> List<F64> {
  var total = List.filled(slope.size, 0.0)
  for i, row in @axes { add_times(edit total, slope[i], row) }
  total
}

fn Metric.shift(self, stride: [F64]) -> List<F64> { @axes.map(row => dot(row, stride)) }

// The BFGS update for a stride that changed the slope, with Powell's damping to keep it a bowl.
fn Metric.learn(edit self, stride: [F64], change: [F64]) {
  var turn = @along(change)
  square = dot(stride, stride)
  bend = dot(stride, turn)
  if not (square > 0.0 and bend.is_finite()) { return }
  if bend < 0.2 * square {
    // A bowl that grew ever flatter would leave the steps to rounding.
    shift = @shift(stride)
    if dot(shift, shift) > flattest * flattest * square { return }
    blend = 0.8 * square / (square - bend)
    for i, x in stride { turn[i] = blend * turn[i] + (1.0 - blend) * x }
  }

  kept = dot(stride, turn)
  mend = List.filled_by(stride.size, i => stride[i] / (square * kept).sqrt() - turn[i] / kept)
  for edit row in @axes { add_times(edit row, dot(row, stride), mend) }
}

// A move, with the breach that the slopes say it will leave and the score that it will gain. Each
// term holds it back with some force.
data Step { stride: List<F64>, shift: List<F64>, breach: F64, gain: F64, forces: List<F64> }

fn Step.length(self) -> F64 { @shift.map(x => x.abs()).max() else 0.0 }

const first_radius = 0.3

// A walk lowers its score, which is `worth` times the cost's level plus `fine` times the breach.
type Walk {
  box: List<Range>,
  at: Survey,
  metric: Metric,
  worth: F64,
  fine: F64,
  aim: F64,                    // the score that it has to get under
  radius: F64 = first_radius,  // how far the slopes are trusted, on each axis
}

fn Walk.score(self, seen: Sample) -> F64 { @worth * level(seen.cost) + @fine * seen.breach() }

// The slope of the score, if each term pushes with this force.
fn Walk.net_slope(self, survey: Survey, forces: [F64]) -> List<F64> {
  var total = survey.cost_slope.map(x => @worth * x)
  for j, force in forces {
    if force > 0.0 { add_times(edit total, force, survey.slopes[j]) }
  }

  total
}

// A part of the score that can't be negative, and what each unit of it adds.
data Penalty { amount: F64, price: F64 }

// On an axis of this scale, the price rises by a tenth for each unit more.
fn Penalty.scale(self) -> F64 { (@price / 10.0).sqrt() }

// The best step, if the terms were these and kept their slopes. That's the point nearest to the
// bottom of the bowl. The breach and each extra are a penalty, with an axis of its own along which
// the bowl is nearly a plane. Walls keep each penalty above zero, and above its terms.
fn Walk.plan(self, terms: [F64]) -> Step? {
  size = @box.size
  here = @at.here
  var penalties: List<Penalty> = [Penalty { amount: here.breach(), price: @fine }]
  if @worth > 0.0 {
    for extra in here.extras {
      penalties.push(Penalty { amount: max(share(extra, here.cost), 0.0), price: @worth })
    }
  }

  var bottom = @metric.along(@at.cost_slope).map(x => -@worth * x), walls = List<Wall>()
  no_penalties = List.filled(penalties.size, 0.0)
  for p, penalty in penalties {
    bottom.push(penalty.amount * penalty.scale() - penalty.price / penalty.scale())
    walls.push(Wall { normal: List.filled(size + penalties.size, 0.0), limit: 0.0 })
    walls[p].normal[size + p] = -1.0 / penalty.scale()
  }

  var in_reach = List<Int>()
  for j, term in terms {
    p = max(j + 1 - here.excesses.size, 0)
    if p >= penalties.size or term + @radius * @at.slopes[j].sum(x => x.abs()) < 0.0 { continue }
    walls.push(Wall {
      normal: @metric.along(@at.slopes[j]) + walls[p].normal[size..],
      limit: -term,
    })

    in_reach.push(j)
  }

  for i, range in @box {
    for (sign, room) in [(1.0, range.high - @at.point[i]), (-1.0, @at.point[i] - range.low)] {
      normal = @metric.axes[i].map(x => sign * x) + no_penalties
      walls.push(Wall { normal, limit: min(@radius, room) })
    }
  }

  found = try polytope.nearest(bottom, walls)
  if not found.point.all(x => x.is_finite()) { return none }

  stride = found.point[..size]
  shift = @metric.shift(stride)
  left = List.filled_by(penalties.size, p => found.point[size + p] / penalties[p].scale())
  var gain = -@worth * dot(@at.cost_slope, shift), forces = List.filled(terms.size, 0.0)
  for p, penalty in penalties { gain += penalty.price * (penalty.amount - left[p]) }
  for w, j in in_reach { forces[j] = found.forces[penalties.size + w] }
  Step { stride, shift, breach: left[0], gain, forces }
}

fn inside(box: [Range], point: [F64]) -> List<F64> {
  List.filled_by(box.size, i => point[i].clamp(box[i].low, box[i].high))
}

fn Walk.end_of(self, step: Step) -> List<F64> {
  inside(@box, List.filled_by(@box.size, i => @at.point[i] + step.shift[i]))
}

// Tries a step, and learns from it even if it saves nothing.
fn Walk.attempt(edit self, planned: Step, sample: fn([F64]) -> Sample) {
  score = @score(@at.here)
  gain = planned.gain
  var step = copy planned, there = sample(@end_of(step))

  // A straight step leaves a limit that bends, so it's planned again with that bend allowed for.
  for _ in 0..3 {
    if score - @score(there) > 0.5 * gain { break }
    var bent = there.terms(@at.here.cost)
    for j, slope in @at.slopes { bent[j] -= dot(slope, step.shift) }
    mended = @plan(bent) else break
    seen = sample(@end_of(mended))
    if not (@score(seen) < @score(there)) { break }
    step = mended
    there = seen
  }

  saved = score - @score(there)
  if saved > 0.5 * gain { @radius = min(max(@radius, 2.0 * planned.length()), 1.0) }
  if not (saved > 0.1 * gain) { @radius = planned.length() / 2.0 }
  if not saved.is_finite() { return }

  next = Survey(@end_of(step), there, sample)
  var change = @net_slope(next, step.forces)
  add_times(edit change, -1.0, @net_slope(@at, step.forces))
  @metric.learn(step.stride, change)
  if saved > 0.0 { @at = next }
}

// A breach this small is taken for rounding.
const slack = 1e-9

// The slopes are this far out, so where limits leave no width, any step seems to break one a
// little.
const slope_error = 1e-5

// On the way down, a breach of 1% at first weighs as much as about 30% of the cost. That's meant to
// be more than breaking a limit could save. Where it isn't, `settle` raises the fine, until it's
// past `ample_fine`.
const first_fine = 30.0
const ample_fine = 1e5

// A saving of less than this isn't worth a step. Far from the aim, a small one changes nothing.
fn Walk.least_gain(self) -> F64 {
  max(1e-6 * @worth + 1e-10 * @fine, 1e-3 * (@score(@at.here) - @aim))
}

// Steps until there's nothing to gain, which usually takes about ten steps.
fn Walk.settle(edit self, sample: fn([F64]) -> Sample) {
  for _ in 0..100 {
    here = @at.here
    if @worth == 0.0 and here.breach() <= slack { return }
    step = @plan(here.terms(here.cost)) else return

    // No saving is worth leaving the allowed points for, since there may be no way back.
    is_leaving = step.breach > slack + slope_error * step.length() + here.breach() / 2.0
    if @worth > 0.0 and is_leaving and @fine < ample_fine {
      @fine *= 10.0
      continue
    }

    if step.gain < @least_gain() and step.length() < 0.9 * @radius or @radius < 1e-6 { return }
    @attempt(step, sample)
  }
}

// A bowl that was learned too steep passes for the bottom, so this starts afresh until that saves
// nothing.
fn Walk.finish(edit self, sample: fn([F64]) -> Sample) {
  var before = F64.infinity()
  while @score(@at.here) < before {
    before = @score(@at.here) - 10.0 * @least_gain()
    @metric = Metric(@box.size)
    @radius = first_radius
    @settle(sample)
  }
}

// Returns the cheapest allowed point of the valley that `start` leads to, which may be past a limit
// by a rounding error. It's only rough if it's far above `ceiling`. If it reaches no allowed point,
// it returns the nearest miss, with an infinite cost.
pub fn minimize(box: [Range], start: [F64], ceiling: F64, sample: fn([F64]) -> Sample) -> Found {
  first = inside(box, start)
  at = Survey(first, sample(first), sample)

  // The cost is ignored on the way in, or it would draw the walk away from a small allowed place.
  metric = Metric(box.size)
  var way_in = Walk { box, at, metric, worth: 0.0, fine: 1.0, aim: 0.0 }
  way_in.finish(sample)
  if not (way_in.at.here.breach() <= 10.0 * slack and way_in.at.here.cost.is_finite()) {
    return Found { point: way_in.at.point, cost: F64.infinity() }
  }

  var way_down = Walk {
    box,
    at: way_in.at,
    metric,
    worth: 1.0,
    fine: first_fine,
    aim: level(ceiling),
  }

  way_down.finish(sample)
  Found { point: way_down.at.point, cost: way_down.at.here.cost }
}
