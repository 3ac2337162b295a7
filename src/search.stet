// Searches for the arrangement that passes with the least energy, or at the least cost. The search
// only proposes, and `limits.accepts` decides.
//
// A first try, by `lattice`, takes each length of vessel to have one roomy valley. That's usually
// right, and it settles which of several near ties is recommended. Then `sweep`, which takes no
// such thing for granted, looks for anything that's noticeably better.
import parallel
import ./cost
import ./energy
import ./input { Boost, Bounds, Costs, Plant, Recovery, StageCount, Tenths }
import ./limits { Limit, StageLimit }
import ./optimize/descent { Sample }
import ./optimize/ellipsoid { Probe }
import ./optimize/grid { Axis, Floor }
import ./optimize/lattice
import ./optimize/sweep { Region }
import ./search/family {
  Family, Valley, is_within, keeps_to, lay_out, recovery_at, usual_bar, values_of, vessels_at,
}
import ./search/goal { Goal }
import ./train { Arrangement, Run, Sketch, Stage }

// How far a reading is past its limit, as a fraction. It's negative inside the limit.
fn limit_excess(plant: Plant, limit: Limit, reading: F64) -> F64 {
  if reading.is_nan() { return F64.infinity() }
  edge = limit.edge(plant)

  if limit is :outlet_pressure { return shortfall(plant, edge, reading) }
  if limit.is_minimum { (edge - reading) / reading } else { (reading - edge) / edge }
}

// The same for a least pressure. That may be 0, so this is a fraction of the most pressure.
fn shortfall(plant: Plant, least_bar: F64, bar: F64) -> F64 {
  if bar.is_nan() { F64.infinity() } else { (least_bar - bar) / plant.limits.max_pressure_bar }
}

// How far the sketch is past each limit: the target and each stage's limits in each condition, and
// then the budget, with `spare_vessels` more, and the energy ceiling.
fn excesses(plant: Plant, sketch: Sketch, runs: [Run], spare_vessels: F64) -> List<F64> {
  target = plant.product.max_salinity_mg_l
  var all = List<F64>()
  for run in runs {
    all.push((run.product.mg_l - target) / target)
    for stage in run.stages {
      for limit in Limit.all {
        var worst = -F64.infinity()
        for passage in stage.membranes {
          worst = max(worst, limit_excess(plant, limit, limit.reading(passage)))
        }

        all.push(worst)
      }

      for limit in StageLimit.all {
        all.push(shortfall(plant, 0.0, limit.reading(plant, run.condition, stage)))
      }
    }
  }

  if plant.search.max_membranes is some(most) {
    allowed = F64(most / sketch.per_vessel) + spare_vessels
    all.push((sketch.stages.sum(stage => stage.vessels) - allowed) / allowed)
  }

  if plant.search.max_energy_kwh_m3 is some(most) {
    kwh_m3 = energy.mean_kwh_m3(plant, runs)
    all.push(if kwh_m3.is_nan() { F64.infinity() } else { (kwh_m3 - most) / most })
  }

  // An output that jumps past the requirement has no slope to steer by, so it's looked at last.
  is_jump =
    all.all(each_one => each_one <= 0.0) and not runs.all(run => limits.makes_required(plant, run))
  all.push(if is_jump { 1.0 } else { -1.0 })
  all
}

// How far the sketch is past the limit that it does worst on. The ellipsoid can't find a region
// with no width, so it's let a tenth of a vessel over the budget. That admits no more whole
// arrangements.
fn excess(plant: Plant, sketch: Sketch, runs: [Run]) -> F64 {
  excesses(plant, sketch, runs, spare_vessels: 0.1).max() else panic("there's always the target")
}

// How many bar too high a boost is, if it's what leaves the stage before it idle. It isn't positive
// otherwise. A stage that would be idle with no boost at all doesn't count, since steering by the
// boost can't cure that.
fn overboost_bar(plant: Plant, runs: [Run]) -> F64 {
  var worst = 0.0
  for run in runs {
    for s in 1..run.stages.size {
      lack = -StageLimit.driving_pressure.reading(plant, run.condition, run.stages[s - 1])
      if lack < run.stages[s].boost_bar { worst = max(worst, lack) }
    }
  }

  worst
}

// Positive if some stage has too few vessels for its feed or too many for its brine, however the
// stages share the work. It needs no solving.
fn misfit(plant: Plant, sketch: Sketch) -> F64 {
  feed = plant.product.flow_m3_h() / sketch.recovery
  brine = feed - plant.product.flow_m3_h()
  var worst = 0.0
  for s, stage in sketch.stages {
    least_feed = if s == 0 { feed } else { brine }
    most_brine = if s == sketch.stages.size - 1 { brine } else { feed }
    worst = max(worst, least_feed / stage.vessels / plant.limits.max_feed_m3_h)
    worst = max(worst, plant.limits.min_brine_m3_h * stage.vessels / most_brine)
  }

  worst.ln()
}

// Far from any sensible plant, the worst breach points the wrong way. A stage that's much too small
// takes absurd pressures, and while a stage is idle, less boost changes no flow. The search would
// give up in such places, so there we steer by the misfit or the boost instead.
fn probe(plant: Plant, sketch: Sketch, goal: Goal = :least_energy) -> Probe {
  // The best plants often just fit. The margin keeps this jump away from the slopes taken there.
  unfit = misfit(plant, sketch)
  if unfit > 0.02 { return Probe { cost: F64.infinity(), excess: unfit } }

  runs = train.operate_all(plant, sketch)
  breach = excess(plant, sketch, runs)
  overboost = overboost_bar(plant, runs)
  Probe {
    cost: goal.measure(plant, sketch, runs),
    excess: if breach > 0.0 and overboost > 0.0 { overboost } else { breach },
  }
}

// Here the cost is the breach. The 10 keeps it positive, and sets the precision to about 0.1% of a
// limit.
fn probe_miss(plant: Plant, sketch: Sketch) -> Probe {
  runs = train.operate_all(plant, sketch)
  Probe { cost: 10.0 + excess(plant, sketch, runs), excess: overboost_bar(plant, runs) }
}

// One valley for each length of vessel, with the deepest first.
fn first_valleys(plant: Plant, stages: StageCount, goal: Goal) -> List<Valley> {
  claim every valley in result { valley.is_within(plant, stages) }

  by_length = parallel.filled_by(plant.search.max_per_vessel, i => {
    family = Family { stages, per_vessel: i + 1 }
    axes = family.axes(plant)
    lattice
      .relax(axes, F64.infinity(), values => probe(plant, family.sketch(values), goal))
      .map(floor => Valley { family, axes, floor })
  })

  by_length.filter_map(valley => valley).sorted_by(valley => valley.floor.cost)
}

// An arrangement of this many stages that passes, and is usually the best. The valley that does
// best in fractions goes first, and usually rules out the others.
fn first_try(plant: Plant, stages: StageCount, goal: Goal) -> Arrangement? {
  claim is_within(result, plant, stages)

  var best: Arrangement? = none, ceiling = F64.infinity()
  for Valley { family, axes, floor } in first_valleys(plant, stages, goal) {
    found = lattice.minimize(
      axes,
      floor,
      ceiling,
      values => probe(plant, family.sketch(values), goal),
    ) else continue
    best = family.arrangement(found.values)
    ceiling = found.cost
  }

  best
}

fn sample(plant: Plant, sketch: Sketch, goal: Goal) -> Sample {
  runs = train.operate_all(plant, sketch)
  Sample {
    cost: goal.measure(plant, sketch, runs),
    excesses: excesses(plant, sketch, runs, spare_vessels: 0.0),
    extras: goal.extras(plant, runs),
  }
}

// The least boost buys a whole booster, and no slope leads across that jump in cost. So for cost,
// each choice of boosters has axes of its own.
fn by_boosters(plant: Plant, goal: Goal, family: Family) -> List<List<Axis>> {
  claim every choice in result { grid.narrows(choice, family.axes(plant)) }

  axes = family.axes(plant)
  var choices: List<List<Axis>> = [axes]
  for s in 1..family.stages {
    i = family.boost_at(s)
    if goal is :least_energy or axes[i].high == 0 { continue }
    choices = choices.map(choice => grid.narrowed(choice, i, 0, 0))
      + choices.map(choice => grid.narrowed(choice, i, 1, axes[i].high))
  }

  choices
}

// The vessels are what's counted.
fn region(family: Family, axes: [Axis]) -> Region {
  Region { axes, counted: (vessels_at(0), vessels_at(family.stages)) }
}

// Near its osmotic pressure, a stage gains little from its first few bar. So it can have one valley
// where it coasts, and another where it's boosted this much, in tenths of a bar.
fn hard_boost(plant: Plant) -> F64 { (plant.site.piping_bar + usual_bar(plant) / 2.0) * 10.0 }

// Plants of a likely shape, at a usual recovery and a low one, that coast and that are boosted
// hard. Each stage makes an equal share, with its flows midway between their limits.
fn first_starts(plant: Plant, family: Family) -> List<List<F64>> {
  product = plant.product.flow_m3_h()
  middle_m3_h = (plant.limits.max_feed_m3_h * plant.limits.min_brine_m3_h).sqrt()
  usual = min(1.0 - F64(0.9).powi(family.stages * family.per_vessel), 0.5) * 1000.0
  recoveries = family.axes(plant)[recovery_at]
  var starts = List<List<F64>>()
  for share in [1.0, 1.0 / 3.0] {
    recovery = max(min(usual, F64(recoveries.high)) * share, F64(recoveries.low))
    vessels = List.filled_by(family.stages, s => {
      product * (1000.0 / recovery - (F64(s) + 0.5) / F64(family.stages)) / middle_m3_h
    })

    for boost in [0.0, hard_boost(plant)] {
      starts.push_unique(lay_out(recovery, vessels, List.filled(family.stages - 1, boost)))
    }
  }

  starts
}

// The point with each later stage in turn left to coast, or boosted harder.
fn other_starts(plant: Plant, family: Family, values: [F64]) -> List<List<F64>> {
  var starts = List<List<F64>>()
  for s in 1..family.stages {
    i = family.boost_at(s)
    for boost in [0.0, values[i] + hard_boost(plant)] {
      var start = copy values
      start[i] = boost
      starts.push(start)
    }
  }

  starts
}

// The valleys that might have something to beat `to_beat`. One start is at `known`, if it's of this
// family.
fn valleys_of(
  plant: Plant,
  goal: Goal,
  family: Family,
  known: Arrangement?,
  to_beat: F64,
) -> List<Valley> {
  claim every valley in result {
    valley.family == family and grid.narrows(valley.axes, family.axes(plant))
  }

  var starts = first_starts(plant, family)
  if known is some(it) and it.per_vessel == family.per_vessel { starts.push(values_of(it)) }

  choices = by_boosters(plant, goal, family)
  by_choice = parallel.filled_by(choices.size, i => {
    region(family, choices[i])
      .floors(
        starts,
        to_beat,
        values => other_starts(plant, family, values),
        values => sample(plant, family.sketch(values), goal),
      )
      .map(floor => Valley { family, axes: choices[i], floor })
  })

  by_choice.flat_map(valleys => valleys)
}

// The best arrangement of this many stages. That's `known`, unless another is noticeably better.
fn improve(plant: Plant, stages: StageCount, goal: Goal, known: Arrangement?) -> Arrangement? {
  proved require is_within(known, plant, stages)
  claim is_within(result, plant, stages)

  var best = copy known, ceiling = known.map(it => goal.rate(plant, it)) else F64.infinity()
  by_length = parallel.filled_by(plant.search.max_per_vessel, i => {
    valleys_of(plant, goal, Family { stages, per_vessel: i + 1 }, known, ceiling)
  })

  valleys = by_length.flat_map(found => found).sorted_by(valley => valley.floor.cost)
  prove every valley in valleys { valley.is_within(plant, stages) }
  for Valley { family, axes, floor } in valleys {
    invariant is_within(best, plant, stages)

    found = region(family, axes).minimize(
      floor,
      ceiling,
      values => other_starts(plant, family, values),
      values => sample(plant, family.sketch(values), goal),
    ) else continue
    best = family.arrangement(found.values)
    ceiling = found.cost
  }

  best
}

// The best arrangement of this many stages that passes.
fn best_with(plant: Plant, stages: StageCount, goal: Goal = :least_energy) -> Arrangement? {
  claim is_within(result, plant, stages)

  improve(plant, stages, goal, first_try(plant, stages, goal))
}

// Whether these all pass within the engineer's bounds, and none is better than the first.
pub spec fn is_ranking(plant: Plant, goal: Goal, ranked: [Arrangement]) -> Bool {
  every arrangement in ranked {
    limits.accepts(plant, arrangement) and keeps_to(plant.search, arrangement) and match goal {
      :least_energy => not (energy.rate(plant, arrangement) < energy.rate(plant, ranked[0]))
      :least_cost(costs) => not (cost.bill(plant, costs, arrangement).per_m3()
        < cost.bill(plant, costs, ranked[0]).per_m3())
    }
  }
}

fn rank(plant: Plant, goal: Goal, proposals: [Arrangement]) -> List<Arrangement> {
  proved require every proposal in proposals { keeps_to(plant.search, proposal) }
  claim result.size == proposals.size and is_ranking(plant, goal, result)

  ranked = proposals.sorted_by(proposal => goal.rate(plant, proposal))
  if not ranked.all(proposal => limits.accepts(plant, proposal)) {
    panic("the search proposed an arrangement that breaks a limit")
  }

  ranked
}

// The best arrangement for each number of stages that has one, with the best of them first.
pub fn best_by_stages(plant: Plant, goal: Goal = :least_energy) -> List<Arrangement> {
  claim is_ranking(plant, goal, result)

  proposals = parallel.filled_by(plant.search.max_stages, i => best_with(plant, i + 1, goal))
  rank(plant, goal, proposals.filter_map(proposal => proposal))
}

// The family's nearest miss, with a score that rises with its breach.
fn nearest_in(plant: Plant, family: Family) -> (Arrangement, F64)? {
  claim if result is some((miss, _)) {
    if family.stages <= plant.search.max_stages
        and family.per_vessel <= plant.search.max_per_vessel {
      keeps_to(plant.search, miss)
    }
  }

  best =
    try lattice.round_off(family.axes(plant), values => probe_miss(plant, family.sketch(values)))
  (family.arrangement(best.values), best.cost)
}

// For when nothing passes: an arrangement whose worst breach is about as small as it can be. The
// limits that it breaks are the ones in conflict. It's none if no breach is even finite.
fn nearest_miss(plant: Plant) -> Arrangement? {
  claim if result is some(miss) { keeps_to(plant.search, miss) }

  lengths = plant.search.max_per_vessel
  misses = parallel.filled_by(plant.search.max_stages * lengths, i => {
    nearest_in(plant, Family { stages: i / lengths + 1, per_vessel: i % lengths + 1 })
  })

  misses.filter_map(miss => miss).min_by(miss => miss.1).map(miss => miss.0)
}

pub type Findings = ranked(List<Arrangement>) | missed(Arrangement?)

// Whether the findings rank some arrangements that pass, or else show none that does.
pub spec fn is_sound(findings: Findings, plant: Plant, goal: Goal) -> Bool {
  match findings {
    :ranked(ranked) => ranked.size > 0 and is_ranking(plant, goal, ranked)
    :missed(nearest) => if nearest is some(miss) {
      not limits.accepts(plant, miss) and keeps_to(plant.search, miss)
    }
  }
}

// A miss that turns out to pass was chosen for its room, so it's only a place to search from.
fn follow_up(plant: Plant, goal: Goal, miss: Arrangement) -> Findings {
  proved require keeps_to(plant.search, miss)
  claim is_sound(result, plant, goal)

  if not limits.accepts(plant, miss) { return :missed(miss) }
  :ranked(rank(plant, goal, [improve(plant, miss.stages.size, goal, miss) else miss]))
}

pub fn findings(plant: Plant, goal: Goal) -> Findings {
  claim is_sound(result, plant, goal)

  // Whatever the search finds is recommended.
  spec found = best_by_stages(plant, goal)
  claim if not found.is_empty() { result == :ranked(found) }

  ranked = best_by_stages(plant, goal)
  if not ranked.is_empty() { return :ranked(ranked) }
  follow_up(plant, goal, nearest_miss(plant) else return :missed(none))
}
