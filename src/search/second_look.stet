// The second of the two searches. It looks for anything that's noticeably better than what the
// first try found, and allows for valleys that are many, narrow or cut off from each other. It goes
// through each family with `sweep`, which steers by a `Sample`: the cost, and every excess.
import parallel
import ../input { Plant, StageCount }
import ../optimize/descent { Sample }
import ../optimize/grid { Axis }
import ../optimize/sweep { Region }
import ../train { Arrangement, Sketch }
import ./excess { excesses }
import ./family {
  Family, Valley, is_within, lay_out, recovery_at, usual_bar, values_of, vessels_at,
}
import ./goal { Goal }

fn sample(plant: Plant, sketch: Sketch, goal: Goal) -> Sample {
  runs = train.operate_all(plant, sketch)
  Sample {
    cost: goal.measure(plant, sketch, runs),
    excesses: excesses(plant, sketch, runs, spare_vessels: 0.0),
    extras: goal.extras(plant, runs),
  }
}

// The least boost buys a whole booster, and no slope leads across that jump in cost. So for cost,
// each choice of boosters has axes of its own.
fn by_boosters(plant: Plant, goal: Goal, family: Family) -> List<List<Axis>> {
  claim every choice in result { grid.narrows(choice, family.axes(plant)) }

  axes = family.axes(plant)
  var choices: List<List<Axis>> = [axes]
  for s in 1..family.stages {
    i = family.boost_at(s)
    if goal is :least_energy or axes[i].high == 0 { continue }
    choices = choices.map(choice => grid.narrowed(choice, i, 0, 0))
      + choices.map(choice => grid.narrowed(choice, i, 1, axes[i].high))
  }

  choices
}

// The vessels are what's counted.
fn region(family: Family, axes: [Axis]) -> Region {
  Region { axes, counted: (vessels_at(0), vessels_at(family.stages)) }
}

// Near its osmotic pressure, a stage gains little from its first few bar. So it can have one valley
// where it coasts, and another where it's boosted this much, in tenths of a bar.
fn hard_boost(plant: Plant) -> F64 { (plant.site.piping_bar + usual_bar(plant) / 2.0) * 10.0 }

// Plants of a likely shape, at a usual recovery and a low one, that coast and that are boosted
// hard. Each stage makes an equal share, with its flows midway between their limits.
fn first_starts(plant: Plant, family: Family) -> List<List<F64>> {
  product = plant.product.flow_m3_h()
  middle_m3_h = (plant.limits.max_feed_m3_h * plant.limits.min_brine_m3_h).sqrt()
  usual = min(1.0 - F64(0.9).powi(family.stages * family.per_vessel), 0.5) * 1000.0
  recoveries = family.axes(plant)[recovery_at]
  var starts = List<List<F64>>()
  for share in [1.0, 1.0 / 3.0] {
    recovery = max(min(usual, F64(recoveries.high)) * share, F64(recoveries.low))
    vessels = List.filled_by(family.stages, s => {
      product * (1000.0 / recovery - (F64(s) + 0.5) / F64(family.stages)) / middle_m3_h
    })

    for boost in [0.0, hard_boost(plant)] {
      starts.push_unique(lay_out(recovery, vessels, List.filled(family.stages - 1, boost)))
    }
  }

  starts
}

// The point with each later stage in turn left to coast, or boosted harder.
fn other_starts(plant: Plant, family: Family, values: [F64]) -> List<List<F64>> {
  var starts = List<List<F64>>()
  for s in 1..family.stages {
    i = family.boost_at(s)
    for boost in [0.0, values[i] + hard_boost(plant)] {
      var start = copy values
      start[i] = boost
      starts.push(start)
    }
  }

  starts
}

// The valleys that might have something to beat `to_beat`. One start is at `known`, if it's of this
// family.
fn valleys_of(
  plant: Plant,
  goal: Goal,
  family: Family,
  known: Arrangement?,
  to_beat: F64,
) -> List<Valley> {
  claim every valley in result {
    valley.family == family and grid.narrows(valley.axes, family.axes(plant))
  }

  var starts = first_starts(plant, family)
  if known is some(it) and it.per_vessel == family.per_vessel { starts.push(values_of(it)) }

  choices = by_boosters(plant, goal, family)
  by_choice = parallel.filled_by(choices.size, i => {
    region(family, choices[i])
      .floors(
        starts,
        to_beat,
        values => other_starts(plant, family, values),
        values => sample(plant, family.sketch(values), goal),
      )
      .map(floor => Valley { family, axes: choices[i], floor })
  })

  by_choice.flat_map(valleys => valleys)
}

// The best arrangement of this many stages. That's `known`, unless another is noticeably better.
pub fn improve(plant: Plant, stages: StageCount, goal: Goal, known: Arrangement?) -> Arrangement? {
  proved require is_within(known, plant, stages)
  claim is_within(result, plant, stages)

  var best = copy known, ceiling = known.map(it => goal.rate(plant, it)) else F64.infinity()
  by_length = parallel.filled_by(plant.search.max_per_vessel, i => {
    valleys_of(plant, goal, Family { stages, per_vessel: i + 1 }, known, ceiling)
  })

  valleys = by_length.flat_map(found => found).sorted_by(valley => valley.floor.cost)
  prove every valley in valleys { valley.is_within(plant, stages) }
  for Valley { family, axes, floor } in valleys {
    invariant is_within(best, plant, stages)

    found = region(family, axes).minimize(
      floor,
      ceiling,
      values => other_starts(plant, family, values),
      values => sample(plant, family.sketch(values), goal),
    ) else continue
    best = family.arrangement(found.values)
    ceiling = found.cost
  }

  best
}
