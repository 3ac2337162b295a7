// The first of the two searches. It takes each family to have one roomy valley, and follows that
// down with `lattice`, which steers by a `Probe`: the cost, and the worst excess alone.
import parallel
import ../input { Plant, StageCount }
import ../optimize/ellipsoid { Probe }
import ../optimize/grid { Floor }
import ../optimize/lattice
import ../train { Arrangement, Sketch }
import ./excess { overboost_bar, worst_excess }
import ./family { Family, Valley, is_within }
import ./goal { Goal }

// Positive if some stage has too few vessels for its feed or too many for its brine, however the
// stages share the work. It needs no solving.
fn misfit(plant: Plant, sketch: Sketch) -> F64 {
  feed = plant.product.flow_m3_h() / sketch.recovery
  brine = feed - plant.product.flow_m3_h()
  var worst = 0.0
  for s, stage in sketch.stages {
    least_feed = if s == 0 { feed } else { brine }
    most_brine = if s == sketch.stages.size - 1 { brine } else { feed }
    worst = max(worst, least_feed / stage.vessels / plant.limits.max_feed_m3_h)
    worst = max(worst, plant.limits.min_brine_m3_h * stage.vessels / most_brine)
  }

  worst.ln()
}

// Far from any sensible plant, the worst breach points the wrong way. A stage that's much too small
// takes absurd pressures, and while a stage is idle, less boost changes no flow. The search would
// give up in such places, so there we steer by the misfit or the boost instead.
internal fn probe(plant: Plant, sketch: Sketch, goal: Goal = :least_energy) -> Probe {
  // The best plants often just fit. The margin keeps this jump away from the slopes taken there.
  unfit = misfit(plant, sketch)
  if unfit > 0.02 { return Probe { cost: F64.infinity(), excess: unfit } }

  runs = train.operate_all(plant, sketch)
  worst = worst_excess(plant, sketch, runs)
  overboost = overboost_bar(plant, runs)
  Probe {
    cost: goal.measure(plant, sketch, runs),
    excess: if worst > 0.0 and overboost > 0.0 { overboost } else { worst },
  }
}

// The family's best fractions, within the plant's bounds.
pub fn floor_of(plant: Plant, family: Family, goal: Goal = :least_energy) -> Floor? {
  lattice.relax(
    family.axes(plant),
    F64.infinity(),
    values => probe(plant, family.sketch(values), goal),
  )
}

// One valley for each length of vessel, with the deepest first.
fn valleys(plant: Plant, stages: StageCount, goal: Goal) -> List<Valley> {
  claim every valley in result { valley.is_within(plant, stages) }

  by_length = parallel.filled_by(plant.search.max_per_vessel, i => {
    family = Family { stages, per_vessel: i + 1 }
    floor_of(plant, family, goal).map(floor => Valley { family, axes: family.axes(plant), floor })
  })

  by_length.filter_map(valley => valley).sorted_by(valley => valley.floor.cost)
}

// An arrangement of this many stages that passes, and is usually the best. The valley that does
// best in fractions goes first, and usually rules out the others.
pub fn find(plant: Plant, stages: StageCount, goal: Goal) -> Arrangement? {
  claim is_within(result, plant, stages)

  var best: Arrangement? = none, ceiling = F64.infinity()
  for Valley { family, axes, floor } in valleys(plant, stages, goal) {
    found = lattice.minimize(
      axes,
      floor,
      ceiling,
      values => probe(plant, family.sketch(values), goal),
    ) else continue
    best = family.arrangement(found.values)
    ceiling = found.cost
  }

  best
}
