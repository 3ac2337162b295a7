// Turns arrangements into points that can be searched, and back again.
import ../input { Bounds, PerVessel, Plant, StageCount, Tenths }
import ../optimize/grid { Axis, Floor }
import ../seawater
import ../train { Arrangement, Sketch, SketchStage, Stage }

// The arrangements that have this many stages and this length of vessel. Each is a point, whose
// values are the recovery in tenths of a percent, each stage's vessels, and each later stage's
// boost in tenths of a bar.
pub data Family { stages: StageCount, per_vessel: PerVessel }

// Only these four know the order of a point's values. Stages count from 0, which has no boost.
pub fn lay_out<T: Copy>(recovery: T, vessels: [T], boosts: [T]) -> List<T> {
  List.filled(1, recovery) + vessels + boosts
}

pub const recovery_at = 0
pub fn vessels_at(stage: Int) -> Int { 1 + stage }
pub fn Family.boost_at(self, stage: Int) -> Int { @stages + stage }

pub fn Family.sketch(self, values: [F64]) -> Sketch {
  stages = List.filled_by(@stages, s => SketchStage {
    vessels: values[vessels_at(s)],
    boost_bar: if s == 0 { 0.0 } else { values[@boost_at(s)] / 10.0 },
  })

  Sketch { stages, per_vessel: @per_vessel, recovery: values[recovery_at] / 1000.0 }
}

pub fn Family.arrangement(self, values: [Int]) -> Arrangement {
  stages = List.filled_by(@stages, s => Stage {
    vessels: values[vessels_at(s)],
    boost_bar: Tenths.units(if s == 0 { 0 } else { values[@boost_at(s)] }),
  })

  recovery_percent = Tenths.units(values[recovery_at])
  Arrangement { stages, per_vessel: @per_vessel, recovery_percent }
}

pub fn values_of(arrangement: Arrangement) -> List<F64> {
  lay_out(
    F64(arrangement.recovery_percent.units),
    arrangement.stages.map(stage => F64(stage.vessels)),
    arrangement.stages[1..].map(stage => F64(stage.boost_bar.units)),
  )
}

pub fn Family.axes(self, plant: Plant) -> List<Axis> {
  claim @spans(plant.search, result)

  bounds = plant.search

  // No stage is fed less than the final brine, or has more brine than the plant has feed.
  product = plant.product.flow_m3_h()
  least_brine = product * 1000.0 / F64(bounds.max_recovery_percent.units) - product
  most_feed = product * 1000.0 / F64(bounds.min_recovery_percent.units)
  fewest = least_brine / plant.limits.max_feed_m3_h
  most = most_feed / plant.limits.min_brine_m3_h

  recovery = Axis {
    low: bounds.min_recovery_percent.units,
    high: bounds.max_recovery_percent.units,
  }

  vessels = Axis { low: at_least_one(fewest), high: at_least_one(most) }

  // A boost matters as a share of the pressure that it's added to.
  boost = Axis { low: 0, high: bounds.max_boost_bar.units, offset: usual_bar(plant) * 10.0 }
  lay_out(recovery, List.filled(@stages, vessels), List.filled(@stages - 1, boost))
}

fn at_least_one(vessels: F64) -> Int {
  max(vessels.floor().to_int() else panic("the input's ranges keep this small"), 1)
}

// A rough guess at the feed pressure.
pub fn usual_bar(plant: Plant) -> F64 {
  3.0 + 2.0 * seawater.osmotic_bar(plant.feed.salinity_mg_l, seawater.standard_c)
}

// Whether these axes have the engineer's bounds on the recovery and on each boost.
spec fn Family.spans(self, bounds: Bounds, axes: [Axis]) -> Bool {
  axes.size == 2 * @stages
    and axes[recovery_at].low == bounds.min_recovery_percent.units
    and axes[recovery_at].high == bounds.max_recovery_percent.units
    and every s in 1..@stages {
      axes[@boost_at(s)].low == 0 and axes[@boost_at(s)].high == bounds.max_boost_bar.units
    }
}

// The engineer's bounds, apart from `max_membranes` and the energy ceiling, which are a part of
// every verdict.
pub spec fn keeps_to(bounds: Bounds, arrangement: Arrangement) -> Bool {
  arrangement.stages.size <= bounds.max_stages
    and arrangement.per_vessel <= bounds.max_per_vessel
    and bounds.min_recovery_percent <= arrangement.recovery_percent <= bounds.max_recovery_percent
    and every stage in arrangement.stages { stage.boost_bar <= bounds.max_boost_bar }
}

// Whether any arrangement that was found has this many stages, and keeps to the engineer's bounds.
pub spec fn is_within(found: Arrangement?, plant: Plant, stages: StageCount) -> Bool {
  if found is some(best) {
    best.stages.size == stages
      and if stages <= plant.search.max_stages { keeps_to(plant.search, best) }
  }
}

// The best fractions in one valley of a family's energy or cost, and the axes that it lies within.
// Both searches list the valleys first, and then look in each for whole points.
pub data Valley { family: Family, axes: List<Axis>, floor: Floor }

// Whether every whole point of the valley has this many stages, and keeps to the engineer's bounds.
pub spec fn Valley.is_within(self, plant: Plant, stages: StageCount) -> Bool {
  @family.stages == stages
    and @family.per_vessel <= plant.search.max_per_vessel
    and grid.narrows(@axes, @family.axes(plant))
}
