// How far a sketch is past its limits, which is what the searches steer by. An excess is negative
// inside its limit, and one that's above zero is a breach.
import ../energy
import ../input { Plant }
import ../limits { Limit, StageLimit }
import ../train { Run, Sketch }

// How far a reading is past its limit, as a fraction.
fn limit_excess(plant: Plant, limit: Limit, reading: F64) -> F64 {
  if reading.is_nan() { return F64.infinity() }
  edge = limit.edge(plant)

  if limit is :outlet_pressure { return shortfall(plant, edge, reading) }
  if limit.is_minimum { (edge - reading) / reading } else { (reading - edge) / edge }
}

// The same for a least pressure. That may be 0, so this is a fraction of the most pressure.
fn shortfall(plant: Plant, least_bar: F64, bar: F64) -> F64 {
  if bar.is_nan() { F64.infinity() } else { (least_bar - bar) / plant.limits.max_pressure_bar }
}

// How far the sketch is past each limit: the target and each stage's limits in each condition, and
// then the budget, with `spare_vessels` more, and the energy ceiling.
pub fn excesses(plant: Plant, sketch: Sketch, runs: [Run], spare_vessels: F64) -> List<F64> {
  target = plant.product.max_salinity_mg_l
  var all = List<F64>()
  for run in runs {
    all.push((run.product.mg_l - target) / target)
    for stage in run.stages {
      for limit in Limit.all {
        var worst = -F64.infinity()
        for passage in stage.membranes {
          worst = max(worst, limit_excess(plant, limit, limit.reading(passage)))
        }

        all.push(worst)
      }

      for limit in StageLimit.all {
        all.push(shortfall(plant, 0.0, limit.reading(plant, run.condition, stage)))
      }
    }
  }

  if plant.search.max_membranes is some(most) {
    allowed = F64(most / sketch.per_vessel) + spare_vessels
    all.push((sketch.stages.sum(stage => stage.vessels) - allowed) / allowed)
  }

  if plant.search.max_energy_kwh_m3 is some(most) {
    kwh_m3 = energy.mean_kwh_m3(plant, runs)
    all.push(if kwh_m3.is_nan() { F64.infinity() } else { (kwh_m3 - most) / most })
  }

  // An output that jumps past the requirement has no slope to steer by, so it's looked at last.
  is_jump =
    all.all(each_one => each_one <= 0.0) and not runs.all(run => limits.makes_required(plant, run))
  all.push(if is_jump { 1.0 } else { -1.0 })
  all
}

// How far the sketch is past the limit that it does worst on. The ellipsoid can't find a region
// with no width, so it's let a tenth of a vessel over the budget. That admits no more whole
// arrangements.
pub fn worst_excess(plant: Plant, sketch: Sketch, runs: [Run]) -> F64 {
  excesses(plant, sketch, runs, spare_vessels: 0.1).max() else panic("there's always the target")
}

// How many bar too high a boost is, if it's what leaves the stage before it idle. It isn't positive
// otherwise. A stage that would be idle with no boost at all doesn't count, since steering by the
// boost can't cure that.
pub fn overboost_bar(plant: Plant, runs: [Run]) -> F64 {
  var worst = 0.0
  for run in runs {
    for s in 1..run.stages.size {
      lack = -StageLimit.driving_pressure.reading(plant, run.condition, run.stages[s - 1])
      if lack < run.stages[s].boost_bar { worst = max(worst, lack) }
    }
  }

  worst
}
