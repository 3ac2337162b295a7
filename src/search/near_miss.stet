// For when nothing passes: an arrangement whose worst breach is about as small as it can be. The
// limits that it breaks are the ones in conflict.
import parallel
import ../input { Plant }
import ../optimize/ellipsoid { Probe }
import ../optimize/lattice
import ../train { Arrangement, Sketch }
import ./excess { overboost_bar, worst_excess }
import ./family { Family, keeps_to }

// Here the cost is the breach. The 10 keeps it positive, and sets the precision to about 0.1% of a
// limit.
fn probe(plant: Plant, sketch: Sketch) -> Probe {
  runs = train.operate_all(plant, sketch)
  Probe { cost: 10.0 + worst_excess(plant, sketch, runs), excess: overboost_bar(plant, runs) }
}

// The family's nearest miss, with a score that rises with its breach.
fn nearest_in(plant: Plant, family: Family) -> (Arrangement, F64)? {
  claim if result is some((miss, _)) {
    if family.stages <= plant.search.max_stages
        and family.per_vessel <= plant.search.max_per_vessel {
      keeps_to(plant.search, miss)
    }
  }

  best = try lattice.round_off(family.axes(plant), values => probe(plant, family.sketch(values)))
  (family.arrangement(best.values), best.cost)
}

// The nearest miss of any family. It's none if no breach is even finite.
pub fn find(plant: Plant) -> Arrangement? {
  claim if result is some(miss) { keeps_to(plant.search, miss) }

  lengths = plant.search.max_per_vessel
  misses = parallel.filled_by(plant.search.max_stages * lengths, i => {
    nearest_in(plant, Family { stages: i / lengths + 1, per_vessel: i % lengths + 1 })
  })

  misses.filter_map(miss => miss).min_by(miss => miss.1).map(miss => miss.0)
}
