// The slow model of the search, which tries one arrangement after another. It shares only the
// verdict and the goal's measure with the search, so that a slip there can't be in both.
import ../input { Boost, Bounds, Plant, Recovery, StageCount, Tenths }
import ../limits
import ../samples { arrange }
import ../train { Arrangement, Stage }
import ./goal { Goal }

// The recoveries and the boosts to try, with every length of vessel and every number of vessels.
pub data Settings { recoveries: List<Recovery>, boosts: List<Boost> }

pub fn every_setting(bounds: Bounds) -> Settings {
  var recoveries = List<Recovery>(), boosts = List<Boost>()
  for tenths in bounds.min_recovery_percent.units..=bounds.max_recovery_percent.units {
    recoveries.push(Tenths.units(tenths))
  }

  for tenths in 0..=bounds.max_boost_bar.units { boosts.push(Tenths.units(tenths)) }
  Settings { recoveries, boosts }
}

// The least energy or cost of the arrangements of this many stages that pass. It's infinite if none
// does.
pub fn least(plant: Plant, goal: Goal, stages: StageCount, settings: Settings) -> F64 {
  var found = F64.infinity()
  for recovery in settings.recoveries {
    for per_vessel in 1..=plant.search.max_per_vessel {
      for vessels in 1..=most_vessels(plant, recovery) {
        start = arrange(vessels, [], per_vessel, recovery)
        found = min(found, least_after(plant, goal, start, stages - 1, settings.boosts))
      }
    }
  }

  found
}

// The least of those that add `more` stages to `start`.
fn least_after(plant: Plant, goal: Goal, start: Arrangement, more: Int, boosts: [Boost]) -> F64 {
  if more == 0 {
    return if limits.accepts(plant, start) { goal.rate(plant, start) } else { F64.infinity() }
  }

  var found = F64.infinity()
  for vessels in 1..=most_vessels(plant, start.recovery_percent) {
    for boost_bar in boosts {
      var longer = copy start
      longer.stages.push(Stage { vessels, boost_bar })
      found = min(found, least_after(plant, goal, longer, more - 1, boosts))
    }
  }

  found
}

// No stage can have more vessels than the whole feed could give their least brine.
fn most_vessels(plant: Plant, recovery: Recovery) -> Int {
  feed_m3_h = plant.product.flow_m3_h() * 1000.0 / F64(recovery.units)
  (feed_m3_h / plant.limits.min_brine_m3_h).floor().to_int_clamped(0, 1000)
}
