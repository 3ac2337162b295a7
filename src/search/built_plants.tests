// Draws plants that are built around an arrangement, which is therefore known to pass. Some of the
// tests' seeds once caught a bug, and a change in the order of the draws would lose those plants.
import random { Rng }
import ../input { Bounds, Plant, Recovery, Tenths }
import ../limits { StageLimit }
import ../margins
import ../readings
import ../samples { Solved, between, likely_plant }
import ../train { Arrangement, Stage }

// A `roomy` plant has 1% to 50% to spare on its target and each limit of a membrane. So does one
// that's `on_the_edge`, but it has next to nothing to spare on a limit of a stage. A `tight` one
// has an exact budget, and most of its limits have no more than the fraction `spare`.
pub type Fit = roomy | on_the_edge | tight(spare: F64)

pub fn draw(edit rng: Rng, fit: Fit) -> Solved {
  loop {
    var plant = likely_plant(edit rng)
    plant.search = Bounds {}
    known = match fit {
      :roomy => any_loading(edit rng, edit plant)
      :on_the_edge => boosted_to_the_edge(edit rng, edit plant) else continue
      :tight(_) => short_vessels_on_a_budget(edit rng, edit plant)
    }

    fit_limits(edit plant, known, () => match fit {
      :roomy | :on_the_edge => between(edit rng, 1.01, 1.5)
      :tight(spare) => 1.0 + rng.float() * if rng.chance(0.7) { spare } else { 1.0 }
    })

    if limits.accepts(plant, known) { return Solved { plant, known } }
  }
}

// Two or three stages of any size from a hamlet's to a town's, from lightly to heavily loaded.
fn any_loading(edit rng: Rng, edit plant: Plant) -> Arrangement {
  recovery: Recovery = Tenths.units(rng.between(300, 600))
  var vessels = between(edit rng, 1.0, 100.0)
  feed_m3_h = vessels.ceil() * between(edit rng, 0.3, 12.0)
  plant.product.flow_m3_day = feed_m3_h * 24.0 * F64(recovery.units) / 1000.0

  var stages = List<Stage>()
  for s in 0..rng.between(2, 3) {
    stages.push(Stage {
      vessels: vessels.ceil().to_int_clamped(1, 100),
      boost_bar: Tenths.units(if s == 0 { 0 } else { rng.below(20) }),
    })

    vessels *= between(edit rng, 0.5, 0.9)
  }

  Arrangement { stages, per_vessel: rng.between(3, 8), recovery_percent: recovery }
}

// Any loading, with pumps that favor a boost, water from fresh to salt and pipes that lose much.
// One boost is raised until a stage is nearly idle or a pipe nearly under a vacuum, if it can be.
fn boosted_to_the_edge(edit rng: Rng, edit plant: Plant) -> Arrangement? {
  plant.feed.salinity_mg_l = between(edit rng, 100.0, 45_000.0)
  plant.pumps.high_pressure_percent = between(edit rng, 40.0, 80.0)
  plant.site.piping_bar = between(edit rng, 0.1, 15.0)
  plant.search.max_boost_bar = 120.0

  var known = any_loading(edit rng, edit plant)
  for edit stage in known.stages[1..] {
    stage.boost_bar += Tenths.units((plant.site.piping_bar * 10.0).to_int_clamped(0, 150))
  }

  s = rng.between(1, known.stages.size - 1)
  for tenths in [320, 160, 80, 40, 20, 10, 5, 2, 1] {
    var boosted = copy known
    boosted.stages[s].boost_bar += Tenths.units(tenths)
    fit_target(edit plant, boosted)
    if spare_bar(plant, boosted) >= 0.0 { known = boosted }
  }

  if 0.0 <= spare_bar(plant, known) < 0.5 { known } else { none }
}

// The least reading of any limit on whole stages.
fn spare_bar(plant: Plant, arrangement: Arrangement) -> F64 {
  runs = train.operate_all(plant, arrangement.sketch())
  StageLimit.all.map(limit => readings.worst_stage(limit, plant, runs).value).min()
    else panic("there are two")
}

// One to three stages of short vessels, with a budget for just those.
fn short_vessels_on_a_budget(edit rng: Rng, edit plant: Plant) -> Arrangement {
  per_vessel = rng.between(1, 3)
  var vessels = between(edit rng, 1.0, 300.0), stages = List<Stage>()
  for s in 0..rng.between(1, 3) {
    stages.push(Stage {
      vessels: vessels.ceil().to_int_clamped(1, 300),
      boost_bar: Tenths.units(if s == 0 or rng.chance(0.3) { 0 } else { rng.below(100) }),
    })

    vessels *= between(edit rng, 0.6, 1.0)
  }

  recovery = 1.0 - between(edit rng, 0.86, 0.95).powi(stages.size * per_vessel)
  known = Arrangement {
    stages,
    per_vessel,
    recovery_percent: Tenths.units((recovery * 1000.0).to_int_clamped(10, 990)),
  }

  feed_m3_h = F64(known.stages[0].vessels) * between(edit rng, 4.0, 15.0)
  plant.product.flow_m3_day = feed_m3_h * 24.0 * recovery
  plant.search = Bounds {
    max_per_vessel: 3,
    min_recovery_percent: 5.0,
    max_membranes: known.membranes(),
  }

  known
}

// Puts the target exactly on the saltiest water that the arrangement makes.
pub fn fit_target(edit plant: Plant, known: Arrangement) {
  plant.product.max_salinity_mg_l =
    margins.saltiest(train.operate_all(plant, known.sketch())).product.mg_l
}

// Moves the target and each limit clear of what the arrangement needs, each by a factor from
// `room`.
pub fn fit_limits(edit plant: Plant, known: Arrangement, room: fn() -> F64) {
  runs = train.operate_all(plant, known.sketch())
  plant.product.max_salinity_mg_l = margins.saltiest(runs).product.mg_l * room()
  plant.limits = input.Limits {
    max_feed_m3_h: readings.worst_membrane(:feed_flow, runs).value * room(),
    min_brine_m3_h: readings.worst_membrane(:brine_flow, runs).value / room(),
    max_permeate_m3_h: readings.worst_membrane(:permeate_flow, runs).value * room(),
    max_recovery_percent: min(readings.worst_membrane(:recovery, runs).value * room(), 100.0),
    max_pressure_bar: min(readings.worst_membrane(:feed_pressure, runs).value * room(), 120.0),
    max_pressure_drop_bar: max(readings.worst_membrane(:pressure_drop, runs).value * room(), 0.001),
  }
}
