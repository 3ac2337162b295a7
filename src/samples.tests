// Plants and helpers that the tests share.
import random { Rng }
import ./input { Boost, Count, PerVessel, Plant, Recovery }
import ./train { Arrangement, Stage }

pub const priced_town_file: Str = embed "../examples/town.json"

// The example without its prices, which come last.
pub const town_file: Text = priced_town_file.cut_text(",\n  \"costs\"").0 + "\n}\n"

pub fn town() -> Plant {
  input.parse(town_file) catch e { panic("{e}") }
}

pub fn priced_town() -> Plant {
  input.parse(priced_town_file) catch e { panic("{e}") }
}

pub fn town_costs() -> input.Costs { priced_town().costs else panic("the example has prices") }

// The town with boosters that are far better than its high-pressure pump, so that it pays to hold
// the first stage at as low a pressure as is allowed.
pub fn town_with_poor_pump() -> Plant {
  var plant = town()
  plant.pumps.pressure_exchanger_percent = none
  plant.pumps.high_pressure_percent = 60.0
  plant.pumps.booster_percent = 85.0
  plant.search.max_boost_bar = 60.0
  plant
}

// The town on nearly fresh water, which needs less pressure than its pipes may lose.
pub fn town_on_fresh_water(piping_bar: input.Pressure) -> Plant {
  var plant = town()
  plant.feed.salinity_mg_l = 400.0
  plant.site.piping_bar = piping_bar
  plant
}

// Whether `value` is within `fraction` of `expected`.
pub fn is_close(value: F64, expected: F64, fraction: F64) -> Bool {
  (value - expected).abs() <= fraction * expected.abs()
}

// Any arrangement of up to three stages. Most are far outside the limits.
pub data AnyArrangement { first: Vessels, later: Later, per_vessel: PerVessel, recovery: Recovery }
pub type Vessels = Int where 1 <= it <= 300
pub type Later = List<(Vessels, Boost)> where it.size <= 2

pub fn AnyArrangement.get(self) -> Arrangement { arrange(@first, @later, @per_vessel, @recovery) }

pub fn arrange(
  first: Count,
  later: [(Vessels, Boost)],
  per_vessel: PerVessel,
  recovery_percent: Recovery,
) -> Arrangement {
  var stages: List<Stage> = [Stage { vessels: first, boost_bar: 0.0 }]
  for (vessels, boost_bar) in later { stages.push(Stage { vessels, boost_bar }) }
  Arrangement { stages, per_vessel, recovery_percent }
}

// A plant, with an arrangement that's known to pass in it.
pub data Solved { plant: Plant, known: Arrangement }

// Two arrangements that suit the town.
pub fn one_stage() -> Arrangement { arrange(60, [], 7, 42.0) }
pub fn two_stages() -> Arrangement { arrange(50, [(35, 12.0)], 6, 45.0) }

// A number between two positive ones, as likely to be in one decade as in another.
pub fn between(edit rng: Rng, low: F64, high: F64) -> F64 {
  (low * (high / low).pow(rng.float())).clamp(low, high)
}

// The town's plant in another place, with any membrane that's made for sea or brackish water.
pub fn likely_plant(edit rng: Rng) -> Plant {
  var plant = town()
  plant.feed = input.Feed {
    salinity_mg_l: 1500.0 + 43_500.0 * rng.float(),
    coldest_c: between(edit rng, 1.0, 20.0),
    warmest_c: between(edit rng, 20.0, 36.0),
  }

  plant.membrane.area_m2 = between(edit rng, 30.0, 41.0)
  plant.membrane.water_permeability_lmh_bar = between(edit rng, 0.8, 4.0)
  plant.membrane.salt_permeability_lmh = between(edit rng, 0.02, 0.3)
  plant.membrane.mass_transfer_lmh = between(edit rng, 80.0, 300.0)
  plant.membrane.pressure_drop_bar = between(edit rng, 0.1, 0.6)
  if rng.chance(0.3) { plant.pumps.pressure_exchanger_percent = none }
  plant
}

// The usual value, one near it, an end of its range, or anything in that range.
fn odd_value(edit rng: Rng, usual: F64, low: F64, high: F64) -> F64 {
  match rng.below(8) {
    0 => low
    1 => high
    2 | 3 => between(edit rng, max(low, 0.001), high)
    4 => (usual * between(edit rng, 0.1, 10.0)).clamp(low, high)
    else => usual
  }
}

// A plant from anywhere in the ranges that the input allows, however absurd. Its limits are as
// loose as they can be, so that absurd arrangements pass too.
pub fn odd_plant(seed: u64) -> Plant {
  var rng = random.new(seed)
  Plant {
    feed: input.Feed {
      salinity_mg_l: odd_value(edit rng, 36_000.0, 100.0, 120_000.0),
      coldest_c: odd_value(edit rng, 12.0, -2.0, 25.0),
      warmest_c: odd_value(edit rng, 28.0, 25.0, 50.0),
    },
    product: input.Product {
      flow_m3_day: odd_value(edit rng, 5000.0, 0.001, 1e7),
      max_salinity_mg_l: 1e7,
    },
    membrane: input.Membrane {
      area_m2: odd_value(edit rng, 37.0, 0.001, 1e7),
      water_permeability_lmh_bar: odd_value(edit rng, 1.25, 0.001, 1e7),
      salt_permeability_lmh: odd_value(edit rng, 0.055, 0.001, 1e7),
      water_percent_per_c: odd_value(edit rng, 3.0, 0.0, 20.0),
      salt_percent_per_c: odd_value(edit rng, 4.0, 0.0, 20.0),
      mass_transfer_lmh: odd_value(edit rng, 150.0, 0.001, 1e7),
      pressure_drop_bar: odd_value(edit rng, 0.3, 0.0, 120.0),
    },
    limits: input.Limits {
      max_feed_m3_h: 1e7,
      min_brine_m3_h: 0.001,
      max_permeate_m3_h: 1e7,
      max_recovery_percent: 100.0,
      max_pressure_bar: 120.0,
      max_pressure_drop_bar: 120.0,
    },
    aging: input.Aging {
      water_loss_percent: odd_value(edit rng, 20.0, 0.0, 99.0),
      salt_gain_percent: odd_value(edit rng, 35.0, 0.0, 1000.0),
      pressure_drop_gain_percent: odd_value(edit rng, 25.0, 0.0, 1000.0),
    },
    // Perfect pumps and no losses are usual here, since they come nearest to the least work.
    pumps: input.Pumps {
      intake_percent: odd_value(edit rng, 100.0, 1.0, 100.0),
      high_pressure_percent: odd_value(edit rng, 100.0, 1.0, 100.0),
      booster_percent: odd_value(edit rng, 100.0, 1.0, 100.0),
      pressure_exchanger_percent: if rng.chance(0.3) {
        none
      } else {
        odd_value(edit rng, 100.0, 1.0, 100.0)
      },
    },
    site: input.Site {
      intake_bar: odd_value(edit rng, 0.0, 0.0, 120.0),
      piping_bar: odd_value(edit rng, 0.0, 0.0, 120.0),
      permeate_bar: odd_value(edit rng, 0.0, 0.0, 120.0),
    },
  }
}

// The example's prices, each moved by up to `spread` times either way, and now and then to 0.
pub fn any_costs(edit rng: Rng, spread: F64) -> input.Costs {
  input.Costs {
    electricity_per_kwh: any_price(edit rng, 0.12, spread),
    treatment_per_m3: any_price(edit rng, 0.03, spread),
    intake_per_m3_day: any_price(edit rng, 150.0, spread),
    exchanger_per_m3_day: any_price(edit rng, 25.0, spread),
    vessel_each: any_price(edit rng, 4000.0, spread),
    membrane_each: any_price(edit rng, 600.0, spread),
    pump_each: any_price(edit rng, 20_000.0, spread),
    pump_per_kw: any_price(edit rng, 450.0, spread),
    membrane_life_years: between(edit rng, 1.0, 10.0),
    plant_life_years: between(edit rng, 10.0, 100.0),
    interest_percent: if rng.chance(0.2) { 0.0 } else { between(edit rng, 0.1, 100.0) },
    running_days: between(edit rng, 100.0, 366.0),
  }
}

fn any_price(edit rng: Rng, usual: F64, spread: F64) -> F64 {
  if rng.chance(0.1) { 0.0 } else { usual * between(edit rng, 1.0 / spread, spread) }
}
