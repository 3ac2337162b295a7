// Tests what the two searches find together. src/search/ has the tests of each part.
import random
import ./hard_plants
import ./input { Bounds, Costs, Tenths }
import ./samples { Solved, arrange, between, town }
import ./search/built_plants
import ./search/family { Family }
import ./search/try_all { Settings }

// A village that needs only a few vessels, with the numbers that shape the answer drawn at random.
fn village(seed: u64) -> Plant {
  var rng = random.new(seed), plant = town()
  plant.product.flow_m3_day = 60.0 + 140.0 * rng.float()
  plant.product.max_salinity_mg_l = 200.0 + 600.0 * rng.float()
  plant.feed.salinity_mg_l = 15_000.0 + 30_000.0 * rng.float()
  plant.limits.max_pressure_bar = 55.0 + 30.0 * rng.float()
  plant.limits.max_permeate_m3_h = 0.7 + rng.float()
  if rng.below(3) == 0 { plant.pumps.pressure_exchanger_percent = none }
  if rng.below(3) == 0 { plant.search.max_membranes = 6 + rng.below(15) }
  plant.search.max_stages = 2
  plant.search.max_per_vessel = 5
  plant
}

// A village's pumps are cheap enough here that a booster pays in some plants and not in others.
fn cheapest_for_village(seed: Int) -> Goal {
  var rng = random.new(u64(seed)), costs = samples.any_costs(edit rng, 10.0)
  costs.pump_each /= 100.0
  :least_cost(costs)
}

// The example's prices, as multiples of `unit`.
fn costs_in(unit: F64) -> Costs {
  Costs {
    ..samples.town_costs(),
    electricity_per_kwh: 0.12 * unit,
    treatment_per_m3: 0.03 * unit,
    intake_per_m3_day: 150.0 * unit,
    exchanger_per_m3_day: 25.0 * unit,
    vessel_each: 4000.0 * unit,
    membrane_each: 600.0 * unit,
    pump_each: 20_000.0 * unit,
    pump_per_kw: 450.0 * unit,
  }
}

fn both_goals() -> List<Goal> { [:least_energy, :least_cost(samples.town_costs())] }

// The energy of what's recommended. It's infinite if nothing is.
fn least_by_search(plant: Plant) -> F64 {
  best_by_stages(plant).first().map(best => energy.yearly_mean_kwh_m3(plant, best))
    else F64.infinity()
}

// The least energy with these settings, in one stage or two.
fn least_by_trying(plant: Plant, settings: Settings) -> F64 {
  min(
    try_all.least(plant, :least_energy, 1, settings),
    try_all.least(plant, :least_energy, 2, settings),
  )
}

// Compares the search with trying every arrangement of this many stages that the bounds allow.
// Returns whether any passes.
fn compare_with_all(
  seed: Int,
  bounds: Bounds,
  stages: StageCount,
  goal: Goal = :least_energy,
) -> Bool {
  var plant = village(u64(seed))
  plant.search = Bounds { ..bounds, max_membranes: plant.search.max_membranes }
  least = try_all.least(plant, goal, stages, try_all.every_setting(bounds))
  found = best_with(plant, stages, goal).map(best => goal.rate(plant, best)) else F64.infinity()
  expect least <= found <= least * 1.001
  least.is_finite()
}

// Whether what was found passes, and is as good as the known arrangement to within 0.1%.
fn is_as_good(found: Arrangement?, solved: Solved, goal: Goal) -> Bool {
  Solved { plant, known } = solved
  expect limits.accepts(plant, known)
  found is some(best)
    and limits.accepts(plant, best)
    and goal.rate(plant, best) <= goal.rate(plant, known) * 1.001
}

// Whether the recommendation is that good.
fn is_matched(solved: Solved, goal: Goal = :least_energy) -> Bool {
  is_as_good(best_by_stages(solved.plant, goal).first(), solved, goal)
}

// Whether the best with as many stages as the known arrangement is that good.
fn is_matched_in_its_stages(solved: Solved, goal: Goal = :least_energy) -> Bool {
  is_as_good(best_with(solved.plant, solved.known.stages.size, goal), solved, goal)
}

// Against trying every arrangement, on small plants.

test "the search agrees with trying every arrangement" {
  set_time_limit(120s)
  var plant = village(u64(each(0..12)))
  plant.search.min_recovery_percent = 35.0
  plant.search.max_recovery_percent = 35.1
  plant.search.max_boost_bar = 0.1

  least = least_by_trying(plant, try_all.every_setting(plant.search))
  expect least <= least_by_search(plant) <= least * 1.001
}

test "over wide bounds, the search does as well as any point of a grid" {
  set_time_limit(120s)
  plant = village(u64(each(20..26)))
  coarse = Settings { recoveries: [20.0, 28.0, 36.0, 44.0, 52.0], boosts: [0.0, 4.0, 12.0] }
  expect least_by_search(plant) <= least_by_trying(plant, coarse) * 1.001
}

test "one stage is the best of every length of vessel and every recovery" {
  set_time_limit(120s)
  expect List.filled_by(8, i => compare_with_all(30 + i, Bounds {}, 1)).count(it => it) >= 6
}

test "two stages are the best of every boost up to 10 bar, in a band of recoveries" {
  set_time_limit(120s)
  bounds = Bounds {
    max_per_vessel: 5,
    min_recovery_percent: 39.7,
    max_recovery_percent: 40.3,
    max_boost_bar: 10.0,
  }

  expect List.filled_by(6, i => compare_with_all(40 + i, bounds, 2)).count(it => it) >= 4
}

test "three stages are the best of every pair of small boosts, in a band of recoveries" {
  set_time_limit(120s)
  bounds = Bounds {
    max_per_vessel: 4,
    min_recovery_percent: 39.9,
    max_recovery_percent: 40.1,
    max_boost_bar: 0.5,
  }

  expect List.filled_by(10, i => compare_with_all(50 + i, bounds, 3)).count(it => it) >= 4
}

test "the cheapest water is the cheapest of every arrangement, in bands of recoveries" {
  set_time_limit(120s)
  band = Bounds { max_per_vessel: 4, min_recovery_percent: 39.9, max_recovery_percent: 40.1 }
  (stages, bounds) = each(
    (1, Bounds {}),
    (2, Bounds { ..band, max_boost_bar: 10.0 }),
    (3, Bounds { ..band, max_boost_bar: 0.3 }),
  )

  passed = List.filled_by(8, i => compare_with_all(60 + i, bounds, stages, cheapest_for_village(i)))
  expect passed.count(it => it) >= 3
}

// The cost is then flat along most axes, or along all of them.
test "with just one price, or none, the answer is still the cheapest" {
  set_time_limit(120s)
  free = costs_in(0.0)
  costs = each(
    free,
    Costs { ..free, pump_each: 1e12 },
    Costs { ..free, vessel_each: 1.0 },
    Costs { ..free, treatment_per_m3: 1.0 },
  )

  bounds = Bounds {
    max_per_vessel: 4,
    min_recovery_percent: 39.9,
    max_recovery_percent: 40.1,
    max_boost_bar: 1.0,
  }

  passed = List.filled_by(6, i => compare_with_all(40 + i, bounds, 2, :least_cost(costs)))
  expect passed.count(it => it) >= 3
}

// Against an arrangement that's known to pass.

test "whatever passes is matched, however little room the budget and the limits leave" {
  set_time_limit(120s)
  (spare, first_seed) = each((0.0, 0), (0.001, 100), (0.02, 200))
  var rng = random.new(u64(first_seed + each(0..30)))
  solved = built_plants.draw(edit rng, :tight(spare))
  goal: Goal = if rng.chance(0.5) {
    :least_energy
  } else {
    :least_cost(samples.any_costs(edit rng, 10.0))
  }

  expect is_matched_in_its_stages(solved, goal)
}

// With the target just over what the arrangement makes, few others near it pass.
test "whatever passes is matched on small brackish plants, with no budget" {
  set_time_limit(120s)
  seed = each(0..18)
  Solved { plant: hamlet, known } = hard_plants.brackish_hamlets()[seed % 3]
  var rng = random.new(u64(seed)), plant = copy hamlet
  loop {
    plant.feed.salinity_mg_l = hamlet.feed.salinity_mg_l * between(edit rng, 0.9, 1.1)
    plant.product.flow_m3_day = hamlet.product.flow_m3_day * between(edit rng, 0.95, 1.05)
    plant.site.piping_bar = hamlet.site.piping_bar * between(edit rng, 0.8, 1.2)
    built_plants.fit_target(edit plant, known)
    plant.product.max_salinity_mg_l *= 1.0001
    if limits.accepts(plant, known) { break }
  }

  expect is_matched_in_its_stages(Solved { plant, known })
}

test "on a tight budget, either goal finds the best, and allowing more stages doesn't hide it" {
  set_time_limit(120s)
  var solved = each(
    hard_plants.tight_village(),
    hard_plants.tight_brackish_city(),
    hard_plants.tight_salty_city(),
    hard_plants.tight_town(),
    hard_plants.tight_pressure(),
    hard_plants.tight_hamlet(),
  )

  if each(false, true) { solved.plant.search.max_stages = 3 }
  expect is_matched(solved, each(both_goals()))
}

test "a budget that's barely enough is still shared well between the stages" {
  set_time_limit(120s)
  expect is_matched_in_its_stages(hard_plants.thin_sliver())
}

test "a small brackish plant gets its least energy, however few arrangements pass near it" {
  set_time_limit(120s)
  expect is_matched(each(hard_plants.brackish_hamlets()))
}

test "a hamlet's lone arrangement is found, with every limit exactly on it" {
  set_time_limit(120s)
  Solved { plant: fitted, known } = each(
    hard_plants.lone_hard_boost(),
    hard_plants.lone_short_vessels(),
    hard_plants.lone_lossy_pipes(),
    hard_plants.lone_three_stages(),
  )

  expect limits.accepts(fitted, known)

  // With the ceiling on it too, no other length of vessel can stand in for it unless it's as good.
  var plant = copy fitted
  plant.search.max_energy_kwh_m3 = energy.yearly_mean_kwh_m3(plant, known)
  expect best_with(plant, known.stages.size) is not none
}

test "brackish water, where most boosts leave a stage idle" {
  set_time_limit(120s)
  expect is_matched_in_its_stages(hard_plants.easily_idled())
}

test "a lightly loaded plant gets its longest vessels if they save energy" {
  expect is_matched_in_its_stages(hard_plants.lightly_loaded())
}

test "with a poor high-pressure pump, the answer is the best in which every stage works" {
  set_time_limit(120s)
  plant = samples.town_with_poor_pump()
  sound = arrange(39, [(44, 29.8), (34, 22.4)], 5, 61.4)
  expect limits.accepts(plant, sound)
  expect samples.is_close(least_by_search(plant), energy.yearly_mean_kwh_m3(plant, sound), 0.001)
}

test "a stage isn't left to coast if boosting it hard saves energy" {
  set_time_limit(120s)
  known = arrange(100, [(61, 8.4)], 8, 71.0)
  expect is_matched(Solved { plant: hard_plants.two_valleys(), known })
}

// Whatever passes at one recovery passes within the engineer's bounds too. The valleys lie at
// different recoveries, so each of them is the only one at some of these.
test "no fixed recovery beats the answer, whichever valley is the deeper" {
  set_time_limit(120s)
  var rng = random.new(u64(each(0..24))), plant = hard_plants.two_valleys()
  plant.feed.salinity_mg_l = between(edit rng, 4500.0, 5500.0)
  plant.product.flow_m3_day = 100_000.0  // Whole vessels then cost next to nothing.
  plant.site.piping_bar = between(edit rng, 4.0, 6.0)
  plant.site.intake_bar = between(edit rng, 2.0, 3.0)
  best = best_with(plant, 2) else panic("expected an answer")

  for tenths in 540..=740 by 40 {
    plant.search.max_recovery_percent = Tenths.units(tenths)
    plant.search.min_recovery_percent = Tenths.units(tenths)
    if first_try.floor_of(plant, Family { stages: 2, per_vessel: 8 }) is some(fixed) {
      expect energy.yearly_mean_kwh_m3(plant, best) <= fixed.cost * 1.002
    }
  }
}

// Up against the bounds, the budget and the ceiling.

test "the answers keep to the bounds, one for each number of stages, with the least energy first" {
  set_time_limit(120s)
  var plant = town()
  plant.product.flow_m3_day = 300.0
  plant.pumps.pressure_exchanger_percent = none  // This makes high recovery and boosts attractive.
  plant.search = Bounds {
    max_stages: 2,
    max_per_vessel: 5,
    max_recovery_percent: 42.5,
    max_boost_bar: 1.5,
  }

  [best, other] = best_by_stages(plant) else panic("expected two answers")
  expect best.stages.size == 2 and other.stages.size == 1
  expect energy.yearly_mean_kwh_m3(plant, best) < energy.yearly_mean_kwh_m3(plant, other)
  expect best.per_vessel <= 5 and best.recovery_percent == 42.5
  expect best.stages[0].boost_bar == 0.0 and best.stages[1].boost_bar <= 1.5
}

test "an answer goes right down to the least recovery, and so does a near miss" {
  var plant = town()  // Its best recovery is about 36%.
  plant.search = Bounds { max_stages: 1, min_recovery_percent: 45.3 }
  expect best_by_stages(plant).map(best => best.recovery_percent.units) == [453]

  plant.limits.max_pressure_bar = 30.0
  expect near_miss.find(plant) is some(miss) and miss.recovery_percent == 45.3
}

test "an answer goes right up to a membrane's limit on recovery" {
  var plant = town()
  plant.product.flow_m3_day = 18.0
  plant.search = Bounds { max_stages: 1, max_per_vessel: 1 }
  expect best_by_stages(plant).map(best => best.recovery_percent.units) == [150]
}

test "a budget that leaves room for just one layout is met exactly" {
  var plant = town()
  plant.product.flow_m3_day = 15.0
  plant.search = Bounds { max_stages: 2, max_membranes: 1 }
  expect best_by_stages(plant).map(best => best.membranes()) == [1]
}

// The town's least for one, two and three stages is 2.083, 2.077 and 2.100 kWh/m³.
test "a number of stages that can't meet the energy ceiling is left out" {
  set_time_limit(120s)
  var plant = town()
  plant.search.max_energy_kwh_m3 = 2.09
  expect best_by_stages(plant).map(best => best.stages.size) == [2, 1]
}

// An engineer may well take her ceiling from the answer of a plain search. With seed 3, the search
// once settled in a valley that was wholly above the ceiling, and found nothing.
test "a ceiling that's exactly on the least energy still leaves an answer" {
  set_time_limit(120s)
  var rng = random.new(u64(each(2, 3, 6, 10))), plant = hard_plants.two_valleys()
  plant.feed.salinity_mg_l = between(edit rng, 4500.0, 5500.0)
  plant.site.piping_bar = between(edit rng, 4.0, 6.0)
  plant.site.intake_bar = between(edit rng, 2.0, 3.0)
  if rng.chance(0.5) { plant = village(u64(rng.below(100))) }
  known = best_with(plant, 2) else return

  plant.search.max_energy_kwh_m3 = energy.yearly_mean_kwh_m3(plant, known)
  for goal in both_goals() {
    expect is_matched_in_its_stages(Solved { plant, known }, goal)
  }
}

// What prices change.

test "a booster is bought only if it saves more than it costs" {
  set_time_limit(120s)
  (pump_each, is_bought) = each((20_000.0, true), (1_000_000.0, false))
  goal = Goal.least_cost(Costs { ..samples.town_costs(), pump_each })
  expect best_with(town(), 2, goal) is some(best) and (best.stages[1].boost_bar > 0.0) == is_bought
}

// Prices of 1e-200 once left the search with no slope to follow.
test "the currency doesn't change which plant is cheapest" {
  best = best_with(town(), 1, :least_cost(costs_in(each(1.0, 5e7, 1e-200))))
  expect best == arrange(60, [], 8, 50.4)
}

// Plants that could keep a search going for very long.

// Nothing stops this plant from growing, so it has hundreds of millions of vessels.
test "a plant with no real salt target or least brine is still designed in good time" {
  set_time_limit(120s)
  var plant = town()
  plant.product = input.Product { flow_m3_day: 1e7, max_salinity_mg_l: 1e7 }
  plant.limits = samples.odd_plant(0).limits
  expect best_with(plant, 2) is not none
}

test "a plant where two lengths of vessel tie is still designed in good time" {
  set_time_limit(120s)
  plant = hard_plants.tied_lengths()
  expect best_with(plant, 3) is some(best) and energy.yearly_mean_kwh_m3(plant, best) < 4.24
}

// What becomes of a near miss.

test "a near miss that turns out to pass leads to the best arrangement, and any other is only shown" {
  plant = hard_plants.tight_hamlet().plant
  goal = each(both_goals())
  expect follow_up(plant, goal, arrange(9, [], 1, 10.1)) == :ranked([arrange(9, [], 1, 10.9)])
  expect follow_up(plant, goal, arrange(8, [], 1, 10.1)) == :missed(arrange(8, [], 1, 10.1))
}
