// Compares the search with a separate, evolutionary one on random plants, and fails if that finds
// an arrangement with noticeably less energy, or cheaper water. The two share only the physics, the
// costing and the verdict.
//
//     stet build slow/rival.stet -o tmp/rival && tmp/rival && tmp/rival --cheapest
import cli
import parallel
import random { Rng }
import /src/energy
import /src/input { Costs, Plant, Tenths }
import /src/limits { Limit, StageLimit }
import /src/readings
import /src/search
import /src/search/goal { Goal }
import /src/train { Arrangement, Stage }

const town_file: Str = embed "../examples/town.json"

// Compares desal's search with an evolutionary one.
data Options {
  first: u32 = 0,     // the seed of the first plant
  plants: u32 = 140,  // how many plants to try
  cheapest: Bool,     // compare the cost of water, at random prices and under some energy ceilings
}

Options is cli.Cli

// A number between two positive ones, as likely to be in one decade as in another.
fn between(edit rng: Rng, low: F64, high: F64) -> F64 { low * (high / low).pow(rng.float()) }

// From a hamlet's well to a city's sea, with the example's bounds of up to 3 stages and 8 to a
// vessel.
fn random_plant(edit rng: Rng) -> Plant {
  var plant = input.parse(town_file) catch e { panic("{e}") }
  is_brackish = rng.chance(0.3)
  plant.feed = input.Feed {
    salinity_mg_l: if is_brackish {
      between(edit rng, 1500.0, 25_000.0)
    } else {
      between(edit rng, 25_000.0, 48_000.0)
    },
    coldest_c: between(edit rng, 2.0, 20.0),
    warmest_c: between(edit rng, 20.0, 36.0),
  }

  plant.product.flow_m3_day = between(edit rng, 50.0, 200_000.0)
  plant.product.max_salinity_mg_l = between(edit rng, 200.0, 1000.0)
  plant.membrane.water_permeability_lmh_bar = between(edit rng, 0.8, 4.0)
  plant.membrane.salt_permeability_lmh = between(edit rng, 0.03, 0.12)
  plant.membrane.mass_transfer_lmh = between(edit rng, 100.0, 220.0)
  plant.membrane.pressure_drop_bar = between(edit rng, 0.1, 0.5)
  plant.limits.min_brine_m3_h = between(edit rng, 2.0, 6.0)
  plant.limits.max_permeate_m3_h = between(edit rng, 0.6, 1.8)
  plant.limits.max_recovery_percent = between(edit rng, 10.0, 25.0)
  plant.limits.max_pressure_bar = between(edit rng, 55.0, 90.0)
  plant.site.intake_bar = between(edit rng, 1.0, 6.0)
  if rng.chance(0.3) { plant.pumps.pressure_exchanger_percent = none }
  if rng.chance(0.3) {
    budget = plant.product.flow_m3_h() / between(edit rng, 0.3, 0.7)
    plant.search.max_membranes = budget.ceil().to_int_clamped(1, 1_000_000)
  }

  plant
}

// Pumps that favor a boost, fresher water and pipes that lose much. The best arrangement is then
// often up against a stage's limits.
fn strain_stages(edit rng: Rng, edit plant: Plant) {
  plant.pumps.high_pressure_percent = between(edit rng, 45.0, 85.0)
  plant.feed.salinity_mg_l = between(edit rng, 200.0, 45_000.0)
  plant.site.piping_bar = between(edit rng, 0.3, 10.0)
  plant.search.max_boost_bar = 60.0
  if rng.chance(0.5) { plant.pumps.pressure_exchanger_percent = none }
}

const first_strained_seed = 100

// The example's prices, each moved by up to ten times either way, and now and then to 0.
fn random_costs(edit rng: Rng) -> Costs {
  Costs {
    electricity_per_kwh: random_price(edit rng, 0.12),
    treatment_per_m3: random_price(edit rng, 0.03),
    intake_per_m3_day: random_price(edit rng, 150.0),
    exchanger_per_m3_day: random_price(edit rng, 25.0),
    vessel_each: random_price(edit rng, 4000.0),
    membrane_each: random_price(edit rng, 600.0),
    pump_each: random_price(edit rng, 20_000.0),
    pump_per_kw: random_price(edit rng, 450.0),
    membrane_life_years: between(edit rng, 2.0, 10.0),
    plant_life_years: between(edit rng, 10.0, 40.0),
    interest_percent: between(edit rng, 1.0, 15.0),
    running_days: between(edit rng, 200.0, 366.0),
  }
}

fn random_price(edit rng: Rng, usual: F64) -> F64 {
  if rng.chance(0.1) { 0.0 } else { usual * between(edit rng, 0.1, 10.0) }
}

// A ceiling a little above the least energy, so that it usually rules out the cheapest plant.
fn add_ceiling(edit rng: Rng, edit plant: Plant) {
  least = search.best_by_stages(plant).first().map(best => energy.yearly_mean_kwh_m3(plant, best))
    else return
  plant.search.max_energy_kwh_m3 = least * (1.0 + between(edit rng, 0.002, 0.2))
}

fn scaled(gene: F64, low: Int, high: Int) -> Int {
  (F64(low) + gene * F64(high - low + 1)).floor().to_int_clamped(low, high)
}

// Each gene is from 0 to 1: the length of vessel, the recovery, and two for each stage. A stage's
// vessels go by the share of the plant's feed that each would get, from the least brine to thrice
// the most feed.
fn decode(plant: Plant, genes: [F64]) -> Arrangement {
  bounds = plant.search
  recovery = scaled(genes[1], bounds.min_recovery_percent.units, bounds.max_recovery_percent.units)
  most = plant.product.flow_m3_h() * 1000.0 / F64(recovery) / plant.limits.min_brine_m3_h
  span = 3.0 * plant.limits.max_feed_m3_h / plant.limits.min_brine_m3_h
  stages = List.filled_by(genes.size / 2 - 1, s => {
    boost = scaled(genes[3 + 2 * s].powi(2), 0, bounds.max_boost_bar.units)
    Stage {
      vessels: (most / span.pow(genes[2 + 2 * s])).round().to_int_clamped(1, 1_000_000),
      boost_bar: Tenths.units(if s == 0 { 0 } else { boost }),
    }
  })

  per_vessel = scaled(genes[0], 1, bounds.max_per_vessel)
  Arrangement { stages, per_vessel, recovery_percent: Tenths.units(recovery) }
}

const failing = 1000.0  // far more than any of these plants' energy or cost for a m³

// The energy or cost of an arrangement that passes, or else `failing` plus the sum of its breaches.
fn score(plant: Plant, goal: Goal, arrangement: Arrangement) -> F64 {
  if limits.accepts(plant, arrangement) { return goal.rate(plant, arrangement) }

  runs = train.operate_all(plant, arrangement.sketch())
  var total = failing
  for limit in Limit.all {
    reading = readings.worst_membrane(limit, runs).value
    if not limit.allows(plant, reading) { total += (reading / limit.bound(plant) - 1.0).abs() }
  }

  for limit in StageLimit.all {
    total += max(-readings.worst_stage(limit, plant, runs).value, 0.0)
      / plant.limits.max_pressure_bar
  }

  total += runs.sum(run => max(run.product.mg_l / plant.product.max_salinity_mg_l - 1.0, 0.0))
  if plant.search.max_membranes is some(most) {
    total += max(F64(arrangement.membranes()) / F64(most) - 1.0, 0.0)
  }

  if plant.search.max_energy_kwh_m3 is some(most) {
    total += max(energy.mean_kwh_m3(plant, runs) / most - 1.0, 0.0)
  }

  if total.is_nan() { F64.infinity() } else { total }
}

data Member { genes: List<F64>, score: F64 }

// Differential evolution: each member is crossed with the sum of one other and the gap between two
// more.
fn evolve(plant: Plant, goal: Goal, stages: Int, edit rng: Rng) -> Member {
  var members = List<Member>()
  for _ in 0..20 + 10 * stages {
    var genes = List<F64>()
    for _ in 0..2 + 2 * stages { genes.push(rng.float()) }
    members.push(Member { score: score(plant, goal, decode(plant, genes)), genes })
  }

  for _ in 0..150 * stages {
    for m in 0..members.size {
      [base, from, to] = rng.sample(members, 3) else panic("there are more than three members")
      stride = 0.4 + 0.5 * rng.float()
      var genes = copy members[m].genes
      for g in 0..genes.size {
        moved = base.genes[g] + stride * (to.genes[g] - from.genes[g])
        if rng.chance(0.9) { genes[g] = moved.clamp(0.0, 1.0) }
      }

      child = Member { score: score(plant, goal, decode(plant, genes)), genes }
      if child.score <= members[m].score { members[m] = child }
    }
  }

  members.min_by(member => member.score) else panic("there are members")
}

// The least that each side found for one number of stages, or infinity if it found nothing.
data Outcome { ours: F64, rivals: F64, details: Text }

fn compare(seed: u64, is_priced: Bool) -> List<Outcome> {
  var rng = random.new(seed), outcomes = List<Outcome>()
  var plant = random_plant(edit rng)
  if seed >= first_strained_seed { strain_stages(edit rng, edit plant) }
  goal: Goal = if is_priced { :least_cost(random_costs(edit rng)) } else { :least_energy }
  if is_priced and rng.chance(0.4) { add_ceiling(edit rng, edit plant) }

  ranked = search.best_by_stages(plant, goal)
  for stages in 1..=plant.search.max_stages {
    found = ranked.first_where(best => best.stages.size == stages)
    rival = evolve(plant, goal, stages, edit rng)
    outcomes.push(Outcome {
      ours: found.map(best => goal.rate(plant, best)) else F64.infinity(),
      rivals: if rival.score < failing { rival.score } else { F64.infinity() },
      details: "plant {seed}, {decode(plant, rival.genes)}",
    })
  }

  outcomes
}

const noticeably = 1.001

fn main() -> u8 {
  options = cli.read<Options>("rival") catch e { return cli.report(e) }
  by_plant =
    parallel.filled_by(options.plants, i => compare(u64(options.first + i), options.cheapest))
  outcomes =
    by_plant.flat_map(outcomes => outcomes).filter(it => min(it.ours, it.rivals).is_finite())
  losses = outcomes.filter(outcome => outcome.ours > outcome.rivals * noticeably)
  wins = outcomes.count(outcome => outcome.rivals > outcome.ours * noticeably)
  for loss in losses {
    Console.print("{loss.rivals} beats {loss.ours}: {loss.details}")
  }

  Console.print(
    "Of {outcomes.size} answers, the search lost {losses.size} and won {wins} by over 0.1%."
  )

  // A rival that's often beaten would show nothing.
  if losses.is_empty() and wins * 5 < outcomes.size { 0 } else { 1 }
}
