import random
import ./limits
import ./samples { AnyArrangement, any_costs, arrange, is_close, likely_plant, town, town_costs }

test "the engineer's two plants cost what she worked out" {
  lean = bill(town(), town_costs(), arrange(45, [(29, 5.8)], 7, 55.2))
  thrifty = bill(town(), town_costs(), arrange(126, [(99, 3.2)], 3, 36.2))
  expect lean.per_m3().to_fixed(4) == "0.4708" and thrifty.per_m3().to_fixed(4) == "0.5395"
  expect (1.0 - lean.to_buy() / thrifty.to_buy()).to_fixed(2) == "0.39"
}

type Life = Int where 1 <= it <= 100
type Permille = Int where 0 <= it <= 1000

// Each payment is worth less today, the later it's made.
test "the yearly payments repay the price with its interest" (years: Life, permille: Permille) {
  share = yearly_share(F64(permille) / 10.0, F64(years))
  worth = List.filled_by(years, year => share / (1.0 + F64(permille) / 1000.0).powi(year + 1))
  expect is_close(worth.sum(), 1.0, 1e-12)
}

test "next to no interest costs the same as none" {
  percent = each(0.0, 5e-324, 1e-321, 1e-300, 1e-15, 1e-13, 1e-11)
  years = each(1.0, 4.5, 100.0)
  expect is_close(yearly_share(percent, years), 1.0 / years, 1e-11)
}

// The cost of water, worked out as README.md describes it, without the bill's list of items.
fn plain_cost(plant: Plant, costs: Costs, arrangement: Arrangement) -> F64 {
  runs = train.operate_all(plant, arrangement.sketch())
  product = plant.product.flow_m3_day
  feed = runs[0].feed.m3_h * 24.0
  booster_efficiency = plant.pumps.booster_percent / 100.0

  var sizes: List<F64> = [
    most(runs, run => energy.power(plant, run).intake_kw),
    most(runs, run => energy.power(plant, run).high_pressure_kw),
  ]
  var hardware = feed * costs.intake_per_m3_day
  for s, stage in arrangement.stages {
    hardware += F64(stage.vessels) * costs.vessel_each
    if stage.boost_bar == 0.0 { continue }
    bar = F64(stage.boost_bar.units) / 10.0
    sizes.push(most(runs, run => run.stages[s].feed.m3_h * bar / 36.0 / booster_efficiency))
  }

  if plant.pumps.pressure_exchanger_percent is some(percent) {
    hardware += (feed - product) * (costs.exchanger_per_m3_day else panic("expected a price"))
    sizes.push(most(runs, run => {
      run.brine.m3_h * (run.feed.bar - run.brine.bar * percent / 100.0) / 36.0 / booster_efficiency
    }))
  }

  hardware += sizes.sum(kw => costs.pump_each + costs.pump_per_kw * kw)
  membranes = F64(arrangement.membranes()) * costs.membrane_each
  i = costs.interest_percent / 100.0
  repaid = [(hardware, costs.plant_life_years), (membranes, costs.membrane_life_years)].sum(
    ((price, n)) => if i == 0.0 { price / n } else { price * i / (1.0 - (1.0 + i).pow(-n)) }
  )
  daily = energy.yearly_mean_kwh_m3(plant, arrangement) * product * costs.electricity_per_kwh
    + feed * costs.treatment_per_m3
  (repaid + daily * costs.running_days) / (product * costs.running_days)
}

fn most(runs: [Run], kw: fn(Run) -> F64) -> F64 {
  var largest = 0.0
  for run in runs { largest = max(largest, kw(run)) }
  largest
}

test "the cost of water agrees with a plain model" (seed: u64, sample: AnyArrangement) {
  var rng = random.new(seed)
  plant = likely_plant(edit rng)
  costs = any_costs(edit rng, 100.0)
  per_m3 = bill(plant, costs, sample.get()).per_m3()
  expect is_close(per_m3, plain_cost(plant, costs, sample.get()), 1e-9)
}

// This holds the list of pumps against the electricity, which is worked out without it.
test "the pumps that are bought can draw all the power in every condition" (
  seed: u64,
  sample: AnyArrangement,
) {
  plant = samples.odd_plant(seed)
  charges = bill(plant, town_costs(), sample.get()).charges
  bought_kw = charges.filter(charge => charge.item is :pump(_)).sum(charge => charge.amount)
  for run in train.operate_all(plant, sample.get().sketch()) {
    expect energy.power(plant, run).total_kw() <= bought_kw * (1.0 + 1e-12)
  }
}

test "prices never change whether an arrangement passes" (seed: u64, sample: AnyArrangement) {
  var rng = random.new(seed), plant = samples.odd_plant(seed)
  plant.search.max_energy_kwh_m3 = samples.between(edit rng, 1.0, 100.0)
  priced = Plant { ..plant, costs: any_costs(edit rng, 1e6) }
  expect limits.accepts(priced, sample.get()) == limits.accepts(plant, sample.get())
}
