import random
import ./margins
import ./readings { Reading }
import ./samples { AnyArrangement, arrange, odd_plant, one_stage, town, two_stages }

fn with_bound(take start: Plant, limit: Limit, bound: F64) -> Plant {
  var plant = start
  match limit {
    :feed_flow => plant.limits.max_feed_m3_h = bound
    :brine_flow => plant.limits.min_brine_m3_h = bound
    :permeate_flow => plant.limits.max_permeate_m3_h = bound
    :recovery => plant.limits.max_recovery_percent = bound
    :feed_pressure => plant.limits.max_pressure_bar = bound
    :pressure_drop => plant.limits.max_pressure_drop_bar = bound
    :outlet_pressure => panic("this bound changes the flows too")
  }

  plant
}

test "the worst membrane alone decides each limit" {
  limit = each(Limit.all.filter(limit => limit is not :outlet_pressure))
  arrangement = each(one_stage(), two_stages())
  reading = readings.worst_membrane(limit, train.operate_all(town(), arrangement.sketch())).value
  expect accepts(with_bound(town(), limit, reading), arrangement)

  a_hair_tighter = reading * if limit.is_minimum { 1.000001 } else { 0.999999 }
  expect not accepts(with_bound(town(), limit, a_hair_tighter), arrangement)
}

test "a good average doesn't excuse the first membrane in warm water" {
  runs = train.operate_all(town(), one_stage().sketch())
  worst = readings.worst_membrane(:permeate_flow, runs)
  expect worst is Reading { condition: :new_warm, stage: 1, position: 1, .. }

  // The average membrane makes 0.5 m³/h.
  plant = with_bound(town(), :permeate_flow, 0.9)
  expect runs.filter(run => not accepts_run(plant, run)).map(run => run.condition) == [:new_warm]
  expect not accepts(plant, one_stage())
}

test "pressure that only aged membranes in cold water need is still too much" {
  runs = train.operate_all(town(), two_stages().sketch())
  worst = readings.worst_membrane(:feed_pressure, runs)
  expect worst is Reading { condition: :aged_cold, stage: 2, position: 1, .. }

  plant = with_bound(town(), :feed_pressure, worst.value - 0.1)
  expect runs.filter(run => not accepts_run(plant, run)).map(run => run.condition) == [:aged_cold]
  expect not accepts(plant, two_stages())
}

test "a boost that leaves the first stage under suction is rejected" {
  var plant = town()
  plant.limits.max_permeate_m3_h = 100.0
  plant.limits.max_recovery_percent = 100.0
  runs = train.operate_all(plant, arrange(60, [(60, 70.0)], 7, 42.0).sketch())
  expect Limit.all.filter(
    limit => not limit.allows(plant, readings.worst_membrane(limit, runs).value)
  ) == [:outlet_pressure]
  expect not accepts(plant, arrange(60, [(60, 70.0)], 7, 42.0))
}

test "the water has to meet the target when the membranes are aged and warm" {
  var plant = town()
  plant.product.max_salinity_mg_l =
    train.operate(plant, one_stage().sketch(), :aged_warm).product.mg_l
  expect accepts(plant, one_stage())
  plant.product.max_salinity_mg_l -= 0.01
  expect not accepts(plant, one_stage())
}

test "the budget counts the membranes of every stage" {
  var plant = town()
  plant.search.max_membranes = 510
  expect accepts(plant, two_stages())
  plant.search.max_membranes = 509
  expect not accepts(plant, two_stages())
}

// With so vast a membrane, more permeate means less drop along it and so more permeate still. The
// output jumps from too little to nearly all the feed, and this once passed as "28.8% recovery".
test "an arrangement is rejected if no pressure holds it at its recovery" {
  var plant = town()
  plant.feed.salinity_mg_l = 1774.0
  plant.product = input.Product { flow_m3_day: 26_000.0, max_salinity_mg_l: 2000.0 }
  plant.membrane.area_m2 = 30_000.0
  plant.limits = odd_plant(0).limits
  arrangement = arrange(18, [], 6, 28.8)

  run = train.operate(plant, arrangement.sketch(), :new_warm)
  expect run.product.m3_h > 0.9 * run.feed.m3_h
  expect not accepts(plant, arrangement)
  expect margins.rows(plant, arrangement).filter(row => not row.is_met).map(row => row.title)
    == ["product flow, m³/day"]
}

test "whatever passes runs at the recovery that it was given" (seed: u64, sample: AnyArrangement) {
  plant = odd_plant(seed)
  if not accepts(plant, sample.get()) { return }
  for run in train.operate_all(plant, sample.get().sketch()) {
    expect (run.product.m3_h / run.feed.m3_h * 100.0).to_fixed(1) == "{sample.recovery}"
  }
}

// 4800 m³/day at 40% leaves 300 m³/h of brine, which is 3 m³/h for each of 100 vessels.
test "a brine flow that's exactly the least allowed passes" {
  var plant = town()
  plant.product.flow_m3_day = 4800.0
  plant.limits.min_brine_m3_h = 3.0
  expect accepts(plant, arrange(100, [], 6, 40.0))
  expect not accepts(plant, arrange(101, [], 6, 40.0))
}

type FeedTenths = Int where 1 <= it <= 200

// With one membrane to a vessel, each flow can be worked out by hand, as an exact decimal.
test "a flow that meets its limit on paper keeps it, and one a millionth past it doesn't" (
  vessels: samples.Vessels,
  feed_tenths: FeedTenths,
  recovery: input.Recovery,
) {
  permeate = feed_tenths * recovery.units  // in ten-thousandths of a m³/h
  (limit, on_paper) = each(
    (Limit.feed_flow, F64(feed_tenths) / 10.0),
    (Limit.brine_flow, F64(feed_tenths * 1000 - permeate) / 10_000.0),
    (Limit.permeate_flow, F64(permeate) / 10_000.0),
    (Limit.recovery, F64(recovery.units) / 10.0),
  )

  var plant = with_bound(Plant { ..town(), limits: odd_plant(0).limits }, limit, on_paper)
  plant.product.flow_m3_day = F64(permeate * vessels * 24) / 10_000.0
  reading = readings.worst_membrane(
    limit,
    train.operate_all(plant, arrange(vessels, [], 1, recovery).sketch()),
  ).value
  expect limit.allows(plant, reading)

  past = on_paper * if limit.is_minimum { 0.999999 } else { 1.000001 }
  expect not limit.allows(plant, past)
}

// Its first stage holds seawater at 1.18 bar in the warmest water.
test "a stage that's used as a pipe is rejected" {
  expect not accepts(samples.town_with_poor_pump(), arrange(58, [(60, 51.0), (42, 18.9)], 5, 58.6))
}

test "a stage is idle as soon as its driving pressure is below 0" {
  plant = samples.town_with_poor_pump()
  expect accepts(plant, arrange(39, [(44, 29.8), (34, 22.4)], 5, 61.4))
  expect not accepts(plant, arrange(39, [(44, 29.9), (34, 22.4)], 5, 61.4))
}

test "a last stage that the pipes leave idle is rejected too" {
  var plant = town()
  plant.product.max_salinity_mg_l = 600.0
  plant.site.piping_bar = 8.0
  expect not accepts(plant, arrange(80, [(30, 0.0)], 6, 40.0))
  expect accepts(plant, arrange(80, [(30, 8.0)], 6, 40.0))
}

test "a feed that's no saltier than the target needs only the permeate's pressure" {
  feed = Stream { m3_h: 10.0, mg_l: each(100.0, 499.0, 500.0), bar: 0.5 }
  expect driving_bar(town(), 28.0, feed) == 0.0
  expect driving_bar(town(), 28.0, Stream { ..feed, mg_l: 501.0 }) < 0.0
}

// This holds the rule against the solver, which knows nothing of it.
test "no membrane of an idle stage makes water that meets the target" (
  seed: u64,
  sample: AnyArrangement,
  condition: Condition,
) {
  var rng = random.new(seed), plant = samples.likely_plant(edit rng)
  plant.product.max_salinity_mg_l = samples.between(edit rng, 10.0, 50_000.0)
  for stage in train.operate(plant, sample.get().sketch(), condition).stages {
    if StageLimit.driving_pressure.reading(plant, condition, stage) >= 0.0 { continue }
    for passage in stage.membranes {
      expect passage.permeate.m3_h == 0.0 or passage.permeate.mg_l > plant.product.max_salinity_mg_l
    }
  }
}

// The booster's inlet is at -1.278 bar, and with the smaller boost at 0.003 bar.
test "a booster that draws from a vacuum is rejected" {
  plant = samples.town_on_fresh_water(piping_bar: 5.0)
  expect not accepts(plant, arrange(51, [(29, 15.0)], 8, 60.0))
  expect accepts(plant, arrange(51, [(29, 11.5)], 8, 60.0))
}

test "a vacuum in the pipe after the last stage is rejected" {
  expect not accepts(samples.town_on_fresh_water(piping_bar: 10.0), arrange(60, [], 8, 50.0))
  expect accepts(samples.town_on_fresh_water(piping_bar: 9.0), arrange(60, [], 8, 50.0))
}

test "an arrangement that's exactly on the energy ceiling passes, and one a hair above doesn't" {
  arrangement = each(one_stage(), two_stages())
  kwh_m3 = energy.yearly_mean_kwh_m3(town(), arrangement)
  (ceiling, passes) = each((kwh_m3, true), (kwh_m3.nextafter(0.0), false))
  var plant = town()
  plant.search.max_energy_kwh_m3 = ceiling
  expect accepts(plant, arrangement) == passes
  expect margins.rows(plant, arrangement).last() is some(row)
    and row.title == "mean energy, kWh/m³"
    and row.is_met == passes
}

fn broken_on(celsius: input.Celsius, plant: Plant, arrangement: Arrangement) -> List<Text> {
  margins.rows(plant, arrangement, :day(celsius))
    .filter(row => not row.is_met)
    .map(row => row.title)
}

test "the worst membrane in a day's water decides each limit" {
  limit = each(Limit.all.filter(limit => limit is not :outlet_pressure))
  celsius: input.Celsius = each(-2.0, 19.25)
  reading = readings.worst_membrane(
    limit,
    train.operate_all(town(), two_stages().sketch(), :day(celsius)),
  ).value
  expect holds_in(with_bound(town(), limit, reading), two_stages(), :day(celsius))

  tighter = with_bound(town(), limit, reading * if limit.is_minimum { 1.000001 } else { 0.999999 })
  expect not accepts(tighter, two_stages(), :day(celsius))
  expect broken_on(celsius, tighter, two_stages()) == ["{limit.title}, {limit.unit}"]
}

// Warmth raises the osmotic pressure, and this first stage has almost nothing to spare at 28 °C.
test "a stage's driving pressure is judged at the day's temperature" {
  plant = samples.town_with_poor_pump()
  arrangement = arrange(39, [(44, 29.8), (34, 22.4)], 5, 61.4)
  expect accepts(plant, arrangement, :day(28.0))
  expect not accepts(plant, arrangement, :day(28.5))
  expect broken_on(28.5, plant, arrangement).has("driving pressure, bar")
}

test "the budget holds on any day" {
  var plant = town()
  plant.search.max_membranes = 509
  expect not holds_in(plant, two_stages(), :day(19.0))
  expect broken_on(19.0, plant, two_stages()) == ["membranes in all"]
}

test "one day's energy isn't held to the ceiling, but the year's still is" {
  var plant = town()
  kwh_m3 = energy.yearly_mean_kwh_m3(plant, two_stages())
  plant.search.max_energy_kwh_m3 = kwh_m3
  runs = train.operate_all(plant, two_stages().sketch(), :day(5.0))
  expect runs.all(run => energy.kwh_m3(plant, run) > kwh_m3)
  expect accepts(plant, two_stages(), :day(5.0))

  plant.search.max_energy_kwh_m3 = kwh_m3.nextafter(0.0)
  expect not accepts(plant, two_stages(), :day(5.0))
  expect broken_on(5.0, plant, two_stages()).is_empty()
}

// Its first membrane makes too much only when it's new and at 28 °C.
test "a mild day doesn't excuse a membrane that breaks a limit in the warmest water" {
  arrangement = arrange(36, [], 7, 42.0)
  expect holds_in(town(), arrangement, :day(19.0))
  expect not accepts(town(), arrangement, :day(19.0))
}
