import ./membrane { Condition, Element, Stream }
import ./samples { AnyArrangement, arrange, is_close, odd_plant, town }
import ./seawater
import ./train { StageRun }

// Round numbers, for working by hand. The second stage takes 270 m³/h.
fn by_hand(boost_bar: F64, brine_bar: F64) -> Run {
  feed = Stream { m3_h: 360.0, mg_l: 36_000.0, bar: 60.0 }
  Run {
    condition: :new_cold,
    feed,
    product: Stream { m3_h: 144.0, mg_l: 0.0, bar: 0.5 },
    brine: Stream { m3_h: 216.0, mg_l: 60_000.0, bar: brine_bar },
    stages: [
      StageRun { feed, boost_bar: 0.0, membranes: [] },
      StageRun { feed: Stream { ..feed, m3_h: 270.0 }, boost_bar, membranes: [] },
    ],
  }
}

test "an exchanger leaves the high-pressure pump only the product's share" {
  var plant = town()
  plant.pumps.booster_percent = 75.0
  drawn = power(plant, by_hand(0.0, 58.0))
  expect is_close(drawn.intake_kw, 10.0 * 4.0 / 0.8, 1e-12)
  expect is_close(drawn.high_pressure_kw, 4.0 * 60.0 / 0.86, 1e-12)
  expect is_close(drawn.boosters_kw, 6.0 * (60.0 - 55.1) / 0.75, 1e-12)
  expect is_close(kwh_m3(plant, by_hand(0.0, 58.0)), 2.557429, 1e-6)
}

test "brine pressure that the feed can't use earns nothing" {
  expect is_close(power(town(), by_hand(20.0, 78.0)).boosters_kw, 7.5 * 20.0 / 0.8, 1e-12)
}

test "with no exchanger, the high-pressure pump lifts all the feed" {
  var plant = town()
  plant.pumps.pressure_exchanger_percent = none
  drawn = power(plant, by_hand(0.0, 58.0))
  expect is_close(drawn.high_pressure_kw, 10.0 * 60.0 / 0.86, 1e-12) and drawn.boosters_kw == 0.0
}

// The free energy that the streams gain. A straight-line osmotic pressure understates it.
fn least_kw(plant: Plant, run: Run) -> F64 {
  bar_per_mg_l = seawater.osmotic_bar(1.0, Element(plant, run.condition).celsius)
  [run.product, run.brine].sum(stream => {
    bar_per_mg_l * stream.salt_g_h() * (stream.mg_l / run.feed.mg_l).ln() / 36.0
  })
}

test "even perfect pumps and membranes don't beat the least work of separation" (
  sample: AnyArrangement,
  condition: Condition,
  is_permeable: Bool,
) {
  var plant = town()
  plant.pumps = input.Pumps {
    intake_percent: 100.0,
    high_pressure_percent: 100.0,
    booster_percent: 100.0,
    pressure_exchanger_percent: 100.0,
  }

  plant.site = input.Site { intake_bar: 0.0, piping_bar: 0.0, permeate_bar: 0.0 }
  plant.membrane.pressure_drop_bar = 0.0
  if is_permeable { plant.membrane.water_permeability_lmh_bar = 100.0 }

  run = train.operate(plant, sample.get().sketch(), condition)
  expect power(plant, run).total_kw() >= least_kw(plant, run)
}

test "no plant that the input allows beats the least work of separation" (
  seed: u64,
  sample: AnyArrangement,
  condition: Condition,
) {
  plant = odd_plant(seed)
  run = train.operate(plant, sample.get().sketch(), condition)

  // If next to nothing is separated, the least work is all rounding, on the scale of this.
  rounding_kw = 1e-12 * run.feed.salt_g_h() / 1000.0
  expect power(plant, run).total_kw() >= least_kw(plant, run) - rounding_kw
}

// This once came to a negative energy.
test "a feed that the boost leaves under suction doesn't drive its pump as a turbine" {
  var plant = town()
  plant.pumps.high_pressure_percent = 20.0
  run = train.operate(plant, arrange(60, [(60, 120.0)], 7, 42.0).sketch(), :new_cold)
  expect run.feed.bar < 0.0 and power(plant, run).high_pressure_kw == 0.0
  expect power(plant, run).total_kw() >= least_kw(plant, run)
}

test "each pump is sized for its own hardest condition" {
  runs = [by_hand(10.0, 50.0), by_hand(20.0, 58.0)]
  expect is_close(Pump.booster(1).size_kw(town(), runs), 7.5 * 20.0 / 0.8, 1e-12)
  expect is_close(Pump.exchanger_booster.size_kw(town(), runs), 6.0 * (60.0 - 47.5) / 0.8, 1e-12)
}
