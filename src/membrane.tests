import random
import ./samples { between, is_close, likely_plant, town }
import ./slices { sliced }

fn at_25_c() -> Element {
  var plant = town()
  plant.feed.warmest_c = 25.0
  plant.site.permeate_bar = 0.0
  Element(plant, :new_warm)
}

test "a membrane agrees with a finely sliced one" {
  element = Element(town(), each(Period.year.conditions()))
  (mg_l, bar) = each((36_000.0, 45.0), (36_000.0, 55.0), (65_000.0, 60.0), (3000.0, 15.0))
  feed = Stream { m3_h: each(5.0, 14.0), mg_l, bar }
  passage = element.solve(feed)
  (permeate, brine) = sliced(element, feed)
  expect is_close(passage.permeate.m3_h, permeate.m3_h, 0.01)
  expect is_close(passage.permeate.mg_l, permeate.mg_l, 0.015)
  expect is_close(feed.bar - passage.brine.bar, feed.bar - brine.bar, 0.015)
}

// How the membrane's permeate flow, permeate salinity and pressure drop differ from the sliced
// one's, as fractions. It's none if the membrane is past the example's limit on recovery or on
// pressure.
fn errors(element: Element, m3_h: F64, mg_l: F64, driving_bar: F64) -> (F64, F64, F64)? {
  bar = seawater.osmotic_bar(mg_l, element.celsius) + element.permeate_bar + driving_bar
  feed = Stream { m3_h, mg_l, bar }
  passage = element.solve(feed)
  if bar > 83.0 or passage.permeate.m3_h > 0.15 * m3_h { return none }

  (permeate, brine) = sliced(element, feed)
  (
    passage.permeate.m3_h / permeate.m3_h - 1.0,
    passage.permeate.mg_l / permeate.mg_l - 1.0,
    (bar - passage.brine.bar) / (bar - brine.bar) - 1.0,
  )
}

// Nearer than 3 bar to osmotic pressure, a membrane makes so little that a fraction of it says
// nothing. slices.tests has such membranes, as parts of whole plants.
test "the example's membrane is within 1.5% of a sliced one, down to the least flow" {
  element = Element(town(), each(Period.year.conditions()))
  mg_l = each(1500.0, 20_000.0, 36_000.0, 50_000.0, 70_000.0)
  for m3_h in [3.4, 4.0, 4.6, 15.0] {
    for driving_bar in [3.0, 8.0, 15.0, 25.0] {
      (flow, salt, drop) = errors(element, m3_h, mg_l, driving_bar) else continue
      expect flow.abs() <= 0.015 and salt.abs() <= 0.015 and drop.abs() <= 0.015
    }
  }
}

fn expect_likely_membrane_within(fraction: F64, seed: u64, condition: Condition) {
  var rng = random.new(seed)
  element = Element(likely_plant(edit rng), condition)
  m3_h = between(edit rng, 3.4, 15.0)
  mg_l = 1500.0 + 78_500.0 * rng.float()
  (flow, salt, drop) = errors(element, m3_h, mg_l, between(edit rng, 3.0, 40.0)) else return
  expect -fraction <= flow <= 0.005 and -0.005 <= salt <= fraction and -0.005 <= drop <= fraction
}

// A likely plant's water is from 1 to 36 °C.
test "other membranes are within 5% of a sliced one, and never flattered by over 0.5%" (seed: u64) {
  expect_likely_membrane_within(0.05, seed, each(Period.year.conditions()))
}

// Heat makes a membrane more permeable, and so harder to solve in one piece.
test "at any temperature they're within 10%, and still never flattered by over 0.5%" (
  seed: u64,
  celsius: Celsius,
) {
  expect_likely_membrane_within(0.1, seed, each(Period.day(celsius).conditions()))
}

// Such a sheet gives about 28 m³/day and 99.8% rejection, at 55 bar and 8% recovery.
test "the example's membrane performs as a seawater membrane's data sheet says" {
  passage = at_25_c().solve(Stream { m3_h: 28.0 / 24.0 / 0.08, mg_l: 35_000.0, bar: 55.0 })
  expect is_close(passage.permeate.m3_h * 24.0, 28.0, 0.15)
  expect 0.997 < 1.0 - passage.permeate.mg_l / 35_000.0 < 0.9985
}

test "the salty layer is thicker when the water moves slowly" {
  slow = at_25_c().solve(Stream { m3_h: 4.0, mg_l: 36_000.0, bar: 55.0 })
  fast = at_25_c().solve(Stream { m3_h: 14.0, mg_l: 36_000.0, bar: 55.0 })
  expect slow.surface_mg_l > fast.surface_mg_l > fast.brine.mg_l
}

test "warmth and age change the properties by what was entered" {
  warm = Element(town(), :new_warm)
  cold = Element(town(), :new_cold)
  aged = Element(town(), :aged_cold)
  expect (cold.celsius, warm.celsius, Element(town(), :aged_warm).celsius) == (12.0, 28.0, 28.0)
  expect is_close(warm.water_lmh_bar, 1.25 * 1.03 * 1.03 * 1.03, 1e-12)
  expect is_close(warm.salt_lmh, 0.055 * 1.04 * 1.04 * 1.04, 1e-12)
  expect is_close(cold.mass_transfer_lmh, 111.0, 0.01)
  expect is_close(cold.pressure_drop_bar, 0.325, 0.01)
  expect is_close(aged.water_lmh_bar, cold.water_lmh_bar * 0.8, 1e-12)
  expect is_close(aged.salt_lmh, cold.salt_lmh * 1.35, 1e-12)
  expect is_close(aged.pressure_drop_bar, cold.pressure_drop_bar * 1.25, 1e-12)
}

test "water and salt are conserved, for any feed" (
  flow: u8,
  salinity: u8,
  bar: u8,
  condition: Condition,
) {
  feed = Stream { m3_h: F64(flow) / 10.0, mg_l: 100.0 + F64(salinity) * 470.0, bar: F64(bar) }
  Passage { permeate, brine, .. } = Element(town(), condition).solve(feed)
  expect permeate.m3_h >= 0.0 and brine.m3_h >= 0.0
  expect is_close(permeate.m3_h + brine.m3_h, feed.m3_h, 1e-12)
  expect is_close(permeate.salt_g_h() + brine.salt_g_h(), feed.salt_g_h(), 1e-12)
}

test "a very permeable membrane doesn't press its brine further than a sliced one" {
  element = Element {
    ..at_25_c(),
    water_lmh_bar: each(5.0, 50.0),
    mass_transfer_lmh: each(150.0, 1e5),
  }

  feed = Stream { m3_h: each(0.5, 2.0, 8.0), mg_l: 36_000.0, bar: each(30.0, 40.0, 60.0) }
  (_, brine) = sliced(element, feed)
  expect element.solve(feed).brine.mg_l <= brine.mg_l * 1.005
}
