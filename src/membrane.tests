import ./samples { is_close, town }

fn at_25_c() -> Element {
  var plant = town()
  plant.feed.warmest_c = 25.0
  plant.site.permeate_bar = 0.0
  Element(plant, :new_warm)
}

// A slow model, straight from the three equations. It walks along the membrane in thin slices, and
// bisects for the flux in each. Returns the permeate and the brine.
fn sliced(element: Element, feed: Stream) -> (Stream, Stream) {
  slices = 400
  var brine = feed, water = 0.0, salt = 0.0
  for _ in 0..slices {
    transfer = element.mass_transfer_lmh * (brine.m3_h / 10.0).pow(0.5)
    var low = 0.0, high = 500.0, permeate_mg_l = 0.0
    for _ in 0..40 {
      flux = (low + high) / 2.0
      film = (flux / transfer).exp()
      permeate_mg_l = element.salt_lmh * brine.mg_l * film / (flux + element.salt_lmh * film)
      surface_mg_l = permeate_mg_l + (brine.mg_l - permeate_mg_l) * film
      driving = brine.bar
        - element.permeate_bar
        - seawater.osmotic_bar(surface_mg_l, element.celsius)
        + seawater.osmotic_bar(permeate_mg_l, element.celsius)
      if flux < element.water_lmh_bar * driving { low = flux } else { high = flux }
    }

    passed = low * element.area_m2 / F64(slices) / 1000.0
    water += passed
    salt += passed * permeate_mg_l
    brine = Stream {
      m3_h: feed.m3_h - water,
      mg_l: (feed.m3_h * feed.mg_l - salt) / (feed.m3_h - water),
      bar: brine.bar - element.pressure_drop_bar * (brine.m3_h / 10.0).pow(1.75) / F64(slices),
    }
  }

  (Stream { m3_h: water, mg_l: salt / water, bar: element.permeate_bar }, brine)
}

test "a membrane agrees with a finely sliced one" {
  element = Element(town(), each(Condition.all))
  (mg_l, bar) = each((36_000.0, 45.0), (36_000.0, 55.0), (65_000.0, 60.0), (3000.0, 15.0))
  feed = Stream { m3_h: each(5.0, 14.0), mg_l, bar }
  passage = element.solve(feed)
  (permeate, brine) = sliced(element, feed)
  expect is_close(passage.permeate.m3_h, permeate.m3_h, 0.01)
  expect is_close(passage.permeate.mg_l, permeate.mg_l, 0.015)
  expect is_close(feed.bar - passage.brine.bar, feed.bar - brine.bar, 0.015)
}

// Such a sheet gives about 28 m³/day and 99.8% rejection, at 55 bar and 8% recovery.
test "the example's membrane performs as a seawater membrane's data sheet says" {
  passage = at_25_c().solve(Stream { m3_h: 28.0 / 24.0 / 0.08, mg_l: 35_000.0, bar: 55.0 })
  expect is_close(passage.permeate.m3_h * 24.0, 28.0, 0.15)
  expect 0.997 < 1.0 - passage.permeate.mg_l / 35_000.0 < 0.9985
}

test "the salty layer is thicker when the water moves slowly" {
  slow = at_25_c().solve(Stream { m3_h: 4.0, mg_l: 36_000.0, bar: 55.0 })
  fast = at_25_c().solve(Stream { m3_h: 14.0, mg_l: 36_000.0, bar: 55.0 })
  expect slow.surface_mg_l > fast.surface_mg_l > fast.brine.mg_l
}

test "warmth and age change the properties by what was entered" {
  warm = Element(town(), :new_warm)
  cold = Element(town(), :new_cold)
  aged = Element(town(), :aged_cold)
  expect (cold.celsius, warm.celsius, Element(town(), :aged_warm).celsius) == (12.0, 28.0, 28.0)
  expect is_close(warm.water_lmh_bar, 1.25 * 1.03 * 1.03 * 1.03, 1e-12)
  expect is_close(warm.salt_lmh, 0.055 * 1.04 * 1.04 * 1.04, 1e-12)
  expect is_close(cold.mass_transfer_lmh, 111.0, 0.01)
  expect is_close(cold.pressure_drop_bar, 0.325, 0.01)
  expect is_close(aged.water_lmh_bar, cold.water_lmh_bar * 0.8, 1e-12)
  expect is_close(aged.salt_lmh, cold.salt_lmh * 1.35, 1e-12)
  expect is_close(aged.pressure_drop_bar, cold.pressure_drop_bar * 1.25, 1e-12)
}

test "water and salt are conserved, for any feed" (
  flow: u8,
  salinity: u8,
  bar: u8,
  condition: Condition,
) {
  feed = Stream { m3_h: F64(flow) / 10.0, mg_l: 100.0 + F64(salinity) * 470.0, bar: F64(bar) }
  Passage { permeate, brine, .. } = Element(town(), condition).solve(feed)
  expect permeate.m3_h >= 0.0 and brine.m3_h >= 0.0
  expect is_close(permeate.m3_h + brine.m3_h, feed.m3_h, 1e-12)
  expect is_close(permeate.salt_g_h() + brine.salt_g_h(), feed.salt_g_h(), 1e-12)
}

test "a very permeable membrane doesn't press its brine further than a sliced one" {
  element = Element {
    ..at_25_c(),
    water_lmh_bar: each(5.0, 50.0),
    mass_transfer_lmh: each(150.0, 1e5),
  }

  feed = Stream { m3_h: each(0.5, 2.0, 8.0), mg_l: 36_000.0, bar: each(30.0, 40.0, 60.0) }
  (_, brine) = sliced(element, feed)
  expect element.solve(feed).brine.mg_l <= brine.mg_l * 1.005
}
