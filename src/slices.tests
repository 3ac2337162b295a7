// The physics again, slowly and from its equations, to check the solver against.
import random
import ./input { Plant }
import ./membrane { Condition, Element, Stream }
import ./samples { arrange, between, is_close, likely_plant, town }
import ./search
import ./seawater
import ./train { Arrangement }

// A slow model, straight from the three equations. It walks along the membrane in thin slices, and
// bisects for the flux in each. Returns the permeate and the brine.
pub fn sliced(element: Element, feed: Stream) -> (Stream, Stream) {
  slices = 400
  var brine = feed, water = 0.0, salt = 0.0
  for _ in 0..slices {
    transfer = element.mass_transfer_lmh * (brine.m3_h / 10.0).pow(0.5)
    var low = 0.0, high = 500.0, permeate_mg_l = 0.0
    for _ in 0..40 {
      flux = (low + high) / 2.0
      film = (flux / transfer).exp()
      permeate_mg_l = element.salt_lmh * brine.mg_l * film / (flux + element.salt_lmh * film)
      surface_mg_l = permeate_mg_l + (brine.mg_l - permeate_mg_l) * film
      driving = brine.bar
        - element.permeate_bar
        - seawater.osmotic_bar(surface_mg_l, element.celsius)
        + seawater.osmotic_bar(permeate_mg_l, element.celsius)
      if flux < element.water_lmh_bar * driving { low = flux } else { high = flux }
    }

    passed = low * element.area_m2 / F64(slices) / 1000.0
    water += passed
    salt += passed * permeate_mg_l
    brine = Stream {
      m3_h: feed.m3_h - water,
      mg_l: (feed.m3_h * feed.mg_l - salt) / (feed.m3_h - water),
      bar: brine.bar - element.pressure_drop_bar * (brine.m3_h / 10.0).pow(1.75) / F64(slices),
    }
  }

  (Stream { m3_h: water, mg_l: salt / water, bar: element.permeate_bar }, brine)
}

// The product of a whole plant of sliced membranes, with its feed pump set to `feed_bar`.
fn sliced_plant(
  plant: Plant,
  arrangement: Arrangement,
  condition: Condition,
  feed_bar: F64,
) -> Stream {
  element = Element(plant, condition)
  var m3_h = plant.product.flow_m3_day / 24.0 / (F64(arrangement.recovery_percent.units) / 1000.0)
  var mg_l = plant.feed.salinity_mg_l, bar = feed_bar, water = 0.0, salt = 0.0
  for stage in arrangement.stages {
    vessels = F64(stage.vessels)
    var stream = Stream { m3_h: m3_h / vessels, mg_l, bar: bar + F64(stage.boost_bar.units) / 10.0 }
    for _ in 0..arrangement.per_vessel {
      (permeate, brine) = sliced(element, stream)
      water += vessels * permeate.m3_h
      salt += vessels * permeate.m3_h * permeate.mg_l
      stream = brine
    }

    m3_h = stream.m3_h * vessels
    mg_l = stream.mg_l
    bar = stream.bar - plant.site.piping_bar
  }

  Stream { m3_h: water, mg_l: salt / water, bar: element.permeate_bar }
}

// At the pressure that's reported, a plant of sliced membranes makes the water that's reported.
// Solving a membrane in one piece errs toward less and saltier water, by up to `fraction`.
fn expect_agreement(plant: Plant, arrangement: Arrangement, fraction: F64) {
  for run in train.operate_all(plant, arrangement.sketch()) {
    product = sliced_plant(plant, arrangement, run.condition, run.feed.bar)
    expect -fraction <= run.product.m3_h / product.m3_h - 1.0 <= 0.0005
    expect -0.0005 <= run.product.mg_l / product.mg_l - 1.0 <= fraction
  }
}

test "the example's best design is within 0.2% of a sliced plant" {
  expect_agreement(town(), arrange(126, [(99, 3.2)], 3, 36.2), 0.002)
}

// The search would make use of any place where the solver is too hopeful. Of the first 300 seeds,
// 96 is the most hopeful, and 180 is the furthest off.
test "the best designs for other plants are within 1.5% of a sliced plant" {
  set_time_limit(120s)
  var rng = random.new(each(0, 1, 2, 3, 4, 5, 6, 8, 9, 10, 96, 180))
  var plant = likely_plant(edit rng)
  plant.search.max_stages = 2
  ranked = search.best_by_stages(plant)
  expect not ranked.is_empty()
  for best in ranked { expect_agreement(plant, best, 0.015) }
}
