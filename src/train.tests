import ./samples { AnyArrangement, arrange, is_close, odd_plant, one_stage, town, two_stages }

test "any arrangement makes the water required, and conserves water and salt" (
  sample: AnyArrangement,
  condition: Condition,
) {
  Run { feed, product, brine, .. } = operate(town(), sample.get().sketch(), condition)
  expect 5000.0 <= product.m3_h * 24.0 <= 5000.001
  expect is_close(product.m3_h / feed.m3_h * 1000.0, F64(sample.recovery.units), 1e-9)
  expect is_close(product.m3_h + brine.m3_h, feed.m3_h, 1e-9)
  expect is_close(product.salt_g_h() + brine.salt_g_h(), feed.m3_h * 36_000.0, 1e-9)
}

test "any plant that the input allows conserves water and salt, in each membrane and in all" (
  seed: u64,
  sample: AnyArrangement,
  condition: Condition,
) {
  plant = odd_plant(seed)
  Run { feed, product, brine, stages, .. } = operate(plant, sample.get().sketch(), condition)
  expect product.m3_h >= plant.product.flow_m3_day / 24.0
  expect is_close(product.m3_h + brine.m3_h, feed.m3_h, 1e-9)
  expect is_close(product.salt_g_h() + brine.salt_g_h(), feed.salt_g_h(), 1e-9)
  for stage in stages {
    for passage in stage.membranes {
      salt_g_h = passage.permeate.salt_g_h() + passage.brine.salt_g_h()
      expect is_close(salt_g_h, passage.feed.salt_g_h(), 1e-9)
      expect passage.permeate.mg_l > 0.0 and passage.brine.mg_l > 0.0
    }
  }
}

test "each membrane is fed the brine of the one before" {
  run = operate(town(), two_stages().sketch(), :aged_warm)
  first = run.stages[0].membranes
  second = run.stages[1].membranes
  expect first[0].feed == Stream { ..run.feed, m3_h: run.feed.m3_h / 50.0 }
  for i in 1..6 {
    expect first[i].feed == first[i - 1].brine and second[i].feed == second[i - 1].brine
  }

  expect is_close(second[0].feed.m3_h * 35.0, first[5].brine.m3_h * 50.0, 1e-12)
  expect second[0].feed.mg_l == first[5].brine.mg_l
  expect second[0].feed.bar == first[5].brine.bar - 0.3 + 12.0
  expect run.brine.bar == second[5].brine.bar - 0.3
}

test "two equal stages with no boost or pipes act as one long vessel" {
  var plant = town()
  plant.site.piping_bar = 0.0
  long = operate(plant, arrange(60, [], 8, 45.0).sketch(), :new_cold)
  halves = operate(plant, arrange(60, [(60, 0.0)], 4, 45.0).sketch(), :new_cold)
  expect is_close(halves.feed.bar, long.feed.bar, 1e-8)
  expect is_close(halves.product.mg_l, long.product.mg_l, 1e-8)
}

test "cold and age take more pressure, and warmth and age pass more salt" {
  runs = Period.year.conditions().map(condition => operate(town(), one_stage().sketch(), condition))
  [new_cold, new_warm, aged_cold, aged_warm] = runs else panic("there are four conditions")
  expect 65.0 > aged_cold.feed.bar > new_cold.feed.bar > new_warm.feed.bar > 50.0
  expect 500.0 > aged_warm.product.mg_l > new_warm.product.mg_l > new_cold.product.mg_l > 100.0
  expect aged_warm.feed.bar > new_warm.feed.bar and aged_cold.product.mg_l > new_cold.product.mg_l
}

// This is how the engineer did it by hand.
test "a day's water runs as a plant whose coldest and warmest are both that temperature" (
  seed: u64,
  sample: AnyArrangement,
  celsius: input.Celsius,
) {
  plant = odd_plant(seed)
  var edited = copy plant
  edited.feed = input.Feed { ..plant.feed, coldest_c: celsius, warmest_c: celsius }

  sketch = sample.get().sketch()
  expect operate_all(plant, sketch, :day(celsius)) == [
    Run { ..operate(edited, sketch, :new_warm), condition: :new_at(celsius) },
    Run { ..operate(edited, sketch, :aged_cold), condition: :aged_at(celsius) },
  ]
}
