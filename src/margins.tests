import ./samples { arrange, one_stage, town, two_stages }

fn town_runs() -> List<Run> { train.operate_all(town(), one_stage().sketch()) }

test "too little water is broken, in the condition that falls short" {
  var runs = town_runs()
  expect output_row(town(), runs).cells()
    == ["product flow, m³/day", "exactly 5000", "5000.000", "ok", ""]

  runs[2].product.m3_h = 200.0
  expect output_row(town(), runs).cells()
    == ["product flow, m³/day", "exactly 5000", "4800.000", "BROKEN", "aged, coldest"]
}

test "a product that isn't a number is broken, whichever run it's in" {
  var runs = town_runs()
  at = each(0..4)
  runs[at].product = membrane.Stream { m3_h: F64.nan(), mg_l: F64.nan(), bar: 0.0 }
  for row in [output_row(town(), runs), salinity_row(town(), runs)] {
    expect not row.is_met and row.place == runs[at].condition.title()
  }
}

// The second stage's first membrane passes everything, so the next has a recovery of 0 / 0.
test "a membrane with no feed isn't hidden by the ones before it" {
  var plant = town()
  plant.membrane.area_m2 = 1e7
  plant.membrane.salt_permeability_lmh = 1e7
  plant.limits.max_recovery_percent = 100.0
  recovery = rows(plant, arrange(60, [(4, 50.0)], 7, 42.0))[Int(Limit.recovery)]
  expect not recovery.is_met and recovery.place.starts_with("stage 2, membrane 2")
}

test "the budget's row is broken by one membrane too many" {
  var plant = town()
  plant.search.max_membranes = 509
  expect rows(plant, two_stages()).filter(row => not row.is_met).map(row => row.cells())
    == [["membranes in all", "at most 509", "510", "BROKEN", ""]]
}

// Runs of two stages that are fed fresh water at 9 bar, with 0.5 bar on the permeate's side.
fn level_runs() -> List<Run> {
  var runs = train.operate_all(town(), two_stages().sketch())
  for edit run in runs {
    for edit stage in run.stages {
      stage.feed = membrane.Stream { m3_h: 9.0, mg_l: 100.0, bar: 9.0 }
    }
  }

  runs
}

test "a driving pressure of exactly 0 is ok, and any less is broken" {
  (bar, worst, mark) =
    each((0.5, "0.000", "ok"), (0.5 - 1e-15, "-0.000", "BROKEN"), (F64.nan(), "NaN", "BROKEN"))
  var runs = level_runs()
  runs[2].stages[1].feed.bar = bar
  expect stage_row(town(), :driving_pressure, runs).cells()
    == ["driving pressure, bar", "at least 0", worst, mark, "stage 2, aged, coldest"]
}

test "a tie between stages goes to the first condition, and then to the earlier stage" {
  var runs = level_runs()
  expect stage_row(town(), :driving_pressure, runs).place == "stage 1, new, coldest"

  runs[1].stages[1].feed.bar = 8.0
  runs[2].stages[0].feed.bar = 8.0
  expect stage_row(town(), :driving_pressure, runs).place == "stage 2, new, warmest"
}

test "a pipe pressure of exactly 0 is ok, and any less is broken" {
  (bar, worst, mark) =
    each((0.3, "0.000", "ok"), (0.3 - 1e-15, "-0.000", "BROKEN"), (F64.nan(), "NaN", "BROKEN"))
  var runs = level_runs()
  runs[3].stages[1].membranes[5].brine.bar = bar
  expect stage_row(town(), :pipe_pressure, runs).cells()
    == ["pipe pressure, bar", "at least 0", worst, mark, "stage 2, aged, warmest"]
}

// The output and the recovery fix the last membrane's brine, so only rounding tells them apart.
test "in a day's water, the brine that new and aged have alike is placed in new" (
  celsius: input.Celsius,
) {
  brine = rows(town(), one_stage(), :day(celsius))[Int(Limit.brine_flow)]
  expect brine.worst == "4.795" and brine.place == "stage 1, membrane 7, new"
}

test "if membranes don't age, every place in a day's water is in new" (
  sample: samples.AnyArrangement,
  celsius: input.Celsius,
) {
  var plant = town()
  plant.aging = input.Aging {
    water_loss_percent: 0.0,
    salt_gain_percent: 0.0,
    pressure_drop_gain_percent: 0.0,
  }

  expect not rows(plant, sample.get(), :day(celsius)).any(row => row.place.contains("aged"))
}

test "a tie between membranes goes to new before it goes to the earlier place" {
  var runs = train.operate_all(town(), two_stages().sketch(), :day(19.0))
  runs[0].stages[1].membranes[2].feed.m3_h = 14.0
  runs[0].stages[1].membranes[4].feed.m3_h = 14.000_000_001
  (aged_m3_h, place) = each(
    (14.0, "stage 2, membrane 3, new"),
    (14.000_000_002, "stage 2, membrane 3, new"),
    (14.000_01, "stage 1, membrane 1, aged"),
  )

  runs[1].stages[0].membranes[0].feed.m3_h = aged_m3_h
  expect limit_row(town(), :feed_flow, :day(19.0), runs).place == place
}

test "a membrane that keeps a limit isn't tied with one that breaks it" {
  var runs = train.operate_all(town(), one_stage().sketch(), :day(19.0))
  runs[0].stages[0].membranes[0].feed.bar = 83.0
  runs[1].stages[0].membranes[0].feed.bar = 83.000_000_001
  row = limit_row(town(), :feed_pressure, :day(19.0), runs)
  expect not row.is_met and row.place == "stage 1, membrane 1, aged"
}

test "the year names the very worst membrane, and the first of several only if they're equal" {
  var runs = town_runs()
  runs[0].stages[0].membranes[2].feed.m3_h = 14.0
  (aged_m3_h, place) = each(
    (14.0, "stage 1, membrane 3, new, coldest"),
    (14.000_000_001, "stage 1, membrane 1, aged, warmest"),
  )

  runs[3].stages[0].membranes[0].feed.m3_h = aged_m3_h
  expect limit_row(town(), :feed_flow, :year, runs).place == place
}
