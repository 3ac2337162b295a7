import ./samples { arrange, one_stage, town, two_stages }

fn town_runs() -> List<Run> { train.operate_all(town(), one_stage().sketch()) }

test "too little water is broken, in the condition that falls short" {
  var runs = town_runs()
  expect output_row(town(), runs).cells()
    == ["product flow, m³/day", "exactly 5000", "5000.000", "ok", ""]

  runs[2].product.m3_h = 200.0
  expect output_row(town(), runs).cells()
    == ["product flow, m³/day", "exactly 5000", "4800.000", "BROKEN", "aged, coldest"]
}

test "a product that isn't a number is broken, whichever run it's in" {
  var runs = town_runs()
  at = each(0..4)
  runs[at].product = membrane.Stream { m3_h: F64.nan(), mg_l: F64.nan(), bar: 0.0 }
  for row in [output_row(town(), runs), salinity_row(town(), runs)] {
    expect not row.is_met and row.place == runs[at].condition.title()
  }
}

// The second stage's first membrane passes everything, so the next has a recovery of 0 / 0.
test "a membrane with no feed isn't hidden by the ones before it" {
  var plant = town()
  plant.membrane.area_m2 = 1e7
  plant.membrane.salt_permeability_lmh = 1e7
  plant.limits.max_recovery_percent = 100.0
  recovery = rows(plant, arrange(60, [(4, 50.0)], 7, 42.0))[Int(Limit.recovery)]
  expect not recovery.is_met and recovery.place.starts_with("stage 2, membrane 2")
}

test "the budget's row is broken by one membrane too many" {
  var plant = town()
  plant.search.max_membranes = 509
  expect rows(plant, two_stages()).filter(row => not row.is_met).map(row => row.cells())
    == [["membranes in all", "at most 509", "510", "BROKEN", ""]]
}

// Runs of two stages that are fed fresh water at 9 bar, with 0.5 bar on the permeate's side.
fn level_runs() -> List<Run> {
  var runs = train.operate_all(town(), two_stages().sketch())
  for edit run in runs {
    for edit stage in run.stages {
      stage.feed = membrane.Stream { m3_h: 9.0, mg_l: 100.0, bar: 9.0 }
    }
  }

  runs
}

test "a driving pressure of exactly 0 is ok, and any less is broken" {
  (bar, worst, mark) =
    each((0.5, "0.000", "ok"), (0.5 - 1e-15, "-0.000", "BROKEN"), (F64.nan(), "NaN", "BROKEN"))
  var runs = level_runs()
  runs[2].stages[1].feed.bar = bar
  expect stage_row(town(), :driving_pressure, runs).cells()
    == ["driving pressure, bar", "at least 0", worst, mark, "stage 2, aged, coldest"]
}

test "a tie between stages goes to the first condition, and then to the earlier stage" {
  var runs = level_runs()
  expect stage_row(town(), :driving_pressure, runs).place == "stage 1, new, coldest"

  runs[1].stages[1].feed.bar = 8.0
  runs[2].stages[0].feed.bar = 8.0
  expect stage_row(town(), :driving_pressure, runs).place == "stage 2, new, warmest"
}

test "a pipe pressure of exactly 0 is ok, and any less is broken" {
  (bar, worst, mark) =
    each((0.3, "0.000", "ok"), (0.3 - 1e-15, "-0.000", "BROKEN"), (F64.nan(), "NaN", "BROKEN"))
  var runs = level_runs()
  runs[3].stages[1].membranes[5].brine.bar = bar
  expect stage_row(town(), :pipe_pressure, runs).cells()
    == ["pipe pressure, bar", "at least 0", worst, mark, "stage 2, aged, warmest"]
}
