import ./samples { arrange, one_stage, town, two_stages }

fn town_runs() -> List<Run> { train.operate_all(town(), one_stage().sketch()) }

test "too little water is broken, in the condition that falls short" {
  var runs = town_runs()
  expect output_row(town(), runs).cells()
    == ["product flow, m³/day", "exactly 5000", "5000.000", "ok", ""]

  runs[2].product.m3_h = 200.0
  expect output_row(town(), runs).cells()
    == ["product flow, m³/day", "exactly 5000", "4800.000", "BROKEN", "aged, coldest"]
}

test "a product that isn't a number is broken, whichever run it's in" {
  var runs = town_runs()
  at = each(0..4)
  runs[at].product = membrane.Stream { m3_h: F64.nan(), mg_l: F64.nan(), bar: 0.0 }
  for row in [output_row(town(), runs), salinity_row(town(), runs)] {
    expect not row.is_met and row.place == runs[at].condition.title
  }
}

// The second stage's first membrane passes everything, so the next has a recovery of 0 / 0.
test "a membrane with no feed isn't hidden by the ones before it" {
  var plant = town()
  plant.membrane.area_m2 = 1e7
  plant.membrane.salt_permeability_lmh = 1e7
  plant.limits.max_recovery_percent = 100.0
  recovery = rows(plant, arrange(60, [(4, 50.0)], 7, 42.0))[Int(Limit.recovery)]
  expect not recovery.is_met and recovery.place.starts_with("stage 2, membrane 2")
}

test "the budget's row is broken by one membrane too many" {
  var plant = town()
  plant.search.max_membranes = 509
  expect rows(plant, two_stages()).filter(row => not row.is_met).map(row => row.cells())
    == [["membranes in all", "at most 509", "510", "BROKEN", ""]]
}
