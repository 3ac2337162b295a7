// The report's table of limits, each marked "ok" or "BROKEN". The marks are worked out from the
// readings that the table shows, and are proved to agree with the verdict.
import unicode
import ./energy
import ./input { Plant }
import ./limits { Limit, StageLimit }
import ./membrane { Period }
import ./readings
import ./train { Arrangement, Run }

pub data Row { title: Text, limit: Text, worst: Text, is_met: Bool, place: Text = "" }

// Whether every membrane in these runs keeps the limit.
spec fn membranes_keep(limit: Limit, plant: Plant, runs: [Run]) -> Bool {
  every run in runs {
    every stage in run.stages {
      every passage in stage.membranes { limit.allows(plant, limit.reading(passage)) }
    }
  }
}

// Whether every stage in these runs keeps the limit.
spec fn stages_keep(limit: StageLimit, plant: Plant, runs: [Run]) -> Bool {
  every run in runs {
    every stage in run.stages { limit.reading(plant, run.condition, stage) >= 0.0 }
  }
}

// Each limit, beside the worst that any one membrane does in any condition.
fn limit_row(plant: Plant, limit: Limit, period: Period, runs: [Run]) -> Row {
  claim result.is_met == membranes_keep(limit, plant, runs)
  claim result.worst == readings.worst_membrane(limit, runs).value.to_fixed(3)

  worst = readings.worst_membrane(limit, runs)
  Row {
    title: "{limit.title}, {limit.unit}",
    limit: "{if limit.is_minimum { "at least" } else { "at most" }} {limit.bound(plant)}",
    worst: worst.value.to_fixed(3),
    is_met: limit.allows(plant, worst.value),
    place: readings.named_membrane(worst, limit, plant, period, runs).place(),
  }
}

// The same for a limit on whole stages.
fn stage_row(plant: Plant, limit: StageLimit, runs: [Run]) -> Row {
  claim result.is_met == stages_keep(limit, plant, runs)
  claim result.worst == readings.worst_stage(limit, plant, runs).value.to_fixed(3)

  worst = readings.worst_stage(limit, plant, runs)
  Row {
    title: "{limit.title}, bar",
    limit: "at least 0",
    worst: worst.value.to_fixed(3),
    is_met: worst.value >= 0.0,
    place: worst.place(),
  }
}

// The pressure is chosen to make the same water in each condition, so only a miss has a place.
fn output_row(plant: Plant, runs: [Run]) -> Row {
  claim result.is_met == every run in runs { limits.makes_required(plant, run) }

  miss = runs.first_where(run => not limits.makes_required(plant, run))
  Row {
    title: "product flow, m³/day",
    limit: "exactly {plant.product.flow_m3_day}",
    worst: ((miss else runs[0]).product.m3_h * 24.0).to_fixed(3),
    is_met: miss is none,
    place: miss?.condition.title() else "",
  }
}

// A salinity that isn't a number comes first, since it meets no target. `max_by` would pass it
// over.
pub fn saltiest(runs: [Run]) -> Run {
  runs.first_where(run => run.product.mg_l.is_nan())
    else runs.max_by(run => run.product.mg_l)
    else panic("there's a run for each condition")
}

fn salinity_row(plant: Plant, runs: [Run]) -> Row {
  claim result.is_met == every run in runs { limits.is_drinkable(plant, run) }

  salty = saltiest(runs)
  Row {
    title: "product salinity, mg/L",
    limit: "at most {plant.product.max_salinity_mg_l}",
    worst: salty.product.mg_l.to_fixed(3),
    is_met: limits.is_drinkable(plant, salty),
    place: salty.condition.title(),
  }
}

fn budget_row(plant: Plant, arrangement: Arrangement) -> Row {
  claim result.is_met == limits.fits_budget(plant, arrangement)

  Row {
    title: "membranes in all",
    limit: if plant.search.max_membranes is some(most) { "at most {most}" } else { "none" },
    worst: "{arrangement.membranes()}",
    is_met: limits.is_within_budget(plant, arrangement),
  }
}

fn ceiling_row(most: F64, kwh_m3: F64) -> Row {
  Row {
    title: "mean energy, kWh/m³",
    limit: "at most {most}",
    worst: kwh_m3.to_fixed(3),
    is_met: kwh_m3 <= most,
  }
}

pub fn rows(plant: Plant, arrangement: Arrangement, period: Period = :year) -> List<Row> {
  // An arrangement that fails in this period always shows why, and any other shows nothing broken.
  claim limits.holds_in(plant, arrangement, period) == every row in result { row.is_met }

  runs = train.operate_all(plant, arrangement.sketch(), period)
  by_limit = Limit.all.map(limit => limit_row(plant, limit, period, runs))
  by_stage = StageLimit.all.map(limit => stage_row(plant, limit, runs))
  var overall: List<Row> = [
    output_row(plant, runs),
    salinity_row(plant, runs),
    budget_row(plant, arrangement),
  ]
  if period is :year and plant.search.max_energy_kwh_m3 is some(most) {
    overall.push(ceiling_row(most, energy.mean_kwh_m3(plant, runs)))
  }

  proof sound_by_limit(plant, runs)
  prove (every row in by_limit { row.is_met })
    == every limit in Limit.all { membranes_keep(limit, plant, runs) }
  prove (every row in by_stage { row.is_met })
    == every limit in StageLimit.all { stages_keep(limit, plant, runs) }
  by_limit + by_stage + overall
}

// The verdict goes through the runs one by one, and the table through the limits.
proof fn sound_by_limit(plant: Plant, runs: [Run]) {
  claim (every run in runs { limits.run_is_sound(plant, run) })
    == ((every limit in Limit.all { membranes_keep(limit, plant, runs) })
      and (every limit in StageLimit.all { stages_keep(limit, plant, runs) })
      and (every run in runs { limits.makes_required(plant, run) })
      and every run in runs { limits.is_drinkable(plant, run) })
}

fn Row.cells(self) -> List<Text> {
  claim result.size == 5 and result[3] == if @is_met { "ok" } else { "BROKEN" }

  [@title, @limit, @worst, if @is_met { "ok" } else { "BROKEN" }, @place]
}

pub fn describe(plant: Plant, arrangement: Arrangement, period: Period) -> Text {
  var lines: List<List<Text>> = [["", "limit", "worst", "", "where"]]
  lines.append(rows(plant, arrangement, period).map(row => row.cells()))
  unicode.format_table(lines, [:left, :left, :right])
}
