// The electricity that the pumps draw.
import ./input { Plant }
import ./train { Arrangement, Run }

pub data Power { intake_kw: F64, high_pressure_kw: F64, boosters_kw: F64 }

pub fn Power.total_kw(self) -> F64 { @intake_kw + @high_pressure_kw + @boosters_kw }

// Lifting 36 m³/h by one bar takes one kilowatt. A pump earns nothing from a fall in pressure.
fn pump_kw(m3_h: F64, bar: F64, percent: F64) -> F64 {
  m3_h * max(bar, 0.0) / 36.0 / (percent / 100.0)
}

// A `booster` comes before the stage with that index.
pub type Pump = intake | high_pressure | booster(Int) | exchanger_booster

// An exchanger hands the brine's pressure to an equal flow of feed, and its booster makes up the
// rest. Pressure beyond what the feed needs is throttled away, and earns nothing.
pub fn Pump.kw(self, plant: Plant, run: Run) -> F64 {
  pumps = plant.pumps
  match self {
    :intake => pump_kw(run.feed.m3_h, plant.site.intake_bar, pumps.intake_percent)
    :high_pressure => {
      exchanged_m3_h = if pumps.pressure_exchanger_percent is none { 0.0 } else { run.brine.m3_h }
      pump_kw(run.feed.m3_h - exchanged_m3_h, run.feed.bar, pumps.high_pressure_percent)
    }
    :booster(s) => pump_kw(run.stages[s].feed.m3_h, run.stages[s].boost_bar, pumps.booster_percent)
    :exchanger_booster => {
      shortfall_bar = exchanger_shortfall_bar(plant, run) else return 0.0
      pump_kw(run.brine.m3_h, shortfall_bar, pumps.booster_percent)
    }
  }
}

fn exchanger_shortfall_bar(plant: Plant, run: Run) -> F64? {
  percent = try plant.pumps.pressure_exchanger_percent
  run.feed.bar - run.brine.bar * percent / 100.0
}

// What the exchanger's booster draws, but negative where there's pressure to spare.
pub fn exchanger_lack_kw(plant: Plant, run: Run) -> F64? {
  bar = try exchanger_shortfall_bar(plant, run)
  bar * pump_kw(run.brine.m3_h, 1.0, plant.pumps.booster_percent)
}

// The most power that the pump draws in any of the runs.
pub fn Pump.size_kw(self, plant: Plant, runs: [Run]) -> F64 {
  claim any run in runs { identical(result, @kw(plant, run)) }
  claim every run in runs { result.is_nan() or @kw(plant, run) <= result }

  runs.map(run => @kw(plant, run)).max() else panic("there's a run for each condition")
}

pub fn power(plant: Plant, run: Run) -> Power {
  var boosters_kw = 0.0
  for s in 0..run.stages.size { boosters_kw += Pump.booster(s).kw(plant, run) }

  Power {
    intake_kw: Pump.intake.kw(plant, run),
    high_pressure_kw: Pump.high_pressure.kw(plant, run),
    boosters_kw: boosters_kw + Pump.exchanger_booster.kw(plant, run),
  }
}

pub fn kwh_m3(plant: Plant, run: Run) -> F64 { power(plant, run).total_kw() / run.product.m3_h }

pub fn mean_kwh_m3(plant: Plant, runs: [Run]) -> F64 {
  runs.sum(run => kwh_m3(plant, run)) / F64(runs.size)
}

// The mean kWh/m³ over all four conditions, which is what plain `design` makes least.
pub fn yearly_mean_kwh_m3(plant: Plant, arrangement: Arrangement) -> F64 {
  mean_kwh_m3(plant, train.operate_all(plant, arrangement.sketch()))
}
