// The electricity that the pumps draw.
import ./input { Plant }
import ./train { Arrangement, Run }

pub data Power { intake_kw: F64, high_pressure_kw: F64, boosters_kw: F64 }

pub fn Power.total_kw(self) -> F64 { @intake_kw + @high_pressure_kw + @boosters_kw }

// Lifting 36 m³/h by one bar takes one kilowatt. A pump earns nothing from a fall in pressure.
fn pump_kw(m3_h: F64, bar: F64, percent: F64) -> F64 {
  m3_h * max(bar, 0.0) / 36.0 / (percent / 100.0)
}

pub fn power(plant: Plant, run: Run) -> Power {
  pumps = plant.pumps
  var high_pressure_m3_h = run.feed.m3_h
  var boosters_kw =
    run.stages.sum(stage => pump_kw(stage.feed.m3_h, stage.boost_bar, pumps.booster_percent))

  // An exchanger hands the brine's pressure to an equal flow of feed, and a booster makes up the
  // rest. Pressure beyond what the feed needs is throttled away, and earns nothing.
  if pumps.pressure_exchanger_percent is some(percent) {
    shortfall_bar = run.feed.bar - run.brine.bar * percent / 100.0
    high_pressure_m3_h -= run.brine.m3_h
    boosters_kw += pump_kw(run.brine.m3_h, shortfall_bar, pumps.booster_percent)
  }

  Power {
    intake_kw: pump_kw(run.feed.m3_h, plant.site.intake_bar, pumps.intake_percent),
    high_pressure_kw: pump_kw(high_pressure_m3_h, run.feed.bar, pumps.high_pressure_percent),
    boosters_kw,
  }
}

pub fn kwh_m3(plant: Plant, run: Run) -> F64 { power(plant, run).total_kw() / run.product.m3_h }

pub fn mean_kwh_m3(plant: Plant, runs: [Run]) -> F64 {
  runs.sum(run => kwh_m3(plant, run)) / F64(runs.size)
}

// The mean kWh/m³ over all four conditions, which is what the search makes least.
pub fn rate(plant: Plant, arrangement: Arrangement) -> F64 {
  mean_kwh_m3(plant, train.operate_all(plant, arrangement.sketch()))
}
