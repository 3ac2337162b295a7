// What the engineer enters. Each number's range is checked here, as the file is read.
import json { Json }
import system

// These ranges are far wider than any real plant needs. They keep the arithmetic finite.
pub type Amount = F64 where 0.001 <= it <= 10_000_000.0, "must be 0.001 to 10000000"
pub type Gain = F64 where 0.0 <= it <= 1000.0, "must be 0 to 1000"
pub type Loss = F64 where 0.0 <= it <= 99.0, "must be 0 to 99"
pub type Percent = F64 where 1.0 <= it <= 100.0, "must be a percentage from 1 to 100"
pub type PerDegree = F64 where 0.0 <= it <= 20.0, "must be 0 to 20"
pub type Energy = F64 where 0.001 <= it <= 1000.0, "must be 0.001 to 1000 kWh/m³"

// These are the ranges in which the formulas for seawater hold.
pub type Salinity = F64 where 100.0 <= it <= 120_000.0, "must be 100 to 120000 mg/L"
pub type Celsius = F64 where -2.0 <= it <= 50.0, "must be -2 to 50 degrees Celsius"
pub type Pressure = F64 where 0.0 <= it <= 120.0, "must be 0 to 120 bar"
pub type PressureLimit = F64 where 0.001 <= it <= 120.0, "must be 0.001 to 120 bar"

// Recovery and boost go in tenths, so that a report can print them exactly.
pub type Tenths = Decimal(1)
pub type Recovery = Tenths where 1.0 <= it <= 99.0, "must be a percentage from 1 to 99"
pub type Boost = Tenths where 0.0 <= it <= 120.0, "must be 0 to 120 bar"

// The search's time grows steeply with these. Real plants stop at 4 stages and 8 to a vessel.
pub type StageCount = Int where 1 <= it <= 5
pub type PerVessel = Int where 1 <= it <= 12

// A count of vessels or membranes. The largest flow over the smallest limit needs fewer than this.
pub type Count = Int where 1 <= it <= 1_000_000_000_000

pub data Feed { salinity_mg_l: Salinity, coldest_c: Celsius, warmest_c: Celsius }
  where coldest_c <= warmest_c, "has coldest_c above warmest_c"

pub data Product { flow_m3_day: Amount, max_salinity_mg_l: Amount }

// One new membrane at 25 °C. "lmh" is liters per square meter per hour.
pub data Membrane {
  area_m2: Amount,
  water_permeability_lmh_bar: Amount,
  salt_permeability_lmh: Amount,
  water_percent_per_c: PerDegree = 3.0,
  salt_percent_per_c: PerDegree = 4.0,
  mass_transfer_lmh: Amount,    // with `reference_flow_m3_h` along the membrane
  pressure_drop_bar: Pressure,  // the same
}

pub const reference_flow_m3_h = 10.0

// What every single membrane has to keep to.
pub data Limits {
  max_feed_m3_h: Amount,
  min_brine_m3_h: Amount,
  max_permeate_m3_h: Amount,
  max_recovery_percent: Percent,
  max_pressure_bar: PressureLimit,
  max_pressure_drop_bar: PressureLimit,
} where min_brine_m3_h < max_feed_m3_h, "needs min_brine_m3_h below max_feed_m3_h"

// How an aged membrane differs from a new one.
pub data Aging {
  water_loss_percent: Loss,
  salt_gain_percent: Gain,
  pressure_drop_gain_percent: Gain,
}

// Efficiencies, from the wire to the water.
pub data Pumps {
  intake_percent: Percent,
  high_pressure_percent: Percent,
  booster_percent: Percent,
  pressure_exchanger_percent: Percent?,  // none if the brine's pressure is thrown away
}

pub data Site {
  intake_bar: Pressure,    // spent on bringing in and filtering the feed
  piping_bar: Pressure,    // lost in the pipes after each stage
  permeate_bar: Pressure,  // on the fresh side of every membrane
}

pub data Bounds {
  max_stages: StageCount = 3,
  max_per_vessel: PerVessel = 8,
  min_recovery_percent: Recovery = 10.0,
  max_recovery_percent: Recovery = 90.0,
  max_boost_bar: Boost = 30.0,
  max_membranes: Count? = none,
  max_energy_kwh_m3: Energy? = none,
}
  where min_recovery_percent <= max_recovery_percent,
    "has min_recovery_percent above max_recovery_percent"

pub type Price = F64 where 0.0 <= it <= 1e12, "must be 0 to 1000000000000"
pub type Years = F64 where 1.0 <= it <= 100.0, "must be 1 to 100 years"
pub type Interest = F64 where 0.0 <= it <= 100.0, "must be a percentage from 0 to 100"
pub type Days = F64 where 1.0 <= it <= 366.0, "must be 1 to 366 days"

// Prices, in any one currency.
pub data Costs {
  electricity_per_kwh: Price,
  treatment_per_m3: Price,       // paid on all the feed
  intake_per_m3_day: Price,      // paid once, on the daily feed
  exchanger_per_m3_day: Price?,  // paid once, on the daily brine
  vessel_each: Price,
  membrane_each: Price,
  pump_each: Price,
  pump_per_kw: Price,
  membrane_life_years: Years,
  plant_life_years: Years,
  interest_percent: Interest,
  running_days: Days,  // a year, at full output
}

pub data Plant {
  feed: Feed,
  product: Product,
  membrane: Membrane,
  limits: Limits,
  aging: Aging,
  pumps: Pumps,
  site: Site,
  search: Bounds = Bounds {},
  costs: Costs? = none,
}
  where pumps.pressure_exchanger_percent is none
      or costs is none
      or costs?.exchanger_per_m3_day is not none,
    "costs.exchanger_per_m3_day is needed, since there's a pressure exchanger"

Plant is Json

// An unknown name is refused, since a misspelled bound would otherwise be silently dropped.
pub fn parse(source: [u8]) -> Plant {
  json.decode_strict<Plant>(source) catch e { fail with_name_shown(e, source) }
}

const not_allowed = " isn't allowed here"

// The reader's messages are made for logs, so they hide an unknown name unless it's near a known
// one. This puts the name in, as the file spells it.
fn with_name_shown(take error: json.Error, source: [u8]) -> json.Error {
  reason: Text = "{error.reason}"
  [_, .., hint] = reason.split_text(not_allowed).list() else return error

  // The error's path cuts a long name short, but its offset is that of the name's value.
  name = last_string(source[..(error.offset else return error)])
  is_word = not name.is_empty() and name.all(c => c.is_letter() or c.is_digit() or c == '_')
  quote = if is_word { "" } else { "\"" }

  // The reason begins as in "line 4: the name at column 3", and only its line is kept.
  line = reason.cut(':').0
  shown = "{line}: {quote}{name.utf8_lossy()}{quote}{not_allowed}{hint}"
  json.Error { ..error, reason: system.unquoted_line(shown) }
}

// What's between the quotes of the last string in this JSON.
fn last_string(source: [u8]) -> [u8] {
  end = source.find_last('"') else panic("a value follows its name")

  // Every quote inside a string follows a backslash, and the one that opens it never does.
  var start = end
  while source[start - 1] != '"' or source[start - 2] == '\\' { start -= 1 }
  source[start..end]
}

pub fn Product.flow_m3_h(self) -> F64 { @flow_m3_day / 24.0 }
