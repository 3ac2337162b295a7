import system
import ./samples { town, priced_town_file }

// The message for the example file with one piece of it replaced.
fn refusal(from: Str, to: Str) -> Text {
  _ = parse(priced_town_file.replace(from, to)) catch e { return "{e}" }
  "accepted"
}

test "the example is read" {
  expect town().feed == Feed { salinity_mg_l: 36_000.0, coldest_c: 12.0, warmest_c: 28.0 }
  expect town().pumps.pressure_exchanger_percent == 95.0
  expect town().search.max_membranes is none and town().costs is none
  expect samples.priced_town().costs?.electricity_per_kwh == 0.12
}

test "each kind of mistake is refused by name" {
  expect refusal("36000", "36") == `"feed.salinity_mg_l": must be 100 to 120000 mg/L`
  expect refusal("36000", `"NaN"`) == `"feed.salinity_mg_l": must be 100 to 120000 mg/L`
  expect refusal("36000", "1e999") == `"feed.salinity_mg_l": is out of range`
  expect refusal(": 28", ": 82") == `"feed.warmest_c": must be -2 to 50 degrees Celsius`
  expect refusal(": 28", ": 11") == `"feed": has coldest_c above warmest_c`
  expect refusal(": 28", ": 12") == "accepted"
  expect refusal("5000", "0") == `"product.flow_m3_day": must be 0.001 to 10000000`
  expect refusal(": 86", ": 0.86")
    == `"pumps.high_pressure_percent": must be a percentage from 1 to 100`
  expect refusal(": 86", ": 101")
    == `"pumps.high_pressure_percent": must be a percentage from 1 to 100`
  expect refusal("3.4", "15") == `"limits": needs min_brine_m3_h below max_feed_m3_h`
  expect refusal(`"max_stages": 3`, `"max_stages": 2.5`)
    == `"search.max_stages": must be a whole number`
  expect refusal(`"max_stages": 3`, `"max_stage": 3`)
    == `"search": line 45: max_stage isn't allowed here. Did you mean max_stages?`
  expect refusal(`"area_m2": 37,`, "") == `"membrane.area_m2": is needed`
  expect refusal(": 70", ": 19.9")
    == `"search": has min_recovery_percent above max_recovery_percent`
  expect refusal(": 70", ": 45.25")
    == `"search.max_recovery_percent": must have at most 1 digits after the point`
}

test "an unknown name is shown, though it's nothing like a known one" {
  expect refusal(": 28", `: 28, "boron_mg_l": 4.6`)
    == `"feed": line 5: boron_mg_l isn't allowed here`
}

// Each number in the file, with the ends of its range, and a value just past each end.
const ranges: List<(Text, Text, Text, Text, Text)> = [
  ("feed.salinity_mg_l", "99.9", "100", "120000", "120001"),
  ("feed.coldest_c", "-2.1", "-2", "28", "50.1"),
  ("feed.warmest_c", "-2.1", "12", "50", "50.1"),
  ("product.flow_m3_day", "0.0009", "0.001", "1e7", "10000001"),
  ("product.max_salinity_mg_l", "0.0009", "0.001", "1e7", "10000001"),
  ("membrane.area_m2", "0.0009", "0.001", "1e7", "10000001"),
  ("membrane.water_permeability_lmh_bar", "0.0009", "0.001", "1e7", "10000001"),
  ("membrane.salt_permeability_lmh", "0.0009", "0.001", "1e7", "10000001"),
  ("membrane.water_percent_per_c", "-0.1", "0", "20", "20.1"),
  ("membrane.salt_percent_per_c", "-0.1", "0", "20", "20.1"),
  ("membrane.mass_transfer_lmh", "0.0009", "0.001", "1e7", "10000001"),
  ("membrane.pressure_drop_bar", "-0.1", "0", "120", "120.1"),
  ("limits.max_feed_m3_h", "0.0009", "3.5", "1e7", "10000001"),
  ("limits.min_brine_m3_h", "0.0009", "0.001", "14.9", "10000001"),
  ("limits.max_permeate_m3_h", "0.0009", "0.001", "1e7", "10000001"),
  ("limits.max_recovery_percent", "0.9", "1", "100", "100.1"),
  ("limits.max_pressure_bar", "0", "0.001", "120", "120.1"),
  ("limits.max_pressure_drop_bar", "0", "0.001", "120", "120.1"),
  ("aging.water_loss_percent", "-0.1", "0", "99", "99.1"),
  ("aging.salt_gain_percent", "-0.1", "0", "1000", "1001"),
  ("aging.pressure_drop_gain_percent", "-0.1", "0", "1000", "1001"),
  ("pumps.intake_percent", "0.9", "1", "100", "100.1"),
  ("pumps.high_pressure_percent", "0.9", "1", "100", "100.1"),
  ("pumps.booster_percent", "0.9", "1", "100", "100.1"),
  ("pumps.pressure_exchanger_percent", "0.9", "1", "100", "100.1"),
  ("site.intake_bar", "-0.1", "0", "120", "120.1"),
  ("site.piping_bar", "-0.1", "0", "120", "120.1"),
  ("site.permeate_bar", "-0.1", "0", "120", "120.1"),
  ("search.max_stages", "0", "1", "5", "6"),
  ("search.max_per_vessel", "0", "1", "12", "13"),
  ("search.min_recovery_percent", "0.9", "1", "70", "99.1"),
  ("search.max_recovery_percent", "0.9", "20", "99", "99.1"),
  ("search.max_boost_bar", "-0.1", "0", "120", "120.1"),
  ("costs.electricity_per_kwh", "-0.1", "0", "1e12", "1000000000000.1"),
  ("costs.treatment_per_m3", "-0.1", "0", "1e12", "1000000000000.1"),
  ("costs.intake_per_m3_day", "-0.1", "0", "1e12", "1000000000000.1"),
  ("costs.vessel_each", "-0.1", "0", "1e12", "1000000000000.1"),
  ("costs.membrane_each", "-0.1", "0", "1e12", "1000000000000.1"),
  ("costs.pump_each", "-0.1", "0", "1e12", "1000000000000.1"),
  ("costs.pump_per_kw", "-0.1", "0", "1e12", "1000000000000.1"),
  ("costs.exchanger_per_m3_day", "-0.1", "0", "1e12", "1000000000000.1"),
  ("costs.membrane_life_years", "0.9", "1", "100", "100.1"),
  ("costs.plant_life_years", "0.9", "1", "100", "100.1"),
  ("costs.interest_percent", "-0.1", "0", "100", "100.1"),
  ("costs.running_days", "0.9", "1", "366", "366.1"),
]

// The section, and the entry that the example file has for this number, such as `"area_m2": 37`.
fn entry_of(path: Str) -> (Text, Text) {
  (section, some(name)) = path.cut('.') else panic("expected a section and a name")
  line = (priced_town_file.cut_text("\"{section}\": ").1 else "").lines()
      .first_where(line => line.contains("\"{name}\":"))
    else panic("the example has no {path}")
  (section, line.trim().trim_suffix(","))
}

// The message for the example file with this in place of one of its entries.
fn refusal_in(section: Str, entry: Str, replacement: Str) -> Text {
  (before, some(after)) = priced_town_file.cut_text("\"{section}\": ") else panic("no {section}")
  (start, some(end)) = after.cut_text(entry) else panic("no {entry}")
  refusal(priced_town_file, "{before}\"{section}\": {start}{replacement}{end}")
}

test "every number is refused by name if it's out of range, misspelled or given twice" {
  expect ranges.size == priced_town_file.lines().count(line => line.starts_with("    \""))

  for (path, below, low, high, above) in ranges {
    (section, entry) = entry_of(path)
    name = entry.cut(':').0
    for value in [low, high] {
      expect refusal_in(section, entry, "{name}: {value}") == "accepted"
    }

    for value in [below, above, "true", `"NaN"`, "[1]"] {
      expect refusal_in(section, entry, "{name}: {value}").starts_with("\"{path}\": ")
    }

    expect refusal_in(section, entry, "{entry}, {entry}") == "\"{path}\": appears twice"
    misspelled = "{entry}, {entry.replace("\":", "s\":")}"
    expect refusal_in(section, entry, misspelled).contains("{name.trim_chars("\"")}s isn't allowed")
  }
}

test "the budget is a whole number of membranes" {
  with_budget = `"max_membranes": {}, "max_stages"`
  for budget in ["0", "2.5", "1000000000001"] {
    expect refusal(`"max_stages"`, with_budget.replace("\{}", budget))
      .starts_with(`"search.max_membranes": `)
  }
}

test "the energy ceiling is optional, and from 0.001 to 1000" {
  expect town().search.max_energy_kwh_m3 is none

  (value, is_allowed) =
    each(("0.001", true), ("1000", true), ("0.0009", false), ("1000.1", false), (`"NaN"`, false))
  message = refusal(`"max_stages"`, "\"max_energy_kwh_m3\": {value}, \"max_stages\"")
  expect message
    == if is_allowed {
      "accepted"
    } else {
      `"search.max_energy_kwh_m3": must be 0.001 to 1000 kWh/m³`
    }
}

test "every number in costs is needed, and may have a fraction" {
  for (path, _, low, _, _) in ranges.filter(range => range.0.starts_with("costs.")) {
    (section, entry) = entry_of(path)
    expect refusal_in(section, entry, "{entry.cut(':').0}: {low}.5") == "accepted"

    without = priced_town_file.replace("{entry},", "").replace(",\n    {entry}", "")
    message = refusal(priced_town_file, without)
    expect message.contains(path) and message.contains("is needed")
  }
}

test "the exchanger's price is needed only if there's an exchanger" {
  no_exchanger = priced_town_file.replace(",\n    \"pressure_exchanger_percent\": 95", "")
  expect parse(no_exchanger).pumps.pressure_exchanger_percent is none
  expect parse(no_exchanger.replace(`"exchanger_per_m3_day": 25,`, "")).costs is not none
  expect refusal(`"exchanger_per_m3_day": 25`, `"exchanger_per_m3_day": null`)
    == "costs.exchanger_per_m3_day is needed, since there's a pressure exchanger"
}

// A known name is never drawn, since none of them ends in a digit after an underscore.
test "any unknown name is refused as it's written, in any section or at the top" (
  drawn: Text,
  padding: u8,
) {
  written = json.quote("{drawn}{"long".repeat(padding)}_1")
  for index, line in priced_town_file.lines() {
    if not line.ends_with("\{") { continue }
    section = if index == 0 { "" } else { "{line.trim().cut(':').0}: " }
    (before, some(after)) = priced_town_file.cut_text("{line}\n") else panic("it has that line")
    message = refusal(priced_town_file, "{before}{line}{written}: [1],\n{after}")

    // A character that would break the line, or garble a terminal, is escaped.
    safe: Text = "{system.unquoted_line(written)}"
    expect [safe[..], safe.trim_chars("\"")].any(name => {
      message.starts_with("{section}line {index + 1}: {name} isn't allowed here")
    })
  }
}

test "an unknown name keeps its hint, however it's written" {
  (written, shown) = each(
    (`"coldest"`, "coldest"),
    (`"coldest c"`, `"coldest c"`),
    (`"coldest_c\n"`, `"coldest_c\n"`),
    (`"cold\u0065st_cc"`, `"cold\u0065st_cc"`),
  )

  expect refusal(`"coldest_c"`, written)
    == "\"feed\": line 4: {shown} isn't allowed here. Did you mean coldest_c?"
}

test "an empty name, or one that looks like a path or a message, is shown too" {
  written = each(`""`, `"boron.mg_l"`, `"a\"b\\"`, `"the name at column 3 isn't allowed here"`)
  expect refusal(`"coldest_c"`, written) == "\"feed\": line 4: {written} isn't allowed here"
  expect refusal(`"product"`, "{written} \t") == "line 7: {written} isn't allowed here"
}

test "a byte order mark doesn't shift the name that's shown" {
  expect refusal(priced_town_file, "\u{feff}\{\"boron\":1}") == "line 1: boron isn't allowed here"
}
