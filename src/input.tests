import ./samples { town, town_file }

// The message for the example file with one piece of it replaced.
fn refusal(from: Str, to: Str) -> Text {
  _ = parse(town_file.replace(from, to)) catch e { return "{e}" }
  "accepted"
}

test "the example is read" {
  expect town().feed == Feed { salinity_mg_l: 36_000.0, coldest_c: 12.0, warmest_c: 28.0 }
  expect town().pumps.pressure_exchanger_percent == 95.0
  expect town().search.max_membranes is none
}

test "each kind of mistake is refused by name" {
  expect refusal("36000", "36") == `"feed.salinity_mg_l": must be 100 to 120000 mg/L`
  expect refusal("36000", `"NaN"`) == `"feed.salinity_mg_l": must be 100 to 120000 mg/L`
  expect refusal("36000", "1e999") == `"feed.salinity_mg_l": is out of range`
  expect refusal(": 28", ": 82") == `"feed.warmest_c": must be -2 to 50 degrees Celsius`
  expect refusal(": 28", ": 11") == `"feed": has coldest_c above warmest_c`
  expect refusal(": 28", ": 12") == "accepted"
  expect refusal("5000", "0") == `"product.flow_m3_day": must be 0.001 to 10000000`
  expect refusal(": 86", ": 0.86")
    == `"pumps.high_pressure_percent": must be a percentage from 1 to 100`
  expect refusal(": 86", ": 101")
    == `"pumps.high_pressure_percent": must be a percentage from 1 to 100`
  expect refusal("3.4", "15") == `"limits": needs min_brine_m3_h below max_feed_m3_h`
  expect refusal(`"max_stages": 3`, `"max_stages": 2.5`)
    == `"search.max_stages": must be a whole number`
  expect refusal(`"max_stages": 3`, `"max_stage": 3`)
    == `"search": line 45: max_stage isn't allowed here. Did you mean max_stages?`
  expect refusal(`"area_m2": 37,`, "") == `"membrane.area_m2": is needed`
  expect refusal(": 70", ": 19.9")
    == `"search": has min_recovery_percent above max_recovery_percent`
  expect refusal(": 70", ": 45.25")
    == `"search.max_recovery_percent": must have at most 1 digits after the point`
}
