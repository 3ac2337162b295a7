// These tests run the real main on a simulated machine.
import json
import server/scenarios { CommandResult, run_command }
import ./hard_plants
import ./samples { AnyArrangement, town_file }

const two_stages_report: Str = embed "../test/golden/two-stages.txt"
const golden = embed "../test/golden/"

// The cheapest arrangement for the priced town.
const cheapest = "--per-vessel 7 --recovery 55.2 --vessels 45 --vessels 29 --boost 5.8"

// The town at another size, searched over one stage of any length.
fn one_stage_town(m3_day: input.Amount) -> Plant {
  var plant = samples.town()
  plant.product.flow_m3_day = m3_day
  plant.search.max_stages = 1
  plant
}

// Its best arrangement has three stages, two boosts and thousands of vessels.
fn city() -> Plant {
  var plant = samples.town()
  plant.product.flow_m3_day = 90_000.0
  plant.search.max_per_vessel = 2
  plant
}

// The priced town at a village's size, with up to two stages and just one recovery.
fn priced_village(m3_day: input.Amount, recovery: Recovery) -> Plant {
  var plant = samples.priced_town()
  plant.product.flow_m3_day = m3_day
  plant.search = input.Bounds {
    max_stages: 2,
    min_recovery_percent: recovery,
    max_recovery_percent: recovery,
  }

  plant
}

// Runs a command on a machine that has no files.
fn run_alone(command: Str, stdin: Str = "") -> CommandResult {
  var reply = CommandResult {}
  scenarios.run(main, autostart: false, () => { reply = run_command(command, input: stdin) })
  reply
}

// Runs a command that reads this plant from `-`.
fn run_on(plant: Plant, command: Str) -> CommandResult { run_alone(command, json.encode(plant)) }

// Runs a scene on a machine that has the file town.json.
fn with_town(scene: fn()) {
  scenarios.run(main, autostart: false, files: [("town.json", town_file)], scene)
}

fn is_refused(command: Str, message: Str, stdin: Str = "") -> Bool {
  reply = run_command(command, input: stdin)
  reply.exit_code == 2 and reply.stdout == "" and reply.stderr.contains(message)
}

// Runs a command on this plant, and compares the whole report with one in test/golden.
fn expect_output(name: Str, plant: Plant, command: Str, exit_code: u8) {
  (_, stdout) = golden.first_where(file => file.0 == "{name}.txt") else panic("no report {name}")
  expect run_on(plant, command) == CommandResult { stdout: stdout.utf8_lossy(), exit_code }
}

fn expect_report(name: Str, plant: Plant, settings: Str, exit_code: u8) {
  expect_output(name, plant, "check - {settings}", exit_code)
}

fn found_nothing(reply: CommandResult) -> Bool {
  reply.exit_code == 1 and reply.stdout.starts_with("No arrangement was found that passes.")
}

fn shows_broken(reply: CommandResult, limit: Str) -> Bool {
  reply.stdout.lines().any(line => line.starts_with(limit) and line.contains("BROKEN"))
}

test "example prints a plant file" with scenarios {
  expect run_alone("example") == CommandResult { stdout: samples.priced_town_file }
}

test "check reports an arrangement, down to each membrane" with scenarios {
  with_town(() => {
    settings = "--vessels 50 --vessels 35 --boost 12 --per-vessel 6 --recovery 45"
    expect run_command("check town.json {settings} --detail")
      == CommandResult { stdout: two_stages_report }

    brief = two_stages_report.cut_text("\nOne vessel").0
    expect run_command("check - {settings}", input: town_file) == CommandResult { stdout: brief }
  })
}

test "check names the membrane that breaks a limit, and exits with 1" with scenarios {
  with_town(() => {
    reply = run_command("check town.json --vessels 36 --per-vessel 7 --recovery 42")
    expect reply.exit_code == 1 and reply.stdout.starts_with("This arrangement is REJECTED.\n")

    broken = reply.stdout.lines().filter(line => line.contains("BROKEN"))
    expect broken.size == 1 and broken[0].starts_with("permeate flow")
    expect broken[0].ends_with("stage 1, membrane 1, new, warmest")
  })
}

test "check marks every limit that's broken, and the budget too" with scenarios {
  var plant = samples.town()
  plant.search.max_membranes = 200
  settings = "--per-vessel 6 --recovery 52 --vessels 24 --vessels 12 --boost 9.0"
  expect_report("overloaded", plant, settings, exit_code: 1)
}

test "a mistake in the input exits with 2" with scenarios {
  with_town(() => {
    rest = "--per-vessel 7 --recovery 42"
    expect is_refused("check nowhere.json --vessels 60 {rest}", "no such file")
    expect is_refused(
      "check - --vessels 60 {rest}",
      "feed.salinity_mg_l",
      town_file.replace(`"salinity_mg_l": 36000`, `"salinity_mg_l": 36`),
    )
    expect is_refused("check town.json {rest}", "--vessels is needed")
    expect is_refused("check town.json --vessels 60.5 {rest}", "--vessels")
    expect is_refused("check town.json --vessels 0 {rest}", "--vessels")
    expect is_refused("check town.json --vessels 9223372036854775807 {rest}", "--vessels")
    expect is_refused("check town.json --vessels 60 --boost 5 {rest}", "one --boost for each")
    expect is_refused("check town.json --vessels 60 --per-vessel 7 --recovery 0.42", "--recovery")

    three = "--per-vessel 4 --recovery 52 --vessels 52 --vessels 38 --vessels 26"
    expect is_refused("check town.json {three} --boost 4.0", "one --boost for each")
  })
}

test "an unknown name is refused by that name, on one line" with scenarios {
  (name, shown) =
    each(("boron_mg_l", "boron_mg_l"), (`a\nb`, `"a\nb"`), ("a\u{2028}b", `"a\xe2\x80\xa8b"`))
  file = town_file.replace(`"warmest_c": 28`, "\"warmest_c\": 28, \"{name}\": 4.6")
  expect run_alone("design -", file) == CommandResult {
    stderr: "desal: \"feed\": line 5: {shown} isn't allowed here\n",
    exit_code: 2,
  }
}

test "a misspelled bound is refused, with the name that was meant" with scenarios {
  file = samples.priced_town_file.replace(`"max_stages"`, `"max_membrane": 500, "max_stages"`)
  message = "max_membrane isn't allowed here. Did you mean max_membranes?"
  expect run_alone("design -", file)
    == CommandResult { stderr: "desal: \"search\": line 45: {message}\n", exit_code: 2 }
}

// The options for `check`, copied word for word from the top of a report.
fn printed_settings(printed: Str) -> Text {
  var options = List<Text>(), per_vessel = ""
  for line in printed.lines() {
    match line.words().list() {
      ["Stage", _, vessels, _, "of", length, _] => {
        options.push("--vessels {vessels}")
        per_vessel = length
      }
      ["Stage", _, vessels, _, "of", length, _, "after", "a", "boost", "of", boost, "bar"] => {
        options.push("--vessels {vessels} --boost {boost}")
        expect length == per_vessel
      }
      ["Makes", .., "at", recovery, "recovery"] => {
        options.push("--per-vessel {per_vessel} --recovery {recovery.trim_suffix("%")}")
      }
      else => {}
    }
  }

  options.join(" ")
}

// The same from a row of design's comparison, such as "50 + 35  6  12.0  45.0  510  2.516".
fn compared_settings(row: Str) -> Text {
  [vessels, per_vessel, boosts, recovery, _, _] = cells(row) else panic("expected six cells: {row}")
  var options = vessels.split_text(" + ").map(count => "--vessels {count}")
  if boosts != "none" {
    options.append(boosts.split_text(", ").map(bar => "--boost {bar}"))
  }

  "{options.join(" ")} --per-vessel {per_vessel} --recovery {recovery}"
}

fn cells(row: Str) -> List<Text> {
  row.split_text("  ").filter(cell => not cell.is_blank()).map(cell => copy cell.trim())
}

test "a report prints any arrangement in words that check reads back" (
  sample: AnyArrangement,
  is_vast: Bool,
) {
  var arrangement = sample.get()
  if is_vast {
    for edit stage in arrangement.stages { stage.vessels *= 3_333_333_333 }
  }

  printed = printed_settings(report.describe(samples.town(), arrangement, false))
  compared = compared_settings(report.compare(samples.town(), [arrangement]).lines()[2])
  for settings in [printed, compared] {
    options = cli.parse<Check>("desal", settings.words().list())
    expect options.arrangement() == arrangement
  }
}

test "design prints an arrangement that check passes with the same numbers" with scenarios {
  set_time_limit(120s)
  (plant, stages) = each((one_stage_town(400.0), 1), (city(), 3))
  designed = run_on(plant, "design - --detail")
  (description, comparison) = designed.stdout.cut_text("\nThe best that passes")
  expect description.lines().count(line => line.starts_with("Stage ")) == stages

  rows = (comparison else "").lines()
  for settings in [printed_settings(description), compared_settings(rows[2])] {
    checked = run_on(plant, "check - --detail {settings}")
    expect designed.exit_code == 0 and checked.exit_code == 0
    expect description.replace(" with the least energy", "") == checked.stdout
  }

  expect rows.size == 2 + stages
  for row in rows[2..] {
    checked = run_on(plant, "check - {compared_settings(row)}")
    expect checked.exit_code == 0
    expect checked.stdout.contains("Mean energy:    {cells(row)[5]} kWh/m³")
  }
}

test "design --detail lists every membrane, and then the best for each number of stages"
    with scenarios {
  var plant = samples.town()
  plant.product.flow_m3_day = 240.0
  plant.search = input.Bounds {
    max_stages: 2,
    max_per_vessel: 5,
    min_recovery_percent: 44.0,
    max_recovery_percent: 46.0,
    max_boost_bar: 8.0,
    max_membranes: 24,
  }

  expect_output("village-in-detail", plant, "design - --detail", exit_code: 0)
}

test "check rejects a near miss with the same numbers" with scenarios {
  var plant = one_stage_town(90_000.0)
  plant.product.max_salinity_mg_l = 120.0
  designed = run_on(plant, "design -")
  checked = run_on(plant, "check - {printed_settings(designed.stdout)}")
  expect designed.exit_code == 1 and checked.exit_code == 1
  expect designed.stdout
    == "No arrangement was found that passes. Here is one of the nearest misses.\n{checked.stdout}"
}

test "if nothing passes, design shows what is in the way, and exits with 1" with scenarios {
  var plant = one_stage_town(400.0)
  plant.limits.max_pressure_bar = 25.0
  reply = run_on(plant, "design -")
  expect found_nothing(reply) and shows_broken(reply, "feed pressure")
}

test "if the target is out of reach, design reports a near miss in full" with scenarios {
  var plant = Plant { ..one_stage_town(400.0), costs: samples.town_costs() }
  plant.product.max_salinity_mg_l = 120.0
  plant.search.max_membranes = 40
  expect_output("target-out-of-reach", plant, "design -", exit_code: 1)
}

test "if the pipes lose more than a membrane can bear, design shows their row" with scenarios {
  var plant = one_stage_town(400.0)
  plant.site.piping_bar = 90.0
  reply = run_on(plant, "design -")
  expect found_nothing(reply) and shows_broken(reply, "pipe pressure")
}

test "a membrane so vast and leaky that it always runs dry gives no design" with scenarios {
  var plant = one_stage_town(400.0)
  plant.membrane.area_m2 = 1e7
  plant.membrane.salt_permeability_lmh = 1e7
  expect found_nothing(run_on(plant, "design -"))
}

test "check reports each stage's driving pressure, and rejects an idle one" with scenarios {
  best = "--vessels 126 --vessels 99 --boost 3.2 --per-vessel 3 --recovery 36.2"
  expect_report("town-best", samples.town(), best, exit_code: 0)

  poor = samples.town_with_poor_pump()
  piped = "--vessels 58 --vessels 60 --vessels 42 --per-vessel 5 --recovery 58.6"
  expect_report("stage-as-pipe", poor, "{piped} --boost 51.0 --boost 18.9", exit_code: 1)

  sound = "--vessels 39 --vessels 44 --vessels 34 --per-vessel 5 --recovery 61.4"
  expect_report("barely-driven", poor, "{sound} --boost 29.8 --boost 22.4", exit_code: 0)
  expect_report("barely-idle", poor, "{sound} --boost 29.9 --boost 22.4", exit_code: 1)

  var lossy = samples.town()
  lossy.product.max_salinity_mg_l = 600.0
  lossy.site.piping_bar = 8.0
  unboosted = "--vessels 80 --vessels 30 --boost 0 --per-vessel 6 --recovery 40"
  expect_report("idle-last-stage", lossy, unboosted, exit_code: 1)
}

test "check reports each pipe's pressure, and rejects a vacuum" with scenarios {
  fresh = samples.town_on_fresh_water(piping_bar: 5.0)
  two = "--vessels 51 --vessels 29 --per-vessel 8 --recovery 60"
  expect_report("vacuum-at-booster", fresh, "{two} --boost 15.0", exit_code: 1)
  expect_report("barely-full-pipe", fresh, "{two} --boost 11.5", exit_code: 0)

  lossy = samples.town_on_fresh_water(piping_bar: 10.0)
  expect_report("vacuum-at-end", lossy, "--vessels 60 --per-vessel 8 --recovery 50", exit_code: 1)
}

test "with an energy ceiling, the table of limits ends with its row" with scenarios {
  var plant = samples.town()
  plant.search.max_energy_kwh_m3 = 2.35
  expect_report("under-ceiling", plant, "--vessels 60 --per-vessel 7 --recovery 42", exit_code: 0)
}

test "if the energy ceiling is out of reach, design shows its row, and exits with 1"
    with scenarios {
  var plant = one_stage_town(400.0)
  plant.search.max_energy_kwh_m3 = 1.9
  reply = run_on(plant, "design -")
  expect found_nothing(reply) and shows_broken(reply, "mean energy")
}

test "with prices, check reports the cost of water and a table of costs" with scenarios {
  best = "--vessels 126 --vessels 99 --boost 3.2 --per-vessel 3 --recovery 36.2"
  expect_report("priced-town-best", samples.priced_town(), best, exit_code: 0)

  var plain = samples.priced_town()
  plain.pumps.pressure_exchanger_percent = none
  plain.costs = input.Costs {
    ..samples.town_costs(),
    exchanger_per_m3_day: none,
    membrane_life_years: 4.5,
    interest_percent: 0.0,
    running_days: 365.0,
  }

  one = "--vessels 60 --per-vessel 7 --recovery 42 --detail"
  expect_report("priced-no-exchanger", plain, one, exit_code: 0)
}

// Its second stage buys no booster, and its exchanger buys one that draws nothing.
test "a rejected arrangement is priced too" with scenarios {
  var plant = samples.priced_town()
  plant.search.max_energy_kwh_m3 = 2.3
  three = "--vessels 52 --vessels 38 --vessels 26 --per-vessel 4 --recovery 52"
  expect_report("priced-over-ceiling", plant, "{three} --boost 0 --boost 12.0", exit_code: 1)
}

test "plain design lists the costs, but still seeks the least energy" with scenarios {
  var plant = priced_village(300.0, 45.0)
  plant.search.max_boost_bar = 0.0
  expect_output("priced-village", plant, "design -", exit_code: 0)
}

test "design --cheapest recommends the least cost, and lists the cheapest first" with scenarios {
  plant = priced_village(300.0, 45.0)
  expect_output("cheapest-village", plant, "design - --cheapest", exit_code: 0)
}

test "design --cheapest keeps under the energy ceiling" with scenarios {
  var plant = priced_village(350.0, 48.0)
  plant.search.max_energy_kwh_m3 = 2.31
  expect_output("cheapest-under-ceiling", plant, "design - --cheapest", exit_code: 0)
}

test "design --cheapest is refused without prices" with scenarios {
  with_town(() => { expect is_refused("design town.json --cheapest", "costs") })
}

test "design --cheapest shows the same near miss as design, with its costs" with scenarios {
  var plant = priced_village(300.0, 45.0)
  plant.search.max_energy_kwh_m3 = 1.9
  reply = run_on(plant, "design - --cheapest --detail")
  expect reply == run_on(plant, "design - --detail")
  expect found_nothing(reply)
  expect reply.stdout.contains("Cost of water:") and reply.stdout.contains("One vessel of each")
}

test "design finds the best plant on a budget that's barely enough" with scenarios {
  set_time_limit(120s)
  (name, solved, options) = each(
    ("tight-village", hard_plants.tight_village(), " --cheapest"),
    ("tight-brackish-city", hard_plants.tight_brackish_city(), ""),
    ("tight-salty-city", hard_plants.tight_salty_city(), " --cheapest"),
    ("tight-town", hard_plants.tight_town(), ""),
    ("tight-pressure", hard_plants.tight_pressure(), ""),
  )

  expect_output(name, solved.plant, "design -{options}", exit_code: 0)
}

test "design never passes an arrangement without saying that it's the best, and listing it"
    with scenarios {
  expect_output("tight-hamlet", hard_plants.tight_hamlet().plant, "design -", exit_code: 0)
}

test "check passes a last stage that only just coasts" with scenarios {
  settings = "--per-vessel 8 --recovery 58.7 --vessels 2 --vessels 1 --boost 0.1"
  expect_report("coasting-hamlet", hard_plants.coasting_hamlet().plant, settings, exit_code: 0)
}

test "check --temperature reports that water, with no mean energy or costs" with scenarios {
  expect_report("mild-day", samples.priced_town(), "{cheapest} --temperature 19", exit_code: 0)

  settings = "--per-vessel 6 --recovery 50 --vessels 46 --vessels 30 --boost 8.0 --detail"
  expect_report("freezing-day", samples.town(), "{settings} --temperature -1.5", exit_code: 0)

  one = "--per-vessel 7 --recovery 43 --vessels 58 --temperature 21.5"
  expect_report("mild-day-one-stage", samples.town(), one, exit_code: 0)
}

test "check --temperature rejects what breaks a limit only in that water" with scenarios {
  var plant = samples.priced_town()
  expect_report("heat-wave", plant, "{cheapest} --temperature 31", exit_code: 1)

  plant = samples.town()
  plant.limits.max_pressure_bar = 67.0
  expect_report("cold-day-over-pressure", plant, "{cheapest} --temperature 4.5", exit_code: 1)
}

test "check --temperature doesn't hold one day's energy to the ceiling" with scenarios {
  var plant = samples.priced_town()
  plant.search.max_energy_kwh_m3 = 2.37
  plant.search.max_membranes = 520
  expect_report("day-above-ceiling", plant, "{cheapest} --temperature 5", exit_code: 0)
}

test "check --temperature rejects what holds that day but not all year, and says so"
    with scenarios {
  var plant = samples.priced_town()
  match each(0..3) {
    0 => plant.feed.coldest_c = -2.0
    1 => plant.feed.warmest_c = 31.0
    else => plant.search.max_energy_kwh_m3 = 2.36
  }

  plant.limits.max_pressure_bar = 70.0
  command = "check - {cheapest} --temperature 19"
  var same_day = samples.town()
  same_day.limits = plant.limits
  passed = run_on(same_day, command)
  expect passed.exit_code == 0

  stdout = passed.stdout.replace(
    "This arrangement passes.",
    "This arrangement is REJECTED.\n\n{fails_the_year}",
  )
  expect run_on(plant, command) == CommandResult { stdout, exit_code: 1 }
}

test "the note about the year comes under the verdict, and every row is ok" with scenarios {
  settings = "--per-vessel 7 --recovery 56.5 --vessels 45 --vessels 29 --boost 5.8 --temperature 19"
  expect_report("mild-day-bad-year", samples.priced_town(), settings, exit_code: 1)
}

test "a day's BROKEN row needs no note, even if the year fails too" with scenarios {
  var plant = samples.priced_town()
  plant.feed.warmest_c = 31.0
  expect_report("heat-wave", plant, "{cheapest} --temperature 31", exit_code: 1)
}

test "--temperature takes both ends of its range, and every digit of a fraction" {
  (word, celsius) = each(("-2", -2.0), ("50", 50.0), ("0", 0.0), ("19.0625", 19.0625))
  options = cli.parse<Check>("desal", "{cheapest} --temperature {word}".words().list())
  expect options.period() is :day(given) and given == celsius
}

test "any other --temperature is refused by name, and design takes none" with scenarios {
  with_town(() => {
    for word in ["50.1", "-2.01", "warm", "19C", "19,5", "nan", "inf", "", "19 --temperature 19"] {
      expect is_refused("check town.json {cheapest} --temperature {word}", "--temperature")
    }

    expect is_refused("design town.json --temperature 19", "--temperature")
  })
}
