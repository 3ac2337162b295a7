// These tests run the real main on a simulated machine.
import server/scenarios { CommandResult, run_command }
import ./samples { town_file }

const two_stages_report: Str = embed "../test/golden/two-stages.txt"

fn with_town(scene: fn()) {
  scenarios.run(main, autostart: false, files: [("town.json", town_file)], scene)
}

test "example prints a plant file" with scenarios {
  with_town(() => {
    expect run_command("example") == CommandResult { stdout: town_file }
  })
}

test "check reports an arrangement, down to each membrane" with scenarios {
  with_town(() => {
    settings = "--vessels 50 --vessels 35 --boost 12 --per-vessel 6 --recovery 45"
    expect run_command("check town.json {settings} --detail")
      == CommandResult { stdout: two_stages_report }

    brief = two_stages_report.cut_text("\nOne vessel").0
    expect run_command("check - {settings}", input: town_file) == CommandResult { stdout: brief }
  })
}

test "check names the membrane that breaks a limit, and exits with 1" with scenarios {
  with_town(() => {
    reply = run_command("check town.json --vessels 36 --per-vessel 7 --recovery 42")
    expect reply.exit_code == 1 and reply.stdout.starts_with("This arrangement is REJECTED.\n")

    broken = reply.stdout.lines().filter(line => line.contains("BROKEN"))
    expect broken.size == 1 and broken[0].starts_with("permeate flow")
    expect broken[0].ends_with("stage 1, membrane 1, new, warmest")
  })
}

fn is_refused(command: Str, message: Str, stdin: Str = "") -> Bool {
  reply = run_command(command, input: stdin)
  reply.exit_code == 2 and reply.stdout == "" and reply.stderr.contains(message)
}

test "a mistake in the input exits with 2" with scenarios {
  with_town(() => {
    rest = "--per-vessel 7 --recovery 42"
    expect is_refused("check nowhere.json --vessels 60 {rest}", "no such file")
    expect is_refused(
      "check - --vessels 60 {rest}",
      "feed.salinity_mg_l",
      town_file.replace("36000", "36"),
    )
    expect is_refused("check town.json {rest}", "--vessels is needed")
    expect is_refused("check town.json --vessels 60.5 {rest}", "--vessels")
    expect is_refused("check town.json --vessels 0 {rest}", "--vessels")
    expect is_refused("check town.json --vessels 9223372036854775807 {rest}", "--vessels")
    expect is_refused("check town.json --vessels 60 --boost 5 {rest}", "one --boost for each")
    expect is_refused("check town.json --vessels 60 --per-vessel 7 --recovery 0.42", "--recovery")
  })
}

// The town's file for a plant of this size, searched over one stage of any length.
fn small_file(m3_day: Int) -> Text {
  town_file.replace("5000", "{m3_day}").replace(`"max_stages": 3`, `"max_stages": 1`)
}

test "design prints an arrangement that check passes with the same numbers" with scenarios {
  with_town(() => {
    designed = run_command("design - --detail", input: small_file(400))
    (description, comparison) = designed.stdout.cut_text("\nThe best that passes")
    [vessels, per_vessel, "none", recovery, ..] =
      (comparison else "").lines()[2].words().list() else panic("expected a row for one stage")

    settings = "--vessels {vessels} --per-vessel {per_vessel} --recovery {recovery}"
    checked = run_command("check - --detail {settings}", input: small_file(400))
    expect designed.exit_code == 0 and checked.exit_code == 0
    expect description.replace(" with the least energy", "") == checked.stdout
  })
}

test "if nothing passes, design shows what is in the way, and exits with 1" with scenarios {
  with_town(() => {
    reply = run_command("design -", input: small_file(400).replace(": 83", ": 25"))
    expect reply.exit_code == 1
      and reply.stdout.starts_with("No arrangement was found that passes.")
    expect reply.stdout.lines()
      .any(line => line.starts_with("feed pressure") and line.contains("BROKEN"))
  })
}

test "a membrane so vast and leaky that it always runs dry gives no design" with scenarios {
  with_town(() => {
    sieve = small_file(400).replace(": 37,", ": 1e7,").replace("0.055", "1e7")
    reply = run_command("design -", input: sieve)
    expect reply.exit_code == 1
      and reply.stdout.starts_with("No arrangement was found that passes.")
  })
}
