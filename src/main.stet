// The command line. This is the only module that reads or writes anything.
import cli
import io
import system
import ./input { Boost, Count, PerVessel, Plant, Recovery }
import ./limits
import ./report
import ./search
import ./train { Arrangement, Stage }

const example_file: Str = embed "../examples/town.json"

// Sizes a reverse osmosis plant for drinking water.
type Command =
  | example                               // print a plant file to start from
  | design(file: cli.FileOrDash, Design)  // find the arrangement with the least energy
  | check(file: cli.FileOrDash, Check)    // solve one arrangement, and check its limits

data Design {
  detail: Bool,  // list every membrane
}

data Check {
  vessels: List<Count>,   // vessels in a stage: give it once for each stage
  per_vessel: PerVessel,  // membranes in each vessel
  recovery: Recovery,     // percent of the feed that becomes product
  boost: List<Boost>,     // bar added before a later stage: once for each, or not at all
  detail: Bool,           // list every membrane
}
  where vessels.size > 0, "--vessels is needed",
    boost.size == 0 or boost.size == vessels.size - 1,
    "give one --boost for each stage after the first, or none"

Command is cli.Cli

Check is cli.Cli {
  vessels as "--vessels N",
  per_vessel as "--per-vessel N",
  recovery as "--recovery PERCENT",
  boost as "--boost BAR"
}

fn Check.arrangement(self) -> Arrangement {
  var stages = List<Stage>()
  for s, vessels in @vessels {
    boost_bar: Boost = if s == 0 or @boost.is_empty() { 0.0 } else { @boost[s - 1] }
    stages.push(Stage { vessels, boost_bar })
  }

  Arrangement { stages, per_vessel: @per_vessel, recovery_percent: @recovery }
}

data Answer { text: Text, is_accepted: Bool }

fn check_one(plant: Plant, arrangement: Arrangement, detail: Bool) -> Answer {
  claim result.is_accepted == limits.accepts(plant, arrangement)

  is_accepted = limits.accepts(plant, arrangement)
  verdict = if is_accepted { "This arrangement passes." } else { "This arrangement is REJECTED." }
  Answer { text: "{verdict}\n\n{report.describe(plant, arrangement, detail)}", is_accepted }
}

fn explain_failure(plant: Plant, detail: Bool) -> Answer {
  heading = "No arrangement was found that passes."
  miss = search.nearest_miss(plant) else return Answer { text: "{heading}\n", is_accepted: false }
  nearest = check_one(plant, miss, detail)
  if nearest.is_accepted { return nearest }  // The first search overlooked it.

  Answer { ..nearest, text: "{heading} Here is one of the nearest misses.\n{nearest.text}" }
}

fn design(plant: Plant, detail: Bool) -> Answer {
  ranked = search.best_by_stages(plant)
  best = ranked.first() else return explain_failure(plant, detail)
  description = report.describe(plant, best, detail)
  comparison = report.compare(plant, ranked)
  Answer {
    text: "This arrangement passes with the least energy.\n\n{description}\n{comparison}",
    is_accepted: true,
  }
}

fn read_plant(file: cli.FileOrDash) -> Plant {
  input.parse(io.reader_or_stdin(file.path()).read_all())
}

fn answer(command: Command) -> Answer {
  match command {
    :example => Answer { text: example_file, is_accepted: true }
    :design(file, options) => design(read_plant(file), options.detail)
    :check(file, options) => check_one(read_plant(file), options.arrangement(), options.detail)
  }
}

fn main() -> u8 {
  command = cli.read<Command>("desal", reject_repeats: true) catch e { return cli.report(e) }
  reply = answer(command) catch e { return io.report(2, "desal: {system.unquoted_line("{e}")}") }
  io.with_stdout(add => add(reply.text)) catch e {
    return io.report(3, "desal: output was lost: {e}")
  }

  if reply.is_accepted { 0 } else { 1 }
}
