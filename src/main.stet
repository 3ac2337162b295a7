// The command line. This is the only module that reads or writes anything.
import cli
import io
import system
import ./input { Boost, Celsius, Count, PerVessel, Plant, Recovery }
import ./limits
import ./membrane { Period }
import ./report
import ./search
import ./search/goal { Goal }
import ./train { Arrangement, Stage }

const example_file: Str = embed "../examples/town.json"

// Sizes a reverse osmosis plant for drinking water.
type Command =
  | example                               // print a plant file to start from
  | design(file: cli.FileOrDash, Design)  // find the arrangement with the least energy or cost
  | check(file: cli.FileOrDash, Check)    // solve one arrangement, and check its limits

data Design {
  cheapest: Bool,  // seek the least cost of water, and not the least energy
  detail: Bool,    // list every membrane
}

data Check {
  vessels: List<Count>,   // vessels in a stage: give it once for each stage
  per_vessel: PerVessel,  // membranes in each vessel
  recovery: Recovery,     // percent of the feed that becomes product
  boost: List<Boost>,     // bar added before a later stage: once for each, or not at all
  temperature: Celsius?,  // show it in water at this many °C, and not the coldest and warmest
  detail: Bool,           // list every membrane
}
  where vessels.size > 0, "--vessels is needed",
    boost.size == 0 or boost.size == vessels.size - 1,
    "give one --boost for each stage after the first, or none"

Command is cli.Cli

Check is cli.Cli {
  vessels as "--vessels N",
  per_vessel as "--per-vessel N",
  recovery as "--recovery PERCENT",
  boost as "--boost BAR",
  temperature as "--temperature C"
}

fn Check.arrangement(self) -> Arrangement {
  claim result.per_vessel == @per_vessel and result.recovery_percent == @recovery
  claim result.stages.map(stage => stage.vessels) == @vessels
  claim every s in 1..@vessels.size { result.stages[s].boost_bar == (@boost.get(s - 1) else 0.0) }

  var stages = List<Stage>()
  for s, vessels in @vessels {
    boost_bar: Boost = if s == 0 or @boost.is_empty() { 0.0 } else { @boost[s - 1] }
    stages.push(Stage { vessels, boost_bar })
  }

  Arrangement { stages, per_vessel: @per_vessel, recovery_percent: @recovery }
}

fn Check.period(self) -> Period {
  claim match result {
    :year => @temperature is none
    :day(celsius) => identical(@temperature, some(celsius))
  }

  if @temperature is some(celsius) { :day(celsius) } else { :year }
}

data NoCosts {}

NoCosts is Shown {
  fn text(self) -> LogLine { "--cheapest needs the section \"costs\" in the plant file" }
}

fn Design.goal(self, plant: Plant) -> Goal {
  claim fails == (@cheapest and plant.costs is none)
  claim if succeeds {
    match result {
      :least_energy => not @cheapest
      :least_cost(costs) => @cheapest and identical(plant.costs, some(costs))
    }
  }

  if not @cheapest { return :least_energy }
  :least_cost(plant.costs else fail NoCosts {})
}

data Answer { text: Text, is_accepted: Bool }

// This explains a rejection when nothing in a day's table of limits is broken.
const fails_the_year: Str = """
  It keeps its limits in this water, but not those for the whole year.
  Run check without --temperature to see what it breaks.
  """

// Whether the answer's words and its exit code are both the verdict on the arrangement that it
// shows. Only a rejection may have a `preface`.
spec fn is_verdict_on(
  answer: Answer,
  plant: Plant,
  shown: Arrangement,
  detail: Bool,
  period: Period,
  preface: Str,
) -> Bool {
  description = report.describe(plant, shown, detail, period)
  if limits.accepts(plant, shown, period) {
    answer.is_accepted and answer.text == "This arrangement passes.\n\n{description}"
  } else if period is :day(_) and limits.holds_in(plant, shown, period) {
    not answer.is_accepted
      and answer.text
        == "{preface}This arrangement is REJECTED.\n\n{fails_the_year}\n\n{description}"
  } else {
    not answer.is_accepted
      and answer.text == "{preface}This arrangement is REJECTED.\n\n{description}"
  }
}

fn check_one(plant: Plant, arrangement: Arrangement, detail: Bool, period: Period) -> Answer {
  claim is_verdict_on(result, plant, arrangement, detail, period, preface: "")

  is_accepted = limits.accepts(plant, arrangement, period)
  verdict: Text = if is_accepted {
    "This arrangement passes."
  } else if period is :day(_) and limits.holds_in(plant, arrangement, period) {
    "This arrangement is REJECTED.\n\n{fails_the_year}"
  } else {
    "This arrangement is REJECTED."
  }

  Answer { text: "{verdict}\n\n{report.describe(plant, arrangement, detail, period)}", is_accepted }
}

// Whether the answer says that nothing was found, and shows this near miss as rejected.
spec fn reports_failure(answer: Answer, plant: Plant, nearest: Arrangement?, detail: Bool) -> Bool {
  not answer.is_accepted
    and if nearest is some(miss) {
      preface = "No arrangement was found that passes. Here is one of the nearest misses.\n"
      is_verdict_on(answer, plant, miss, detail, :year, preface)
    } else {
      answer.text == "No arrangement was found that passes.\n"
    }
}

fn explain_failure(plant: Plant, nearest: Arrangement?, detail: Bool) -> Answer {
  proved require if nearest is some(miss) { not limits.accepts(plant, miss) }
  claim reports_failure(result, plant, nearest, detail)

  heading = "No arrangement was found that passes."
  miss = nearest else return Answer { text: "{heading}\n", is_accepted: false }
  shown = check_one(plant, miss, detail, :year)
  Answer { ..shown, text: "{heading} Here is one of the nearest misses.\n{shown.text}" }
}

// Whether the answer recommends the first of these, and lists them all.
spec fn recommends(
  answer: Answer,
  plant: Plant,
  goal: Goal,
  ranked: [Arrangement],
  detail: Bool,
) -> Bool {
  merit = if goal is :least_energy { "with the least energy" } else { "at the least cost" }
  ranked.first() is some(best)
    and answer.is_accepted
    and answer.text
      == "This arrangement passes {merit}.\n\n{report.describe(plant, best, detail)}\n{report.compare(plant, ranked)}"
}

fn design(plant: Plant, goal: Goal, detail: Bool) -> Answer {
  spec found = search.findings(plant, goal)
  claim search.is_sound(found, plant, goal)

  // So exit code 0 always comes with a recommendation and the list.
  claim match found {
    :ranked(ranked) => recommends(result, plant, goal, ranked, detail)
    :missed(nearest) => reports_failure(result, plant, nearest, detail)
  }

  ranked = match search.findings(plant, goal) {
    :ranked(passing) => passing
    :missed(nearest) => return explain_failure(plant, nearest, detail)
  }

  description = report.describe(plant, ranked[0], detail)
  comparison = report.compare(plant, ranked)
  merit = match goal {
    :least_energy => "with the least energy"
    :least_cost(_) => "at the least cost"
  }

  Answer {
    text: "This arrangement passes {merit}.\n\n{description}\n{comparison}",
    is_accepted: true,
  }
}

fn read_plant(file: cli.FileOrDash) -> Plant {
  claim if succeeds {
    any input.parse(_) returned plant { identical(result, plant) }
  }

  input.parse(io.reader_or_stdin(file.path()).read_all())
}

fn answer(command: Command) -> Answer {
  claim if succeeds {
    match command {
      :example => result.is_accepted and result.text == example_file
      :design(file, options) => any read_plant(named) returned plant {
        identical(named, file) and result == design(plant, options.goal(plant), options.detail)
      }
      :check(file, options) => any read_plant(named) returned plant {
        identical(named, file)
          and result == check_one(plant, options.arrangement(), options.detail, options.period())
      }
    }
  }

  match command {
    :example => Answer { text: example_file, is_accepted: true }
    :design(file, options) => {
      plant = read_plant(file)
      design(plant, options.goal(plant), options.detail)
    }
    :check(file, options) => {
      check_one(read_plant(file), options.arrangement(), options.detail, options.period())
    }
  }
}

fn main() -> u8 {
  // What's answered is the command that was given.
  claim before answer(asked) {
    any cli.read<Command>(_, _, _, _, _) returned given { identical(asked, given) }
  }

  claim after cli.read<Command>(_, _, _, _, _) returned _ { answer called }

  // Unless the output is lost, it's the whole answer, and the exit code is that answer's verdict.
  claim every answer(_) returned reply {
    result == 3
      or (io.printed() == reply.text.bytes and result == if reply.is_accepted { 0 } else { 1 })
  }

  claim if result == 3 {
    after answer(_) returned _ { io.with_stdout failed _ }
  }

  // A plant file that's refused is never turned into a design.
  claim if input.parse failed _ { result == 2 and io.printed() == "".bytes }

  // Nor is one without prices, when the cheapest is asked for.
  claim if Design.goal failed _ { result == 2 and io.printed() == "".bytes }

  command = cli.read<Command>("desal", reject_repeats: true) catch e { return cli.report(e) }
  reply = answer(command) catch e { return io.report(2, "desal: {system.unquoted_line("{e}")}") }
  io.with_stdout(add => add(reply.text)) catch e {
    return io.report(3, "desal: output was lost: {e}")
  }

  if reply.is_accepted { 0 } else { 1 }
}
