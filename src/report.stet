// Writes an arrangement's results for a person to read.
import unicode
import ./cost { Bill, Item }
import ./energy
import ./input { Plant }
import ./margins
import ./membrane { Element, Period }
import ./train { Arrangement, Run }

// With `each_membrane`, it ends with a table for each condition. Mean energy and costs are figures
// for a whole year, so a day's report has neither.
pub fn describe(
  plant: Plant,
  arrangement: Arrangement,
  each_membrane: Bool,
  period: Period = :year,
) -> Text {
  // The settings at the top, the columns and the marks are all this arrangement's, in this period.
  claim result.starts_with(
    layout(arrangement, train.operate(plant, arrangement.sketch(), period.conditions()[0]))
  )
  claim result.contains(performance(plant, train.operate_all(plant, arrangement.sketch(), period)))
  claim result.contains(margins.describe(plant, arrangement, period))
  claim if period is :year and plant.costs is some(costs) {
    result.contains(charges(cost.bill(plant, costs, arrangement)))
  }

  runs = train.operate_all(plant, arrangement.sketch(), period)
  bill = if period is :year {
    plant.costs.map(costs => cost.bill(plant, costs, arrangement))
  } else {
    none
  }

  var sections: List<Text> = [
    layout(arrangement, runs[0]),
    summary(plant, period, runs, bill),
    performance(plant, runs),
    margins.describe(plant, arrangement, period),
  ]

  if bill is some(priced) { sections.push(charges(priced)) }
  if each_membrane { sections.append(runs.map(run => membranes(plant, run))) }
  with_gaps(sections)
}

// Puts a blank line between sections.
fn with_gaps(sections: [Text]) -> Text {
  claim if sections.first() is some(first) { result.starts_with(first) }
  claim every section in sections { result.contains(section) }

  sections.join("\n")
}

// A line for each arrangement, to show what another stage would gain or lose.
pub fn compare(plant: Plant, arrangements: [Arrangement]) -> Text {
  var rows: List<List<Text>> = [
    ["vessels", "per vessel", "boosts, bar", "recovery, %", "membranes", "kWh/m³"],
  ]
  if plant.costs is not none { rows[0].push("cost per m³") }

  for arrangement in arrangements {
    boosts = arrangement.stages[1..].map(stage => "{stage.boost_bar}")
    var cells: List<Text> = [
      arrangement.stages.map(stage => "{stage.vessels}").join(" + "),
      "{arrangement.per_vessel}",
      if boosts.is_empty() { "none" } else { boosts.join(", ") },
      "{arrangement.recovery_percent}",
      "{arrangement.membranes()}",
      energy.yearly_mean_kwh_m3(plant, arrangement).to_fixed(3),
    ]
    if plant.costs is some(costs) {
      cells.push(cost.bill(plant, costs, arrangement).per_m3().to_fixed(4))
    }

    rows.push(cells)
  }

  grid = unicode.format_table(rows, [:left, :right, :right, :right, :right, :right, :right])
  "The best that passes for each number of stages\n{grid}"
}

// The flows are the same in every condition, so any run will do.
fn layout(arrangement: Arrangement, run: Run) -> Text {
  var text = ""
  for s, stage in arrangement.stages {
    // `with_noun` would put commas in a large count, which `check --vessels` doesn't read.
    vessels = "{stage.vessels} {if stage.vessels == 1 { "vessel" } else { "vessels" }}"
    text.add(
      "Stage {s + 1}: {vessels} of {arrangement.per_vessel.with_noun("membrane", "membranes")}"
    )
    if s > 0 { text.add(", after a boost of {stage.boost_bar} bar") }
    text.add("\n")
  }

  product = (run.product.m3_h * 24.0).to_fixed(1)
  feed = (run.feed.m3_h * 24.0).to_fixed(1)
  text.add("Makes {product} m³/day from {feed} m³/day of feed, ")
  text.add("at {arrangement.recovery_percent}% recovery\n")
  text
}

fn summary(plant: Plant, period: Period, runs: [Run], bill: Bill?) -> Text {
  var text = ""
  for (label, is_aged) in [("New membranes: ", false), ("Aged membranes:", true)] {
    of_age = runs.filter(run => run.condition.is_aged() == is_aged)
    kwh_m3 = energy.mean_kwh_m3(plant, of_age).to_fixed(3)
    text.add(
      "{label} {kwh_m3} kWh/m³, product up to {margins.saltiest(of_age).product.mg_l.to_fixed(1)} mg/L\n"
    )
  }

  if period is :year {
    text.add("Mean energy:    {energy.mean_kwh_m3(plant, runs).to_fixed(3)} kWh/m³\n")
  }

  if bill is some(priced) {
    text.add("Cost of water:  {priced.per_m3().to_fixed(4)} per m³\n")
  }

  text
}

fn row(label: Str, runs: [Run], places: u8, value: fn(Run) -> F64) -> List<Text> {
  var cells: List<Text> = [label]
  for run in runs { cells.push(value(run).to_fixed(places)) }
  cells
}

fn performance(plant: Plant, runs: [Run]) -> Text {
  var heading: List<Text> = [""]
  for run in runs { heading.push(run.condition.title()) }

  var rows: List<List<Text>> = [
    heading,
    row("water, °C", runs, 1, run => Element(plant, run.condition).celsius),
  ]

  for s in 0..runs[0].stages.size {
    rows.push(row("stage {s + 1} pressure, bar", runs, 2, run => run.stages[s].feed.bar))
  }

  rows.append([
    row("product salinity, mg/L", runs, 1, run => run.product.mg_l),
    row("brine salinity, mg/L", runs, 0, run => run.brine.mg_l),
    row("intake pump, kW", runs, 1, run => energy.power(plant, run).intake_kw),
    row("high-pressure pump, kW", runs, 1, run => energy.power(plant, run).high_pressure_kw),
    row("booster pumps, kW", runs, 1, run => energy.power(plant, run).boosters_kw),
    row("energy, kWh/m³", runs, 3, run => energy.kwh_m3(plant, run)),
  ])
  unicode.format_table(rows, [:left, :right, :right, :right, :right])
}

// An item's name in the table of costs, and the decimal places of its amount.
fn label_of(item: Item) -> (Text, u8) {
  match item {
    :electricity => ("electricity, kWh/year", 0)
    :treatment => ("treatment, m³/year", 0)
    :intake => ("intake, m³/day", 1)
    :vessels => ("vessels", 0)
    :membranes => ("membranes", 0)
    :pump(:intake) => ("intake pump, kW", 1)
    :pump(:high_pressure) => ("high-pressure pump, kW", 1)
    :pump(:booster(s)) => ("stage {s + 1} booster, kW", 1)
    :pump(:exchanger_booster) => ("exchanger booster, kW", 1)
    :exchanger => ("exchanger, m³/day", 1)
  }
}

fn charges(bill: Bill) -> Text {
  var rows: List<List<Text>> = [["", "amount", "to buy", "a year", "per m³"]]
  for charge in bill.charges {
    (label, places) = label_of(charge.item)
    rows.push([
      label,
      charge.amount.to_fixed(places),
      charge.to_buy.map(price => price.to_fixed(0)) else "",
      charge.a_year.to_fixed(0),
      (charge.a_year / bill.yearly_product_m3).to_fixed(4),
    ])
  }

  rows.push([
    "total",
    "",
    bill.to_buy().to_fixed(0),
    bill.a_year().to_fixed(0),
    bill.per_m3().to_fixed(4),
  ])
  unicode.format_table(rows, [:left, :right, :right, :right, :right])
}

fn membranes(plant: Plant, run: Run) -> Text {
  element = Element(plant, run.condition)
  var rows: List<List<Text>> = [
    ["stage", "membrane", "feed", "feed", "feed", "surface", "permeate", "permeate", "flux"],
    ["", "", "bar", "m³/h", "mg/L", "mg/L", "m³/h", "mg/L", "L/m²/h"],
  ]

  for s, stage in run.stages {
    for p, passage in stage.membranes {
      rows.push([
        "{s + 1}",
        "{p + 1}",
        passage.feed.bar.to_fixed(2),
        passage.feed.m3_h.to_fixed(3),
        passage.feed.mg_l.to_fixed(0),
        passage.surface_mg_l.to_fixed(0),
        passage.permeate.m3_h.to_fixed(3),
        passage.permeate.mg_l.to_fixed(1),
        element.flux_lmh(passage.permeate.m3_h).to_fixed(2),
      ])
    }
  }

  grid = unicode.format_table(rows, List.filled(rows[0].size, unicode.Align.right))
  "One vessel of each stage ({run.condition.title()})\n{grid}"
}
