// Decides whether an arrangement passes.
import ./energy
import ./input { Celsius, Plant }
import ./membrane { Condition, Element, Passage, Period, Stream }
import ./seawater
import ./train { Arrangement, Run, StageRun }

// The rules in the engineer's terms. The code below is proved to accept exactly what these allow.
// A flow is judged to one part in ten million (see `Limit.edge`).
pub spec fn membrane_is_safe(plant: Plant, passage: Passage) -> Bool {
  passage.feed.m3_h <= plant.limits.max_feed_m3_h * 1.0000001
    and passage.brine.m3_h >= plant.limits.min_brine_m3_h * 0.9999999
    and passage.permeate.m3_h <= plant.limits.max_permeate_m3_h * 1.0000001
    and passage.permeate.m3_h / passage.feed.m3_h * 100.0
      <= plant.limits.max_recovery_percent * 1.0000001
    and passage.feed.bar <= plant.limits.max_pressure_bar
    and passage.feed.bar - passage.brine.bar <= plant.limits.max_pressure_drop_bar
    and passage.brine.bar >= plant.site.permeate_bar
}

// A stage is idle unless it has the pressure to make some water that meets the target.
pub spec fn stage_is_driven(plant: Plant, condition: Condition, stage: StageRun) -> Bool {
  celsius = match condition {
    :new_cold | :aged_cold => plant.feed.coldest_c
    :new_warm | :aged_warm => plant.feed.warmest_c
    :new_at(given) | :aged_at(given) => given
  }

  target_mg_l = plant.product.max_salinity_mg_l
  osmotic_bar = if stage.feed.mg_l <= target_mg_l {
    0.0
  } else {
    seawater.osmotic_bar(stage.feed.mg_l, celsius) - seawater.osmotic_bar(target_mg_l, celsius)
  }

  stage.feed.bar - plant.site.permeate_bar - osmotic_bar >= 0.0
}

// The pipe after a stage is at or above atmospheric pressure right to its end.
pub spec fn pipe_is_full(plant: Plant, stage: StageRun) -> Bool {
  outlet = stage.membranes.last()?.brine else stage.feed
  outlet.bar - plant.site.piping_bar >= 0.0
}

pub spec fn run_is_sound(plant: Plant, run: Run) -> Bool {
  required_m3_h = plant.product.flow_m3_day / 24.0
  required_m3_h <= run.product.m3_h <= required_m3_h * 1.0001
    and run.product.mg_l <= plant.product.max_salinity_mg_l
    and every stage in run.stages {
      stage_is_driven(plant, run.condition, stage)
        and pipe_is_full(plant, stage)
        and every passage in stage.membranes { membrane_is_safe(plant, passage) }
    }
}

pub spec fn fits_budget(plant: Plant, arrangement: Arrangement) -> Bool {
  if plant.search.max_membranes is some(most) {
    arrangement.stages.sum(stage => stage.vessels * arrangement.per_vessel) <= most
  }
}

pub spec fn fits_ceiling(plant: Plant, arrangement: Arrangement) -> Bool {
  if plant.search.max_energy_kwh_m3 is some(most) {
    energy.yearly_mean_kwh_m3(plant, arrangement) <= most
  }
}

// What each single membrane is held to. The last keeps the fresh side from pushing backward.
pub table Limit   | is_minimum: Bool | title: Str        | unit: Str {
  feed_flow       | false            | "feed flow"       | "m³/h"
  brine_flow      | true             | "brine flow"      | "m³/h"
  permeate_flow   | false            | "permeate flow"   | "m³/h"
  recovery        | false            | "recovery"        | "%"
  feed_pressure   | false            | "feed pressure"   | "bar"
  pressure_drop   | false            | "pressure drop"   | "bar"
  outlet_pressure | true             | "outlet pressure" | "bar"
}

pub fn Limit.bound(self, plant: Plant) -> F64 {
  match self {
    :feed_flow => plant.limits.max_feed_m3_h
    :brine_flow => plant.limits.min_brine_m3_h
    :permeate_flow => plant.limits.max_permeate_m3_h
    :recovery => plant.limits.max_recovery_percent
    :feed_pressure => plant.limits.max_pressure_bar
    :pressure_drop => plant.limits.max_pressure_drop_bar
    :outlet_pressure => plant.site.permeate_bar
  }
}

// The furthest reading that's allowed. Round numbers can put a flow exactly on its bound, and the
// solver, which aims just over the water required, may then be some parts in a billion past it.
pub fn Limit.edge(self, plant: Plant) -> F64 {
  match self {
    :feed_flow | :permeate_flow | :recovery => @bound(plant) * 1.0000001
    :brine_flow => @bound(plant) * 0.9999999
    :feed_pressure | :pressure_drop | :outlet_pressure => @bound(plant)
  }
}

pub fn Limit.reading(self, passage: Passage) -> F64 {
  match self {
    :feed_flow => passage.feed.m3_h
    :brine_flow => passage.brine.m3_h
    :permeate_flow => passage.permeate.m3_h
    :recovery => passage.permeate.m3_h / passage.feed.m3_h * 100.0
    :feed_pressure => passage.feed.bar
    :pressure_drop => passage.feed.bar - passage.brine.bar
    :outlet_pressure => passage.brine.bar
  }
}

// A reading that isn't a number isn't allowed.
pub fn Limit.allows(self, plant: Plant, reading: F64) -> Bool {
  if @is_minimum { reading >= @edge(plant) } else { reading <= @edge(plant) }
}

fn accepts_membrane(plant: Plant, passage: Passage) -> Bool {
  claim result == membrane_is_safe(plant, passage)

  Limit.all.all(limit => limit.allows(plant, limit.reading(passage)))
}

// What each stage is held to as a whole. Every reading is in bar, and has to be at least 0.
pub table StageLimit | title: Str {
  driving_pressure   | "driving pressure"
  pipe_pressure      | "pipe pressure"
}

pub fn StageLimit.reading(self, plant: Plant, condition: Condition, stage: StageRun) -> F64 {
  // Each row of the report judges its own rule, and not the other's.
  claim (result >= 0.0) == match self {
    :driving_pressure => stage_is_driven(plant, condition, stage)
    :pipe_pressure => pipe_is_full(plant, stage)
  }

  match self {
    :driving_pressure => driving_bar(plant, condition.celsius(plant), stage.feed)
    :pipe_pressure => (stage.membranes.last()?.brine else stage.feed).bar - plant.site.piping_bar
  }
}

// The pressure that's to spare, over the least that could make any water that meets the target.
fn driving_bar(plant: Plant, celsius: F64, feed: Stream) -> F64 {
  across_bar = feed.bar - plant.site.permeate_bar
  target_mg_l = plant.product.max_salinity_mg_l
  if feed.mg_l <= target_mg_l { return across_bar }
  across_bar
    - (seawater.osmotic_bar(feed.mg_l, celsius) - seawater.osmotic_bar(target_mg_l, celsius))
}

fn accepts_stage(plant: Plant, condition: Condition, stage: StageRun) -> Bool {
  StageLimit.all.all(limit => limit.reading(plant, condition, stage) >= 0.0)
    and stage.membranes.all(passage => accepts_membrane(plant, passage))
}

// Too much is wrong too. The feed is fixed, so the plant wouldn't run at the recovery that's
// printed.
pub fn makes_required(plant: Plant, run: Run) -> Bool {
  plant.product.flow_m3_h() <= run.product.m3_h <= plant.product.flow_m3_h() * 1.0001
}

pub fn is_drinkable(plant: Plant, run: Run) -> Bool {
  run.product.mg_l <= plant.product.max_salinity_mg_l
}

fn accepts_run(plant: Plant, run: Run) -> Bool {
  claim result == run_is_sound(plant, run)

  makes_required(plant, run)
    and is_drinkable(plant, run)
    and run.stages.all(stage => accepts_stage(plant, run.condition, stage))
}

pub fn is_within_budget(plant: Plant, arrangement: Arrangement) -> Bool {
  claim result == fits_budget(plant, arrangement)

  if plant.search.max_membranes is some(most) { arrangement.membranes() <= most } else { true }
}

fn is_within_ceiling(plant: Plant, arrangement: Arrangement) -> Bool {
  most = plant.search.max_energy_kwh_m3 else return true
  energy.yearly_mean_kwh_m3(plant, arrangement) <= most
}

// Whether the arrangement keeps this period's limits, whatever it does at other times.
pub fn holds_in(plant: Plant, arrangement: Arrangement, period: Period) -> Bool {
  claim result
    == (fits_budget(plant, arrangement)
      and (if period is :year { fits_ceiling(plant, arrangement) })
      and every condition in period.conditions() {
        run_is_sound(plant, train.operate(plant, arrangement.sketch(), condition))
      })

  is_within_budget(plant, arrangement)
    and (period is :day(_) or is_within_ceiling(plant, arrangement))
    and period.conditions().all(condition => {
      accepts_run(plant, train.operate(plant, arrangement.sketch(), condition))
    })
}

// The one gate that every verdict goes through. A mild day doesn't excuse the rest of the year.
pub fn accepts(plant: Plant, arrangement: Arrangement, period: Period = :year) -> Bool {
  claim result == (holds_in(plant, arrangement, :year) and holds_in(plant, arrangement, period))

  holds_in(plant, arrangement, :year) and (period is :year or holds_in(plant, arrangement, period))
}

// Whether this condition stands for membranes of that age in that water, and the arrangement was
// solved for it, membrane by membrane, and found sound.
spec fn is_tried_in(
  plant: Plant,
  arrangement: Arrangement,
  condition: Condition,
  celsius: F64,
  is_aged: Bool,
) -> Bool {
  element = Element(plant, condition)
  run = train.operate(plant, arrangement.sketch(), condition)
  membrane.is_membrane_at(element, plant, celsius, is_aged)
    and train.follows(run, plant, arrangement.sketch(), element)
    and run_is_sound(plant, run)
}

// What an accepted arrangement has been through, in terms of the temperatures that were entered.
// Asking about one day's water takes nothing away from that.
pub proof fn no_season_or_age_is_left_out(plant: Plant, arrangement: Arrangement, period: Period) {
  require accepts(plant, arrangement, period)

  claim is_tried_in(plant, arrangement, :new_cold, plant.feed.coldest_c, is_aged: false)
  claim is_tried_in(plant, arrangement, :new_warm, plant.feed.warmest_c, is_aged: false)
  claim is_tried_in(plant, arrangement, :aged_cold, plant.feed.coldest_c, is_aged: true)
  claim is_tried_in(plant, arrangement, :aged_warm, plant.feed.warmest_c, is_aged: true)
}

// And what it has been through if it's accepted in a day's water.
pub proof fn the_day_is_tried_as_given(plant: Plant, arrangement: Arrangement, celsius: Celsius) {
  require accepts(plant, arrangement, :day(celsius))

  claim is_tried_in(plant, arrangement, :new_at(celsius), celsius, is_aged: false)
  claim is_tried_in(plant, arrangement, :aged_at(celsius), celsius, is_aged: true)
}

// The same harm from the pumps' side: what the solver hands on from each stage, to the next booster
// or out of the plant, is never under a vacuum.
pub proof fn nothing_draws_from_a_vacuum(
  plant: Plant,
  arrangement: Arrangement,
  period: Period,
  condition: Condition,
) {
  require accepts(plant, arrangement, period)
  require any tried in period.conditions() { identical(tried, condition) }

  spec sketch = arrangement.sketch()
  spec run = train.operate(plant, sketch, condition)
  claim every s, stage in run.stages {
    train.outflow(plant, stage, sketch.stages[s].vessels).bar >= 0.0
  }

  claim run.brine.bar >= 0.0
}

pub proof fn prices_never_change_the_verdict(
  plant: Plant,
  priced: Plant,
  arrangement: Arrangement,
  period: Period,
) {
  require identical(Plant { ..priced, costs: none }, plant)

  claim accepts(priced, arrangement, period) == accepts(plant, arrangement, period)
}
