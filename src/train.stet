// Solves a whole train of stages. Each stage's vessels share its feed equally, each membrane in a
// vessel is fed the brine of the one before, and each stage is fed the brine of the one before.
import ./input { Boost, Count, PerVessel, Plant, Recovery }
import ./membrane { Condition, Element, Passage, Period, Stream }
import ./roots
import ./seawater

// `boost_bar` is the pressure that a pump adds just before this stage.
pub data Stage { vessels: Count, boost_bar: Boost }

// Something that can be built. The first stage has no boost, since it has the feed pump.
pub data Arrangement { stages: List<Stage>, per_vessel: PerVessel, recovery_percent: Recovery }
  where stages.size > 0 and stages[0].boost_bar == 0.0

pub fn Arrangement.membranes(self) -> Int {
  claim result == @stages.sum(stage => stage.vessels * @per_vessel)

  @stages.sum(stage => stage.vessels) * @per_vessel
}

// An arrangement in floats. The search also solves sketches that have fractions of a vessel.
pub data Sketch { stages: List<SketchStage>, per_vessel: PerVessel, recovery: F64 }
pub data SketchStage { vessels: F64, boost_bar: F64 }

// Whether the sketch has the arrangement's own numbers, with tenths as bar and as a fraction.
pub spec fn is_sketch_of(sketch: Sketch, arrangement: Arrangement) -> Bool {
  sketch.per_vessel == arrangement.per_vessel
    and identical(sketch.recovery, F64(arrangement.recovery_percent.units) / 1000.0)
    and sketch.stages.size == arrangement.stages.size
    and every s, stage in arrangement.stages {
      identical(sketch.stages[s].vessels, F64(stage.vessels))
        and identical(sketch.stages[s].boost_bar, F64(stage.boost_bar.units) / 10.0)
    }
}

pub fn Arrangement.sketch(self) -> Sketch {
  claim is_sketch_of(result, self)

  Sketch {
    stages: @stages.map(stage => SketchStage {
      vessels: F64(stage.vessels),
      boost_bar: F64(stage.boost_bar.units) / 10.0,
    }),
    per_vessel: @per_vessel,
    recovery: F64(@recovery_percent.units) / 1000.0,
  }
}

// `feed` is the whole stage's, after its boost. `membranes` are those of one vessel, in order.
pub data StageRun { feed: Stream, boost_bar: F64, membranes: List<Passage> }

// The whole plant in one condition.
pub data Run {
  condition: Condition,
  feed: Stream,
  product: Stream,
  brine: Stream,
  stages: List<StageRun>,
}

// Whether each of the membranes was solved for the brine of the one before, and the first for
// `feed`.
spec fn is_chain(membranes: [Passage], element: Element, feed: Stream) -> Bool {
  every p, passage in membranes {
    identical(passage, element.solve(if p == 0 { feed } else { membranes[p - 1].brine }))
  }
}

// What leaves a stage, after its pipes.
pub spec fn outflow(plant: Plant, stage: StageRun, vessels: F64) -> Stream {
  brine = stage.membranes.last()?.brine else stage.feed
  Stream { m3_h: brine.m3_h * vessels, mg_l: brine.mg_l, bar: brine.bar - plant.site.piping_bar }
}

// Whether the stage boosts `inflow`, and shares it equally among its vessels.
spec fn is_stage_fed(
  stage: StageRun,
  planned: SketchStage,
  element: Element,
  inflow: Stream,
) -> Bool {
  identical(stage.boost_bar, planned.boost_bar)
    and identical(stage.feed, Stream { ..inflow, bar: inflow.bar + planned.boost_bar })
    and is_chain(stage.membranes, element, Stream {
      ..stage.feed,
      m3_h: inflow.m3_h / planned.vessels,
    })
}

// Whether the run has a result for every position in every stage.
spec fn covers(run: Run, stage_count: Int, per_vessel: Int) -> Bool {
  run.stages.size == stage_count
    and every stage in run.stages { stage.membranes.size == per_vessel }
}

// Whether the run follows its feed through every position in every stage of the sketch.
pub spec fn follows(run: Run, plant: Plant, sketch: Sketch, element: Element) -> Bool {
  covers(run, sketch.stages.size, sketch.per_vessel) and every s, stage in run.stages {
    inflow = if s == 0 {
      run.feed
    } else {
      outflow(plant, run.stages[s - 1], sketch.stages[s - 1].vessels)
    }

    is_stage_fed(stage, sketch.stages[s], element, inflow)
  }
}

// Whether the plant's brine is what leaves its last stage.
spec fn ends_in_brine(run: Run, plant: Plant, sketch: Sketch) -> Bool {
  if run.stages.last() is some(stage) and sketch.stages.last() is some(planned) {
    identical(run.brine, outflow(plant, stage, planned.vessels))
  }
}

fn solve_vessel(element: Element, feed: Stream, per_vessel: PerVessel) -> List<Passage> {
  claim result.size == per_vessel
  claim is_chain(result, element, feed)

  var membranes = List<Passage>(), stream = feed
  membranes.reserve(per_vessel)
  for _ in 0..per_vessel {
    invariant identical(stream, membranes.last()?.brine else feed)

    passage = element.solve(stream)
    stream = passage.brine
    membranes.push(passage)
  }

  membranes
}

fn run_with_feed(
  plant: Plant,
  sketch: Sketch,
  condition: Condition,
  element: Element,
  feed: Stream,
) -> Run {
  claim result.condition == condition
  claim identical(result.feed, feed) and follows(result, plant, sketch, element)
  claim ends_in_brine(result, plant, sketch)

  var stages = List<StageRun>(), stream = feed, product_m3_h = 0.0, salt_g_h = 0.0
  for stage in sketch.stages {
    stream.bar += stage.boost_bar
    vessel_feed = Stream { ..stream, m3_h: stream.m3_h / stage.vessels }
    membranes = solve_vessel(element, vessel_feed, sketch.per_vessel)
    for passage in membranes {
      product_m3_h += passage.permeate.m3_h * stage.vessels
      salt_g_h += passage.permeate.salt_g_h() * stage.vessels
    }

    vessel_brine = membranes[membranes.size - 1].brine
    stages.push(StageRun { feed: stream, boost_bar: stage.boost_bar, membranes })
    stream = Stream { ..vessel_brine, m3_h: vessel_brine.m3_h * stage.vessels }
    stream.bar -= plant.site.piping_bar
  }

  mg_l = if product_m3_h > 0.0 { salt_g_h / product_m3_h } else { feed.mg_l }
  product = Stream { m3_h: product_m3_h, mg_l, bar: element.permeate_bar }
  Run { condition, feed, product, brine: stream, stages }
}

// Runs the plant at the feed pressure that makes the water required. That pressure may be absurd,
// or even negative if the boosts alone make too much, and the output may jump past the requirement.
// It's for the limits to reject those.
pub fn operate(plant: Plant, sketch: Sketch, condition: Condition) -> Run {
  claim result.condition == condition
  claim follows(result, plant, sketch, Element(plant, condition))
  claim ends_in_brine(result, plant, sketch)

  // The feed is the plant's seawater, and as much of it as the recovery calls for.
  claim identical(result.feed.mg_l, plant.feed.salinity_mg_l)
    and identical(result.feed.m3_h, plant.product.flow_m3_day / 24.0 / sketch.recovery)

  element = Element(plant, condition)
  required_m3_h = plant.product.flow_m3_h()
  feed = Stream { m3_h: required_m3_h / sketch.recovery, mg_l: plant.feed.salinity_mg_l, bar: 0.0 }

  vessels = sketch.stages.sum(stage => stage.vessels)
  boosts_bar = sketch.stages.sum(stage => stage.boost_bar)
  pure_water_bar =
    element.flux_lmh(required_m3_h / vessels / F64(sketch.per_vessel)) / element.water_lmh_bar
  osmotic = seawater.osmotic_bar(feed.mg_l / (1.0 - sketch.recovery * 0.7), element.celsius)
  guess = osmotic + pure_water_bar + element.permeate_bar

  // This aims just over the requirement, so that the tolerance can't leave the town short.
  surplus = 1e-10
  bar = roots.find(
    -boosts_bar - 1.0,
    F64.infinity(),
    guess - boosts_bar / 3.0,
    slope: 1.0 / (pure_water_bar + osmotic / 2.0),
    tolerance: surplus / 2.0,
    f: bar => {
      run = run_with_feed(plant, sketch, condition, element, Stream { ..feed, bar })
      run.product.m3_h / required_m3_h - (1.0 + surplus)
    },
  )

  run_with_feed(plant, sketch, condition, element, Stream { ..feed, bar })
}

// One run for each of the period's conditions.
pub fn operate_all(plant: Plant, sketch: Sketch, period: Period = :year) -> List<Run> {
  claim result.size == if period is :year { 4 } else { 2 }
  claim every c, condition in period.conditions() {
    identical(result[c], operate(plant, sketch, condition))
  }

  // A day's runs are new and then aged, at exactly that temperature.
  claim if period is :day(celsius) {
    identical(result[0], operate(plant, sketch, :new_at(celsius)))
      and identical(result[1], operate(plant, sketch, :aged_at(celsius)))
  }

  period.conditions().map(condition => operate(plant, sketch, condition))
}
