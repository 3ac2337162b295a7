// Finds the worst reading of each limit, and the place that the report names for it. The verdict
// doesn't depend on any of this.
import ./input { Plant }
import ./limits { Limit, StageLimit }
import ./membrane { Condition, Passage, Period }
import ./train { Run }

// What one membrane reads, or with no `position`, one whole stage. Both places count from 1.
pub data Reading { value: F64, condition: Condition, stage: Int, position: Int? = none }

pub fn Reading.place(self) -> Text {
  position = @position else return "stage {@stage}, {@condition.title()}"
  "stage {@stage}, membrane {position}, {@condition.title()}"
}

// Whether the reading is that of the membrane that it names.
spec fn is_of_membrane(reading: Reading, limit: Limit, run: Run) -> Bool {
  run.condition == reading.condition
    and 1 <= reading.stage <= run.stages.size
    and reading.position is some(position)
    and 1 <= position <= run.stages[reading.stage - 1].membranes.size
    and identical(
      reading.value,
      limit.reading(run.stages[reading.stage - 1].membranes[position - 1]),
    )
}

// Whether the reading is that of the stage that it names.
spec fn is_of_stage(reading: Reading, limit: StageLimit, plant: Plant, run: Run) -> Bool {
  run.condition == reading.condition
    and 1 <= reading.stage <= run.stages.size
    and reading.position is none
    and identical(reading.value, limit.reading(plant, run.condition, run.stages[reading.stage - 1]))
}

spec fn is_no_worse(value: F64, found: Reading?, is_minimum: Bool) -> Bool {
  found is some(worst)
    and (worst.value.is_nan()
      or if is_minimum { value >= worst.value } else { value <= worst.value })
}

spec fn has_no_worse_membrane(membranes: [Passage], limit: Limit, found: Reading?) -> Bool {
  every passage in membranes { is_no_worse(limit.reading(passage), found, limit.is_minimum) }
}

spec fn has_no_worse_stage(run: Run, limit: StageLimit, plant: Plant, found: Reading?) -> Bool {
  every stage in run.stages {
    is_no_worse(limit.reading(plant, run.condition, stage), found, is_minimum: true)
  }
}

// Of equal readings, the one in the earlier run is the worst, and then the one in the earlier
// place. A value that isn't a number, such as the recovery of a membrane with no feed, is worst of
// all.
fn is_worst_yet(value: F64, found: Reading?, is_minimum: Bool) -> Bool {
  worst = found else return true
  if value.is_nan() { return not worst.value.is_nan() }
  if is_minimum { value < worst.value } else { value > worst.value }
}

// The membrane that comes nearest to a limit, or goes furthest past it.
pub fn worst_membrane(limit: Limit, runs: [Run]) -> Reading {
  claim any run in runs { is_of_membrane(result, limit, run) }
  claim every run in runs {
    every stage in run.stages { has_no_worse_membrane(stage.membranes, limit, result) }
  }

  var found: Reading? = none
  for r, run in runs {
    invariant every done in runs[..r] {
      every stage in done.stages { has_no_worse_membrane(stage.membranes, limit, found) }
    }

    for s, stage in run.stages {
      // At each level, no membrane that's been looked at is worse than the one found.
      invariant every done in run.stages[..s] {
        has_no_worse_membrane(done.membranes, limit, found)
      }

      for p, passage in stage.membranes {
        invariant has_no_worse_membrane(stage.membranes[..p], limit, found)

        value = limit.reading(passage)
        if is_worst_yet(value, found, limit.is_minimum) {
          found = Reading { value, condition: run.condition, stage: s + 1, position: p + 1 }
        }
      }
    }
  }

  found else panic("a plant has at least one membrane")
}

// The same for a limit on whole stages.
pub fn worst_stage(limit: StageLimit, plant: Plant, runs: [Run]) -> Reading {
  claim any run in runs { is_of_stage(result, limit, plant, run) }
  claim every run in runs { has_no_worse_stage(run, limit, plant, result) }

  var found: Reading? = none
  for r, run in runs {
    invariant every done in runs[..r] { has_no_worse_stage(done, limit, plant, found) }

    for s, stage in run.stages {
      value = limit.reading(plant, run.condition, stage)
      if is_worst_yet(value, found, is_minimum: true) {
        found = Reading { value, condition: run.condition, stage: s + 1 }
      }
    }
  }

  found else panic("a plant has at least one stage")
}

// Readings that are equal on paper agree to this fraction, whatever the solver's rounding.
const tie_fraction = 1e-7

// The membrane that a report names beside the `worst` reading.
//
// Rounding alone would choose between readings that are equal on paper, as the last membrane's
// brine is when new and when aged. So a day's report names the first that's tied with the worst.
// The year's report is older than that rule, and still names the very worst, since the rule would
// move places that it has always named.
pub fn named_membrane(
  worst: Reading,
  limit: Limit,
  plant: Plant,
  period: Period,
  runs: [Run],
) -> Reading {
  claim limit.allows(plant, result.value) == limit.allows(plant, worst.value)

  if period is :year { return worst }
  for run in runs {
    for s, stage in run.stages {
      for p, passage in stage.membranes {
        value = limit.reading(passage)
        is_tied = value.is_near(worst.value, tie_fraction * worst.value.abs())
        if is_tied and limit.allows(plant, value) == limit.allows(plant, worst.value) {
          return Reading { value, condition: run.condition, stage: s + 1, position: p + 1 }
        }
      }
    }
  }

  worst  // It isn't a number, so nothing is near it.
}
