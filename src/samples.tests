// Plants and helpers that the tests share.
import ./input { Boost, Count, PerVessel, Plant, Recovery }
import ./train { Arrangement, Stage }

pub const town_file: Str = embed "../examples/town.json"

pub fn town() -> Plant {
  input.parse(town_file) catch e { panic("{e}") }
}

// Whether `value` is within `fraction` of `expected`.
pub fn is_close(value: F64, expected: F64, fraction: F64) -> Bool {
  (value - expected).abs() <= fraction * expected.abs()
}

// Any arrangement of up to three stages. Most are far outside the limits.
pub data AnyArrangement { first: Vessels, later: Later, per_vessel: PerVessel, recovery: Recovery }
pub type Vessels = Int where 1 <= it <= 300
pub type Later = List<(Vessels, Boost)> where it.size <= 2

pub fn AnyArrangement.get(self) -> Arrangement { arrange(@first, @later, @per_vessel, @recovery) }

pub fn arrange(
  first: Count,
  later: [(Vessels, Boost)],
  per_vessel: PerVessel,
  recovery_percent: Recovery,
) -> Arrangement {
  var stages: List<Stage> = [Stage { vessels: first, boost_bar: 0.0 }]
  for (vessels, boost_bar) in later { stages.push(Stage { vessels, boost_bar }) }
  Arrangement { stages, per_vessel, recovery_percent }
}

// Two arrangements that suit the town.
pub fn one_stage() -> Arrangement { arrange(60, [], 7, 42.0) }
pub fn two_stages() -> Arrangement { arrange(50, [(35, 12.0)], 6, 45.0) }
