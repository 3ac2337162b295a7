import random
import ../samples { arrange, town }

// A descent takes the slopes of what's left, so an extra of the wrong size would leave a kink in
// it.
test "without its extras, a measure is what it would be if the exchanger needed no booster" {
  var rng = random.new(u64(each(0..10)))
  goal = each(Goal.least_energy, Goal.least_cost(samples.any_costs(edit rng, 10.0)))
  sketch = arrange(60, [(40, input.Tenths.units(rng.below(80)))], 4, 42.0).sketch()
  var runs = train.operate_all(town(), sketch)
  smooth =
    goal.measure(town(), sketch, runs) - goal.extras(town(), runs).sum(extra => max(extra, 0.0))
  for edit run in runs { run.brine.bar = 1000.0 }
  expect samples.is_close(smooth, goal.measure(town(), sketch, runs), 1e-9)
}
