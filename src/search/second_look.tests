import ../hard_plants
import ../optimize/lattice
import ../samples
import ./first_try

// A cheap intake favors a low recovery, and so the valley in which the last stage coasts.
test "from either valley, the deeper one is found" {
  (intake_bar, is_coasting_better) = each((0.2, true), (2.6, false))
  var plant = hard_plants.two_valleys()
  plant.site.intake_bar = intake_bar
  family = Family { stages: 2, per_vessel: 8 }
  [coasting, boosted] = [(0, 10), (60, 600)].map(((low, high)) => {
    axes = grid.narrowed(family.axes(plant), family.boost_at(1), low, high)
    lattice.relax(axes, F64.infinity(), at => first_try.probe(plant, family.sketch(at)))
      else panic("expected an answer")
  }) else panic("there are two")

  (better, worse) = if is_coasting_better { (coasting, boosted) } else { (boosted, coasting) }
  expect better.cost < worse.cost
  floors = region(family, family.axes(plant)).floors(
    [each(better.values, worse.values)],
    F64.infinity(),
    at => other_starts(plant, family, at),
    at => sample(plant, family.sketch(at), :least_energy),
  )

  expect samples.is_close(floors[0].cost, better.cost, 0.001)
}
