import random { Rng }
import ../energy
import ../input { Bounds, Recovery, Tenths }
import ../samples { Solved, between, likely_plant, town }
import ./built_plants
import ./family { recovery_at }

// A plant whose budget has its average membrane make 80% to 99% of the most that one may.
fn plant_on_a_budget(edit rng: Rng) -> Plant {
  var plant = likely_plant(edit rng)
  plant.product.flow_m3_day = between(edit rng, 5000.0, 300_000.0)
  plant.limits.min_brine_m3_h = between(edit rng, 1.0, 4.0)
  plant.limits.max_permeate_m3_h = between(edit rng, 0.6, 1.2)
  plant.limits.max_recovery_percent = between(edit rng, 15.0, 30.0)
  mean_m3_h = plant.limits.max_permeate_m3_h * between(edit rng, 0.8, 0.99)
  budget = (plant.product.flow_m3_h() / mean_m3_h).to_int_clamped(1, 1_000_000)
  plant.search = Bounds { max_membranes: budget }
  plant
}

// Whether the floor of the known arrangement's family is as low as it, to within 0.1%. The first
// try drops a length of vessel on the strength of its floor alone.
fn has_floor_under(solved: Solved) -> Bool {
  Solved { plant, known } = solved
  family = Family { stages: known.stages.size, per_vessel: known.per_vessel }
  floor_of(plant, family) is some(floor)
    and floor.cost <= energy.yearly_mean_kwh_m3(plant, known) * 1.001
}

test "no length of vessel is given up while an arrangement of it passes" {
  set_time_limit(120s)
  var rng = random.new(u64(each(0..20)))
  expect has_floor_under(built_plants.draw(edit rng, :roomy))
}

test "no length of vessel is given up while an arrangement of it only just keeps its stages' limits" {
  set_time_limit(120s)
  var rng = random.new(u64(each(0..20)))
  expect has_floor_under(built_plants.draw(edit rng, :on_the_edge))
}

// The first try prunes by the best fractions, so nothing within them may do better.
test "fixing the recovery never finds less energy than leaving it free" {
  set_time_limit(120s)
  var rng = random.new(u64(each(0..30)))
  var plant = plant_on_a_budget(edit rng)
  family = Family { stages: rng.between(2, 3), per_vessel: rng.between(1, 2) }
  free = floor_of(plant, family) else return

  recovery: Recovery = Tenths.units(free.values[recovery_at].round().to_int_clamped(100, 900))
  plant.search.min_recovery_percent = recovery
  plant.search.max_recovery_percent = recovery
  if floor_of(plant, family) is some(fixed) { expect free.cost <= fixed.cost * 1.001 }
}

// With the widest bounds, the first try once found nothing for some lengths of vessel.
test "the widest bounds don't hide what narrow ones find" {
  set_time_limit(120s)
  var plant = town()
  plant.feed.salinity_mg_l = each(1900.0, 5200.0)
  plant.product.flow_m3_day = 200_000.0
  plant.membrane.water_permeability_lmh_bar = 3.0
  family = Family { stages: 3, per_vessel: each(5, 7, 8) }
  narrow = floor_of(plant, family) else panic("expected an answer")

  plant.search = Bounds {
    min_recovery_percent: 1.0,
    max_recovery_percent: 99.0,
    max_boost_bar: 120.0,
  }

  wide = floor_of(plant, family)
  expect wide is some(found) and found.cost <= narrow.cost * 1.001
}

// The best fractions here have just the least brine, and the first try once stalled on that edge.
test "an answer at the edge of the brine limit is still refined" {
  set_time_limit(120s)
  var plant = town()
  plant.feed.salinity_mg_l = 5533.0
  plant.feed.coldest_c = 5.987
  plant.feed.warmest_c = 21.73
  plant.product.flow_m3_day = 95310.0
  plant.product.max_salinity_mg_l = 304.3
  plant.membrane.water_permeability_lmh_bar = 0.8052
  plant.membrane.salt_permeability_lmh = 0.06183
  plant.membrane.pressure_drop_bar = 0.1136
  plant.limits.min_brine_m3_h = 6.635
  plant.limits.max_permeate_m3_h = 0.9076
  plant.limits.max_recovery_percent = 22.77
  plant.limits.max_pressure_bar = 62.2
  plant.site.intake_bar = 2.762

  family = Family { stages: 3, per_vessel: 8 }
  axes = family.axes(plant)
  floor = floor_of(plant, family) else panic("expected an answer")

  // In so large a plant, whole numbers should cost next to nothing.
  whole = lattice.minimize(axes, floor, F64.infinity(), at => probe(plant, family.sketch(at)))
  expect whole is some(best) and best.cost <= floor.cost * 1.002
}
