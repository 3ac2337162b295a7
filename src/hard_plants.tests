// Plants on which `design` once missed the best arrangement. Each is the town, with the changes
// that it lists.
import ./input { Bounds, Costs, Feed, Plant }
import ./samples { Solved, arrange, priced_town, town, town_costs }

// The tight plants have a budget that's barely enough.

pub fn tight_village() -> Solved {
  var plant = priced_town()
  plant.feed.salinity_mg_l = 10_500.0
  plant.product.flow_m3_day = 260.0
  plant.limits.max_pressure_bar = 54.0
  plant.search.max_stages = 1
  plant.search.min_recovery_percent = 10.0
  plant.search.max_membranes = 10
  Solved { plant, known: arrange(5, [], 2, 16.3) }
}

// Only a near miss passed here, and it wasn't the best.
pub fn tight_hamlet() -> Solved {
  var plant = priced_town()
  plant.feed.salinity_mg_l = 6500.0
  plant.product.flow_m3_day = 320.0
  plant.membrane.water_permeability_lmh_bar = 2.0
  plant.limits.max_permeate_m3_h = 1.8
  plant.limits.max_pressure_bar = 44.0
  plant.search.max_stages = 2
  plant.search.min_recovery_percent = 10.0
  plant.search.max_membranes = 9
  Solved { plant, known: arrange(9, [], 1, 10.9) }
}

// Nothing at all was found here.
pub fn tight_pressure() -> Solved {
  var plant = priced_town()
  plant.feed.salinity_mg_l = 2000.0
  plant.product.flow_m3_day = 1360.0
  plant.limits.max_pressure_bar = 45.0
  plant.search.max_stages = 2
  plant.search.min_recovery_percent = 10.0
  plant.search.max_membranes = 53
  Solved { plant, known: arrange(53, [], 1, 11.4) }
}

pub fn tight_brackish_city() -> Solved {
  var plant = priced_town()
  plant.feed.salinity_mg_l = 15_000.0
  plant.product.flow_m3_day = 8000.0
  plant.pumps.pressure_exchanger_percent = none
  plant.search.max_stages = 2
  plant.search.max_membranes = 278
  plant.costs = Costs { ..town_costs(), running_days: 360.0 }
  Solved { plant, known: arrange(155, [(123, 2.9)], 1, 26.8) }
}

pub fn tight_salty_city() -> Solved {
  var plant = priced_town()
  plant.feed = Feed { salinity_mg_l: 45_000.0, coldest_c: 20.0, warmest_c: 24.0 }
  plant.product.flow_m3_day = 9500.0
  plant.membrane.water_permeability_lmh_bar = 2.4
  plant.membrane.pressure_drop_bar = 0.1
  plant.pumps.pressure_exchanger_percent = none
  plant.search.max_stages = 2
  plant.search.max_membranes = 330
  plant.costs = Costs { ..town_costs(), running_days: 360.0 }
  Solved { plant, known: arrange(186, [(144, 8.1)], 1, 26.6) }
}

pub fn tight_town() -> Solved {
  var plant = priced_town()
  plant.feed = Feed { salinity_mg_l: 36_000.0, coldest_c: 20.0, warmest_c: 24.0 }
  plant.product.flow_m3_day = 5500.0
  plant.membrane.pressure_drop_bar = 0.1
  plant.pumps.pressure_exchanger_percent = none
  plant.search.max_stages = 2
  plant.search.max_membranes = 191
  plant.costs = Costs { ..town_costs(), running_days: 360.0 }
  Solved { plant, known: arrange(109, [(82, 5.9)], 1, 26.0) }
}

// The brackish hamlets have few arrangements that pass near the one with the least energy.

// Its last stage has the least boost there is, and only just coasts.
pub fn coasting_hamlet() -> Solved {
  var plant = priced_town()
  plant.feed.salinity_mg_l = 6200.0
  plant.product.flow_m3_day = 130.0
  plant.membrane.water_permeability_lmh_bar = 3.1
  plant.membrane.salt_permeability_lmh = 0.19
  plant.limits.min_brine_m3_h = 2.0
  plant.pumps.booster_percent = 60.0
  plant.pumps.pressure_exchanger_percent = none
  plant.site.intake_bar = 3.9
  plant.site.piping_bar = 0.79
  Solved { plant, known: arrange(2, [(1, 0.1)], 8, 58.7) }
}

pub fn unboosted_hamlet() -> Solved {
  var plant = priced_town()
  plant.feed.salinity_mg_l = 7400.0
  plant.product.flow_m3_day = 200.0
  plant.membrane.water_permeability_lmh_bar = 4.0
  plant.membrane.salt_permeability_lmh = 0.28
  plant.pumps.booster_percent = 70.0
  plant.pumps.pressure_exchanger_percent = none
  plant.site.intake_bar = 2.5
  plant.site.piping_bar = 1.2
  Solved { plant, known: arrange(2, [(1, 0.0)], 7, 56.2) }
}

pub fn boosted_hamlet() -> Solved {
  var plant = priced_town()
  plant.feed.salinity_mg_l = 3800.0
  plant.product.flow_m3_day = 160.0
  plant.product.max_salinity_mg_l = 1000.0
  plant.membrane.water_permeability_lmh_bar = 3.1
  plant.membrane.salt_permeability_lmh = 0.26
  plant.membrane.pressure_drop_bar = 0.37
  plant.limits.min_brine_m3_h = 1.7
  plant.pumps.high_pressure_percent = 82.0
  plant.pumps.booster_percent = 60.0
  plant.pumps.pressure_exchanger_percent = none
  plant.site.intake_bar = 2.6
  plant.site.piping_bar = 1.1
  plant.search.max_stages = 2
  Solved { plant, known: arrange(3, [(2, 2.5)], 8, 66.2) }
}

pub fn brackish_hamlets() -> List<Solved> {
  [coasting_hamlet(), unboosted_hamlet(), boosted_hamlet()]
}

// Brackish water with a loose target, and pipes that lose much of the pressure. A last stage that's
// left to coast on next to no boost makes one valley, and one that's boosted hard makes another.
pub fn two_valleys() -> Plant {
  var plant = town()
  plant.feed = Feed { salinity_mg_l: 5050.0, coldest_c: 18.2, warmest_c: 20.6 }
  plant.product = input.Product { flow_m3_day: 5137.0, max_salinity_mg_l: 4053.0 }
  plant.membrane.water_permeability_lmh_bar = 2.54
  plant.membrane.salt_permeability_lmh = 0.0828
  plant.membrane.mass_transfer_lmh = 119.3
  plant.membrane.pressure_drop_bar = 0.371
  plant.limits.min_brine_m3_h = 1.43
  plant.limits.max_permeate_m3_h = 1.335
  plant.limits.max_recovery_percent = 15.5
  plant.limits.max_pressure_bar = 56.1
  plant.pumps.high_pressure_percent = 70.7
  plant.pumps.booster_percent = 68.8
  plant.pumps.pressure_exchanger_percent = none
  plant.site = input.Site { intake_bar: 2.6, piping_bar: 4.8, permeate_bar: 0.87 }
  plant.search = Bounds { max_stages: 2, max_boost_bar: 60.0 }
  plant
}
