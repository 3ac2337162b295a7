// Plants on which `design` once missed the best arrangement, or took too long. Each is the town,
// with the changes that it lists.
import ./input { Bounds, Costs, Feed, Plant }
import ./samples { Solved, arrange, priced_town, town, town_costs }
import ./search/built_plants
import ./train { Arrangement, Stage }

// The tight plants have a budget that's barely enough.

pub fn tight_village() -> Solved {
  var plant = priced_town()
  plant.feed.salinity_mg_l = 10_500.0
  plant.product.flow_m3_day = 260.0
  plant.limits.max_pressure_bar = 54.0
  plant.search.max_stages = 1
  plant.search.min_recovery_percent = 10.0
  plant.search.max_membranes = 10
  Solved { plant, known: arrange(5, [], 2, 16.3) }
}

// Only a near miss passed here, and it wasn't the best.
pub fn tight_hamlet() -> Solved {
  var plant = priced_town()
  plant.feed.salinity_mg_l = 6500.0
  plant.product.flow_m3_day = 320.0
  plant.membrane.water_permeability_lmh_bar = 2.0
  plant.limits.max_permeate_m3_h = 1.8
  plant.limits.max_pressure_bar = 44.0
  plant.search.max_stages = 2
  plant.search.min_recovery_percent = 10.0
  plant.search.max_membranes = 9
  Solved { plant, known: arrange(9, [], 1, 10.9) }
}

// Nothing at all was found here.
pub fn tight_pressure() -> Solved {
  var plant = priced_town()
  plant.feed.salinity_mg_l = 2000.0
  plant.product.flow_m3_day = 1360.0
  plant.limits.max_pressure_bar = 45.0
  plant.search.max_stages = 2
  plant.search.min_recovery_percent = 10.0
  plant.search.max_membranes = 53
  Solved { plant, known: arrange(53, [], 1, 11.4) }
}

pub fn tight_brackish_city() -> Solved {
  var plant = priced_town()
  plant.feed.salinity_mg_l = 15_000.0
  plant.product.flow_m3_day = 8000.0
  plant.pumps.pressure_exchanger_percent = none
  plant.search.max_stages = 2
  plant.search.max_membranes = 278
  plant.costs = Costs { ..town_costs(), running_days: 360.0 }
  Solved { plant, known: arrange(155, [(123, 2.9)], 1, 26.8) }
}

pub fn tight_salty_city() -> Solved {
  var plant = priced_town()
  plant.feed = Feed { salinity_mg_l: 45_000.0, coldest_c: 20.0, warmest_c: 24.0 }
  plant.product.flow_m3_day = 9500.0
  plant.membrane.water_permeability_lmh_bar = 2.4
  plant.membrane.pressure_drop_bar = 0.1
  plant.pumps.pressure_exchanger_percent = none
  plant.search.max_stages = 2
  plant.search.max_membranes = 330
  plant.costs = Costs { ..town_costs(), running_days: 360.0 }
  Solved { plant, known: arrange(186, [(144, 8.1)], 1, 26.6) }
}

pub fn tight_town() -> Solved {
  var plant = priced_town()
  plant.feed = Feed { salinity_mg_l: 36_000.0, coldest_c: 20.0, warmest_c: 24.0 }
  plant.product.flow_m3_day = 5500.0
  plant.membrane.pressure_drop_bar = 0.1
  plant.pumps.pressure_exchanger_percent = none
  plant.search.max_stages = 2
  plant.search.max_membranes = 191
  plant.costs = Costs { ..town_costs(), running_days: 360.0 }
  Solved { plant, known: arrange(109, [(82, 5.9)], 1, 26.0) }
}

// The brackish hamlets have few arrangements that pass near the one with the least energy.

// Its last stage has the least boost there is, and only just coasts.
pub fn coasting_hamlet() -> Solved {
  var plant = priced_town()
  plant.feed.salinity_mg_l = 6200.0
  plant.product.flow_m3_day = 130.0
  plant.membrane.water_permeability_lmh_bar = 3.1
  plant.membrane.salt_permeability_lmh = 0.19
  plant.limits.min_brine_m3_h = 2.0
  plant.pumps.booster_percent = 60.0
  plant.pumps.pressure_exchanger_percent = none
  plant.site.intake_bar = 3.9
  plant.site.piping_bar = 0.79
  Solved { plant, known: arrange(2, [(1, 0.1)], 8, 58.7) }
}

pub fn unboosted_hamlet() -> Solved {
  var plant = priced_town()
  plant.feed.salinity_mg_l = 7400.0
  plant.product.flow_m3_day = 200.0
  plant.membrane.water_permeability_lmh_bar = 4.0
  plant.membrane.salt_permeability_lmh = 0.28
  plant.pumps.booster_percent = 70.0
  plant.pumps.pressure_exchanger_percent = none
  plant.site.intake_bar = 2.5
  plant.site.piping_bar = 1.2
  Solved { plant, known: arrange(2, [(1, 0.0)], 7, 56.2) }
}

pub fn boosted_hamlet() -> Solved {
  var plant = priced_town()
  plant.feed.salinity_mg_l = 3800.0
  plant.product.flow_m3_day = 160.0
  plant.product.max_salinity_mg_l = 1000.0
  plant.membrane.water_permeability_lmh_bar = 3.1
  plant.membrane.salt_permeability_lmh = 0.26
  plant.membrane.pressure_drop_bar = 0.37
  plant.limits.min_brine_m3_h = 1.7
  plant.pumps.high_pressure_percent = 82.0
  plant.pumps.booster_percent = 60.0
  plant.pumps.pressure_exchanger_percent = none
  plant.site.intake_bar = 2.6
  plant.site.piping_bar = 1.1
  plant.search.max_stages = 2
  Solved { plant, known: arrange(3, [(2, 2.5)], 8, 66.2) }
}

pub fn brackish_hamlets() -> List<Solved> {
  [coasting_hamlet(), unboosted_hamlet(), boosted_hamlet()]
}

// The lone plants have the budget and every limit exactly on one arrangement. The allowed fractions
// lead to a dead end close by, at another number of vessels or another boost, or lie along a line
// that has no width.

fn fitted_to(known: Arrangement, take start: Plant) -> Solved {
  var plant = start
  plant.search = Bounds { max_per_vessel: known.per_vessel, max_membranes: known.membranes() }
  built_plants.fit_limits(edit plant, known, () => 1.0)
  Solved { plant, known }
}

pub fn lone_hard_boost() -> Solved {
  var plant = town()
  plant.feed = Feed { salinity_mg_l: 2992.7, coldest_c: 5.49, warmest_c: 22.42 }
  plant.product.flow_m3_day = 534.5
  plant.membrane.water_permeability_lmh_bar = 2.527
  plant.membrane.salt_permeability_lmh = 0.0786
  plant.membrane.mass_transfer_lmh = 217.6
  plant.membrane.pressure_drop_bar = 0.2737
  plant.site.piping_bar = 0.94
  fitted_to(arrange(3, [(1, 17.0)], 4, 55.0), plant)
}

pub fn lone_short_vessels() -> Solved {
  var plant = town()
  plant.feed = Feed { salinity_mg_l: 457.0, coldest_c: 13.09, warmest_c: 24.4 }
  plant.product.flow_m3_day = 126.8
  plant.membrane.water_permeability_lmh_bar = 1.362
  plant.membrane.salt_permeability_lmh = 0.0625
  plant.membrane.mass_transfer_lmh = 100.4
  plant.membrane.pressure_drop_bar = 0.3649
  plant.site.piping_bar = 0.807
  fitted_to(arrange(8, [(7, 0.0)], 1, 10.3), plant)
}

pub fn lone_lossy_pipes() -> Solved {
  var plant = town()
  plant.feed = Feed { salinity_mg_l: 20_824.7, coldest_c: 3.56, warmest_c: 33.57 }
  plant.product.flow_m3_day = 152.2
  plant.membrane.water_permeability_lmh_bar = 0.986
  plant.membrane.salt_permeability_lmh = 0.0533
  plant.membrane.mass_transfer_lmh = 149.0
  plant.membrane.pressure_drop_bar = 0.1793
  plant.site.piping_bar = 8.776
  fitted_to(arrange(2, [(2, 0.0)], 6, 29.7), plant)
}

pub fn lone_three_stages() -> Solved {
  var plant = town()
  plant.feed = Feed { salinity_mg_l: 3145.1, coldest_c: 3.0, warmest_c: 20.19 }
  plant.product.flow_m3_day = 148.5
  plant.membrane.water_permeability_lmh_bar = 2.166
  plant.membrane.salt_permeability_lmh = 0.0933
  plant.membrane.mass_transfer_lmh = 151.2
  plant.membrane.pressure_drop_bar = 0.1549
  plant.site.piping_bar = 0.3
  fitted_to(arrange(2, [(2, 10.5), (1, 11.0)], 2, 28.2), plant)
}

// The rest are hard in other ways.

// Brackish water with a loose target, and pipes that lose much of the pressure. A last stage that's
// left to coast on next to no boost makes one valley, and one that's boosted hard makes another.
pub fn two_valleys() -> Plant {
  var plant = town()
  plant.feed = Feed { salinity_mg_l: 5050.0, coldest_c: 18.2, warmest_c: 20.6 }
  plant.product = input.Product { flow_m3_day: 5137.0, max_salinity_mg_l: 4053.0 }
  plant.membrane.water_permeability_lmh_bar = 2.54
  plant.membrane.salt_permeability_lmh = 0.0828
  plant.membrane.mass_transfer_lmh = 119.3
  plant.membrane.pressure_drop_bar = 0.371
  plant.limits.min_brine_m3_h = 1.43
  plant.limits.max_permeate_m3_h = 1.335
  plant.limits.max_recovery_percent = 15.5
  plant.limits.max_pressure_bar = 56.1
  plant.pumps.high_pressure_percent = 70.7
  plant.pumps.booster_percent = 68.8
  plant.pumps.pressure_exchanger_percent = none
  plant.site = input.Site { intake_bar: 2.6, piping_bar: 4.8, permeate_bar: 0.87 }
  plant.search = Bounds { max_stages: 2, max_boost_bar: 60.0 }
  plant
}

// The first try once missed this by 1.3%. It began at a boost far above the pressure needed.
pub fn easily_idled() -> Solved {
  var plant = town()
  plant.feed = Feed { salinity_mg_l: 1553.0, coldest_c: 11.9, warmest_c: 28.4 }
  plant.product = input.Product { flow_m3_day: 459.6, max_salinity_mg_l: 805.0 }
  plant.membrane.water_permeability_lmh_bar = 2.74
  plant.membrane.salt_permeability_lmh = 0.095
  plant.membrane.pressure_drop_bar = 0.25
  plant.limits.min_brine_m3_h = 3.1
  plant.limits.max_permeate_m3_h = 0.686
  plant.limits.max_recovery_percent = 20.3
  plant.site.intake_bar = 2.65
  Solved { plant, known: arrange(6, [(4, 1.3), (3, 0.9)], 8, 67.2) }
}

// With these long vessels, too many of them leave the first stage idle whatever the boost.
pub fn lightly_loaded() -> Solved {
  var plant = town()
  plant.feed = Feed { salinity_mg_l: 4510.0, coldest_c: 1.4, warmest_c: 23.8 }
  plant.product = input.Product { flow_m3_day: 38.2, max_salinity_mg_l: 825.0 }
  plant.membrane.water_permeability_lmh_bar = 7.58
  plant.membrane.salt_permeability_lmh = 0.204
  plant.membrane.mass_transfer_lmh = 180.0
  plant.limits.min_brine_m3_h = 0.845
  plant.limits.max_feed_m3_h = 2.47
  plant.limits.max_recovery_percent = 22.5
  plant.aging.salt_gain_percent = 75.0
  plant.pumps = input.Pumps {
    intake_percent: 74.0,
    high_pressure_percent: 65.0,
    booster_percent: 72.0,
    pressure_exchanger_percent: none,
  }

  plant.site = input.Site { intake_bar: 6.3, piping_bar: 0.0, permeate_bar: 0.8 }
  plant.search = Bounds {}
  Solved { plant, known: arrange(1, [(1, 2.8)], 8, 65.3) }
}

// Nearly every membrane has to make its most, which leaves a thin, bent sliver of arrangements.
pub fn thin_sliver() -> Solved {
  var plant = town()
  plant.feed = Feed { salinity_mg_l: 28_600.0, coldest_c: 4.76, warmest_c: 27.0 }
  plant.product = input.Product { flow_m3_day: 209_000.0, max_salinity_mg_l: 245.0 }
  plant.membrane.water_permeability_lmh_bar = 2.94
  plant.membrane.salt_permeability_lmh = 0.0429
  plant.membrane.mass_transfer_lmh = 234.0
  plant.membrane.pressure_drop_bar = 0.18
  plant.limits.max_feed_m3_h = 15.2
  plant.limits.min_brine_m3_h = 1.06
  plant.limits.max_permeate_m3_h = 0.727
  plant.limits.max_recovery_percent = 29.7
  plant.limits.max_pressure_bar = 69.0
  plant.limits.max_pressure_drop_bar = 0.819
  plant.aging = input.Aging {
    water_loss_percent: 15.1,
    salt_gain_percent: 16.1,
    pressure_drop_gain_percent: 67.7,
  }

  plant.pumps = input.Pumps {
    intake_percent: 72.5,
    high_pressure_percent: 88.2,
    booster_percent: 73.0,
    pressure_exchanger_percent: 88.5,
  }

  plant.site = input.Site { intake_bar: 7.71, piping_bar: 0.192, permeate_bar: 2.41 }
  plant.search = Bounds { max_membranes: 12_214 }

  var known = arrange(8638, [], 1, 41.1)
  known.stages.push(Stage { vessels: 3576, boost_bar: 6.1 })
  Solved { plant, known }
}

// Vessels of 6 and of 7 membranes differ here by a millionth of the energy.
pub fn tied_lengths() -> Plant {
  var plant = town()
  plant.feed = Feed { salinity_mg_l: 37_500.0, coldest_c: 1.03, warmest_c: 37.6 }
  plant.product = input.Product { flow_m3_day: 298_000.0, max_salinity_mg_l: 275.0 }
  plant.membrane.water_permeability_lmh_bar = 1.04
  plant.membrane.salt_permeability_lmh = 0.0221
  plant.membrane.mass_transfer_lmh = 99.8
  plant.membrane.pressure_drop_bar = 0.105
  plant.limits = input.Limits {
    max_feed_m3_h: 14.5,
    min_brine_m3_h: 1.8,
    max_permeate_m3_h: 1.47,
    max_recovery_percent: 21.9,
    max_pressure_bar: 83.0,
    max_pressure_drop_bar: 1.04,
  }

  plant.aging = input.Aging {
    water_loss_percent: 5.4,
    salt_gain_percent: 35.3,
    pressure_drop_gain_percent: 24.5,
  }

  plant.pumps = input.Pumps {
    intake_percent: 75.0,
    high_pressure_percent: 90.7,
    booster_percent: 68.3,
    pressure_exchanger_percent: none,
  }

  plant.site = input.Site { intake_bar: 1.72, piping_bar: 0.13, permeate_bar: 1.78 }
  plant.search = Bounds { max_membranes: 48_693 }
  plant
}
