{
  "feed": {
    "salinity_mg_l": 36000,
    "coldest_c": 12,
    "warmest_c": 28
  },
  "product": {
    "flow_m3_day": 5000,
    "max_salinity_mg_l": 500
  },
  "membrane": {
    "area_m2": 37,
    "water_permeability_lmh_bar": 1.25,
    "salt_permeability_lmh": 0.055,
    "water_percent_per_c": 3,
    "salt_percent_per_c": 4,
    "mass_transfer_lmh": 150,
    "pressure_drop_bar": 0.3
  },
  "limits": {
    "max_feed_m3_h": 15,
    "min_brine_m3_h": 3.4,
    "max_permeate_m3_h": 1.2,
    "max_recovery_percent": 15,
    "max_pressure_bar": 83,
    "max_pressure_drop_bar": 1
  },
  "aging": {
    "water_loss_percent": 20,
    "salt_gain_percent": 35,
    "pressure_drop_gain_percent": 25
  },
  "pumps": {
    "intake_percent": 80,
    "high_pressure_percent": 86,
    "booster_percent": 80,
    "pressure_exchanger_percent": 95
  },
  "site": {
    "intake_bar": 4,
    "piping_bar": 0.3,
    "permeate_bar": 0.5
  },
  "search": {
    "max_stages": 3,
    "max_per_vessel": 8,
    "min_recovery_percent": 20,
    "max_recovery_percent": 70,
    "max_boost_bar": 30
  },
  "costs": {
    "electricity_per_kwh": 0.12,
    "treatment_per_m3": 0.03,
    "intake_per_m3_day": 150,
    "vessel_each": 4000,
    "membrane_each": 600,
    "pump_each": 20000,
    "pump_per_kw": 450,
    "exchanger_per_m3_day": 25,
    "membrane_life_years": 5,
    "plant_life_years": 25,
    "interest_percent": 6,
    "running_days": 355
  }
}
