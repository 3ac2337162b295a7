import ./samples { is_close }

// The published formula itself, which goes by grams of salt in a kilogram of seawater.
fn published_osmotic_bar(g_kg: F64, t: F64) -> F64 {
  s = g_kg / 1000.0
  coefficient = 0.89453
    + 4.1561e-4 * t
    - 4.6262e-6 * t * t
    + 2.2211e-11 * t.powi(4)
    + s * (-0.11445 - 1.4783e-3 * t - 1.3526e-8 * t.powi(3))
    + s * s * (7.0132 + 5.696e-2 * t - 2.8624e-4 * t * t)
  molality = 31.843 * s / (1.0 - s)
  coefficient * molality * 8.314 * (t + 273.15) * published_kg_m3(0.0, t) / 1e5
}

fn published_kg_m3(g_kg: F64, t: F64) -> F64 {
  water = 999.9 + 2.034e-2 * t - 6.162e-3 * t * t + 2.261e-5 * t.powi(3) - 4.657e-8 * t.powi(4)
  water + g_kg / 1000.0 * (802.0 - 2.001 * t + 1.677e-2 * t * t - 3.06e-5 * t.powi(3))
}

test "osmotic pressure is within 2.5% of the published formula" {
  g_kg = each(10.0, 35.0, 70.0, 120.0)
  celsius = each(0.0, 12.0, 25.0, 50.0)
  mg_l = g_kg * published_kg_m3(g_kg, celsius)
  expect is_close(osmotic_bar(mg_l, celsius), published_osmotic_bar(g_kg, celsius), 0.025)
}

test "ordinary seawater at 25 °C has 25.9 bar" {
  expect is_close(osmotic_bar(35_820.0, 25.0), 25.9, 0.002)
}

test "viscosity follows the tables for water" {
  expect is_close(relative_viscosity(10.0), 1.306 / 0.890, 0.01)
  expect is_close(relative_viscosity(40.0), 0.653 / 0.890, 0.01)
}
