// Properties of seawater, and of anything made by diluting or concentrating it.

pub const standard_c = 25.0

fn kelvin(celsius: F64) -> F64 { celsius + 273.15 }

// A cubic fitted to the osmotic coefficients of Sharqawy, Lienhard and Zubair (2010), which go up
// to about 130,000 mg/L. A straight line would be 7% low in a strong brine.
pub fn osmotic_bar(salinity_mg_l: F64, celsius: F64) -> F64 {
  g_l = salinity_mg_l * 0.001
  g_l * (0.712 + g_l * (8e-5 + g_l * 6.05e-6)) * (1.0 + 0.00365 * (celsius - standard_c))
}

// Viscosity as a multiple of that at 25 °C, by Vogel's equation for water.
pub fn relative_viscosity(celsius: F64) -> F64 {
  exponent = 247.8 / (kelvin(celsius) - 140.0) - 247.8 / (kelvin(standard_c) - 140.0)
  F64(10).pow(exponent)
}

// How fast salt diffuses, as a multiple of its speed at 25 °C, by the Stokes-Einstein relation.
pub fn relative_diffusivity(celsius: F64) -> F64 {
  kelvin(celsius) / kelvin(standard_c) / relative_viscosity(celsius)
}
