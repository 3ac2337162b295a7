// Water and salt passage through one membrane, by the solution-diffusion model:
//
//   water flux = A × (pressure across it − osmotic pressure across it)
//   salt flux  = B × (salinity at its surface − salinity of the permeate)
//
// The salty layer against the surface follows film theory:
//
//   surface − permeate = (bulk − permeate) × exp(water flux / mass transfer coefficient)
import ./input { Celsius, Plant }
import ./roots
import ./seawater

// New or aged membranes, in the plant's coldest or warmest water, or in water at any temperature.
pub type Condition =
  | new_cold
  | new_warm
  | aged_cold
  | aged_warm
  | new_at(Celsius)
  | aged_at(Celsius)

pub fn Condition.is_aged(self) -> Bool { self is :aged_cold | :aged_warm | :aged_at(_) }

pub fn Condition.celsius(self, plant: Plant) -> F64 {
  match self {
    :new_cold | :aged_cold => plant.feed.coldest_c
    :new_warm | :aged_warm => plant.feed.warmest_c
    :new_at(celsius) | :aged_at(celsius) => celsius
  }
}

pub fn Condition.title(self) -> Str {
  match self {
    :new_cold => "new, coldest"
    :new_warm => "new, warmest"
    :aged_cold => "aged, coldest"
    :aged_warm => "aged, warmest"
    :new_at(_) => "new"
    :aged_at(_) => "aged"
  }
}

// Every arrangement has to work all year. It can also be tried in one day's water.
pub type Period = year | day(Celsius)

// A report's columns are in this order, and a tie goes to the earlier one.
pub fn Period.conditions(self) -> List<Condition> {
  match self {
    :year => [:new_cold, :new_warm, :aged_cold, :aged_warm]
    :day(celsius) => [:new_at(celsius), :aged_at(celsius)]
  }
}

pub data Stream { m3_h: F64, mg_l: F64, bar: F64 }

pub fn Stream.salt_g_h(self) -> F64 { @m3_h * @mg_l }

// What goes into one membrane, and what comes out.
pub data Passage { feed: Stream, permeate: Stream, brine: Stream, surface_mg_l: F64 }

// A membrane's properties in one condition.
pub data Element {
  celsius: F64,
  area_m2: F64,
  water_lmh_bar: F64,
  salt_lmh: F64,
  mass_transfer_lmh: F64,
  pressure_drop_bar: F64,
  permeate_bar: F64,
}

fn raised_by(percent: F64) -> F64 { 1.0 + percent / 100.0 }

// Whether `element` is the plant's membrane in water at `celsius`, either new or fully aged.
pub spec fn is_membrane_at(element: Element, plant: Plant, celsius: F64, is_aged: Bool) -> Bool {
  rated = plant.membrane
  aging = plant.aging
  viscosity = seawater.relative_viscosity(celsius)
  water =
    rated.water_permeability_lmh_bar * (1.0 + rated.water_percent_per_c / 100.0).pow(celsius - 25.0)
  salt = rated.salt_permeability_lmh * (1.0 + rated.salt_percent_per_c / 100.0).pow(celsius - 25.0)
  drop = rated.pressure_drop_bar * viscosity.pow(0.25)
  identical(element, Element {
    celsius,
    area_m2: rated.area_m2,
    water_lmh_bar: if is_aged { water * (1.0 + -aging.water_loss_percent / 100.0) } else { water },
    salt_lmh: if is_aged { salt * (1.0 + aging.salt_gain_percent / 100.0) } else { salt },
    mass_transfer_lmh: rated.mass_transfer_lmh
      * seawater.relative_diffusivity(celsius).pow(2.0 / 3.0) / viscosity.pow(1.0 / 6.0),
    pressure_drop_bar: if is_aged {
      drop * (1.0 + aging.pressure_drop_gain_percent / 100.0)
    } else {
      drop
    },
    permeate_bar: plant.site.permeate_bar,
  })
}

pub fn Element.new(plant: Plant, condition: Condition) -> Element {
  claim match condition {
    :new_cold => is_membrane_at(result, plant, plant.feed.coldest_c, false)
    :new_warm => is_membrane_at(result, plant, plant.feed.warmest_c, false)
    :aged_cold => is_membrane_at(result, plant, plant.feed.coldest_c, true)
    :aged_warm => is_membrane_at(result, plant, plant.feed.warmest_c, true)
    :new_at(given) => is_membrane_at(result, plant, given, false)
    :aged_at(given) => is_membrane_at(result, plant, given, true)
  }

  rated = plant.membrane
  celsius = condition.celsius(plant)
  warming = celsius - seawater.standard_c
  viscosity = seawater.relative_viscosity(celsius)
  diffusivity = seawater.relative_diffusivity(celsius)

  var element = Element {
    celsius,
    area_m2: rated.area_m2,
    water_lmh_bar: rated.water_permeability_lmh_bar
      * raised_by(rated.water_percent_per_c).pow(warming),
    salt_lmh: rated.salt_permeability_lmh * raised_by(rated.salt_percent_per_c).pow(warming),
    // The Sherwood number goes as Re^(1/2) Sc^(1/3), and friction as Re^(-1/4).
    mass_transfer_lmh: rated.mass_transfer_lmh * diffusivity.pow(2.0 / 3.0)
      / viscosity.pow(1.0 / 6.0),
    pressure_drop_bar: rated.pressure_drop_bar * viscosity.pow(0.25),
    permeate_bar: plant.site.permeate_bar,
  }

  if condition.is_aged() {
    element.water_lmh_bar *= raised_by(-plant.aging.water_loss_percent)
    element.salt_lmh *= raised_by(plant.aging.salt_gain_percent)
    element.pressure_drop_bar *= raised_by(plant.aging.pressure_drop_gain_percent)
  }

  element
}

pub fn Element.flux_lmh(self, permeate_m3_h: F64) -> F64 { permeate_m3_h * 1000.0 / @area_m2 }

// The mass transfer coefficient and the pressure drop, with this flow along the membrane.
fn Element.crossflow(self, m3_h: F64) -> (F64, F64) {
  ratio = m3_h / input.reference_flow_m3_h
  root = ratio.sqrt()
  (@mass_transfer_lmh * root, @pressure_drop_bar * ratio * root * root.sqrt())
}

// Where the mean salinity along the membrane lies, from 0 at the feed's to 1 at the brine's.
//
// It's about a half, unless the membrane is so `stiff` that the water gets near osmotic balance
// early on. A plain average would then press the brine past that balance, and the search would
// happily use the free energy. This weight is exact for an exponential approach to the balance.
fn brine_weight(stiffness: F64) -> F64 {
  if stiffness < 0.01 { return 0.5 + stiffness / 12.0 }
  -1.0 / (-stiffness).expm1() - 1.0 / stiffness
}

// The streams that would leave if `permeate_m3_h` passed, whatever pressure that would take.
inline fn Element.passing(self, feed: Stream, permeate_m3_h: F64, weight: F64) -> Passage {
  flux = @flux_lmh(permeate_m3_h)
  brine_m3_h = feed.m3_h - permeate_m3_h
  (mass_transfer, drop) = @crossflow(feed.m3_h - permeate_m3_h / 2.0)

  // The film and the salt flux give these two as multiples of the mean bulk salinity.
  film = flux * (-flux / mass_transfer).exp() + @salt_lmh
  leak = @salt_lmh / film
  buildup = (flux + @salt_lmh) / film

  // The salt balance then fixes that mean, and the brine's salinity.
  scale = feed.mg_l / (brine_m3_h + weight * permeate_m3_h * leak)
  bulk_mg_l = scale * (brine_m3_h + weight * permeate_m3_h)
  brine_mg_l = scale * (feed.m3_h - (1.0 - weight) * permeate_m3_h * leak)
  Passage {
    feed,
    permeate: Stream { m3_h: permeate_m3_h, mg_l: leak * bulk_mg_l, bar: @permeate_bar },
    brine: Stream { m3_h: brine_m3_h, mg_l: brine_mg_l, bar: feed.bar - drop },
    surface_mg_l: buildup * bulk_mg_l,
  }
}

// The flow that the pressures in `passage` would drive through the membrane.
inline fn Element.driven_m3_h(self, passage: Passage) -> F64 {
  pressure = (passage.feed.bar + passage.brine.bar) / 2.0 - @permeate_bar
  osmotic = seawater.osmotic_bar(passage.surface_mg_l, @celsius)
    - seawater.osmotic_bar(passage.permeate.mg_l, @celsius)
  @water_lmh_bar * (pressure - osmotic) * @area_m2 / 1000.0
}

// Solves the membrane for a feed. It passes nothing if the pressure is spent, and if the pressure
// is overwhelming, it passes everything and leaves no brine. The limits reject both.
pub fn Element.solve(self, feed: Stream) -> Passage {
  claim identical(result.feed, feed)

  // The water that doesn't pass is the brine.
  claim if feed.m3_h > 0.0 {
    0.0 <= result.permeate.m3_h <= feed.m3_h
      and identical(result.brine.m3_h, feed.m3_h - result.permeate.m3_h)
  }

  (mass_transfer, drop) = @crossflow(feed.m3_h)
  pressure = feed.bar - drop / 2.0 - @permeate_bar
  if pressure <= 0.0 or feed.m3_h <= 0.0 {
    return Passage {
      feed,
      permeate: Stream { m3_h: 0.0, mg_l: feed.mg_l, bar: @permeate_bar },
      brine: Stream { ..feed, bar: feed.bar - drop },
      surface_mg_l: feed.mg_l,
    }
  }

  // A straight-line version of the model gives the weight and a first guess.
  osmotic = seawater.osmotic_bar(feed.mg_l, @celsius)
  layer_factor = 1.0 + @water_lmh_bar * osmotic / mass_transfer
  m3_h_per_bar = @water_lmh_bar * @area_m2 / 1000.0 / layer_factor
  thickening = (feed.m3_h + m3_h_per_bar * pressure) / (feed.m3_h + m3_h_per_bar * osmotic)
  stiffness = m3_h_per_bar * osmotic / feed.m3_h * thickening * thickening  // at the brine's end
  weight = brine_weight(stiffness)
  slope = 1.0 + weight * stiffness

  permeate_m3_h = roots.find(
    0.0,
    feed.m3_h,
    guess: m3_h_per_bar * (pressure - osmotic) / slope,
    slope: slope * layer_factor,
    tolerance: 1e-13 * feed.m3_h,
    f: m3_h => m3_h - @driven_m3_h(@passing(feed, m3_h, weight)),
  )

  @passing(feed, permeate_m3_h, weight)
}
