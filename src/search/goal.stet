// What `design` makes least: the energy, or the cost of water.
import ../cost { Bill }
import ../energy
import ../input { Costs, Plant }
import ../train { Arrangement, Run, Sketch }

pub type Goal = least_energy | least_cost(Costs)

// What the goal makes least, for each m³ of product.
pub fn Goal.measure(self, plant: Plant, sketch: Sketch, runs: [Run]) -> F64 {
  match self {
    :least_energy => energy.mean_kwh_m3(plant, runs)
    :least_cost(costs) => Bill(plant, costs, sketch, runs).per_m3()
  }
}

// The same for an arrangement that hasn't been solved yet.
pub fn Goal.rate(self, plant: Plant, arrangement: Arrangement) -> F64 {
  match self {
    :least_energy => energy.yearly_mean_kwh_m3(plant, arrangement)
    :least_cost(costs) => cost.bill(plant, costs, arrangement).per_m3()
  }
}

// The parts of the measure that come from an exchanger's booster: its energy in each run, and its
// size. Each is negative where the booster isn't needed.
pub fn Goal.extras(self, plant: Plant, runs: [Run]) -> List<F64> {
  lacks_kw = runs.filter_map(run => energy.exchanger_lack_kw(plant, run))
  most_kw = lacks_kw.max() else return []
  kwh_m3 = lacks_kw.map(kw => kw / plant.product.flow_m3_h() / F64(runs.size))
  match self {
    :least_energy => kwh_m3
    :least_cost(costs) => kwh_m3.map(kwh => kwh * costs.electricity_per_kwh)
      + [most_kw * cost.pump_kw_per_m3(plant, costs)]
  }
}
