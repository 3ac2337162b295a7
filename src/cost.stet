// What an arrangement costs to buy and to run, and so what its water costs.
import ./energy { Pump }
import ./input { Costs, Interest, Plant, Years }
import ./membrane { Period }
import ./train { Arrangement, Run, Sketch }

pub type Item = electricity | treatment | intake | vessels | membranes | pump(Pump) | exchanger

// What the plant has to pay for, in the engineer's terms.
pub spec fn is_needed(plant: Plant, sketch: Sketch, item: Item) -> Bool {
  match item {
    :electricity | :treatment | :intake | :vessels | :membranes => true
    :pump(:intake) | :pump(:high_pressure) => true
    :pump(:booster(s)) => 1 <= s < sketch.stages.size and sketch.stages[s].boost_bar > 0.0
    :pump(:exchanger_booster) | :exchanger => plant.pumps.pressure_exchanger_percent is not none
  }
}

fn items(plant: Plant, sketch: Sketch) -> List<Item> {
  claim every item: Item {
    result.count(it => it == item) == if is_needed(plant, sketch, item) { 1 } else { 0 }
  }

  var needed: List<Item> = [
    :electricity,
    :treatment,
    :intake,
    :vessels,
    :membranes,
    :pump(:intake),
    :pump(:high_pressure),
  ]
  for s in 1..sketch.stages.size {
    invariant every item: Item {
      is_left = match item {
        :pump(:booster(later)) => later >= s
        :pump(:exchanger_booster) | :exchanger => true
        else => false
      }

      needed.count(it => it == item)
        == if is_needed(plant, sketch, item) and not is_left { 1 } else { 0 }
    }

    if sketch.stages[s].boost_bar > 0.0 { needed.push(:pump(:booster(s))) }
  }

  if plant.pumps.pressure_exchanger_percent is not none {
    needed.push(:pump(:exchanger_booster))
    needed.push(:exchanger)
  }

  needed
}

// The share of a price that's repaid each year: i / (1 − (1 + i)^−n), in a form that keeps its
// precision when the interest is tiny.
fn yearly_share(interest_percent: Interest, years: Years) -> F64 {
  interest = interest_percent / 100.0
  if interest * years < F64.epsilon() { return 1.0 / years }
  interest / -(-years * interest.log1p()).expm1()
}

// `to_buy` is none for what's paid as it's used.
pub data Charge { item: Item, amount: F64, to_buy: F64?, a_year: F64 }

// How much of the item the plant needs, in the unit that it's priced by.
fn Item.amount(self, plant: Plant, costs: Costs, sketch: Sketch, runs: [Run]) -> F64 {
  feed_m3_day = plant.product.flow_m3_day / sketch.recovery
  vessels = sketch.stages.sum(stage => stage.vessels)
  match self {
    :electricity => energy.mean_kwh_m3(plant, runs) * yearly_product_m3(plant, costs)
    :treatment => feed_m3_day * costs.running_days
    :intake => feed_m3_day
    :vessels => vessels
    :membranes => vessels * F64(sketch.per_vessel)
    :pump(pump) => pump.size_kw(plant, runs)
    :exchanger => feed_m3_day - plant.product.flow_m3_day
  }
}

fn Item.price(self, costs: Costs, amount: F64) -> F64 {
  match self {
    :electricity => amount * costs.electricity_per_kwh
    :treatment => amount * costs.treatment_per_m3
    :intake => amount * costs.intake_per_m3_day
    :vessels => amount * costs.vessel_each
    :membranes => amount * costs.membrane_each
    :pump(_) => costs.pump_each + amount * costs.pump_per_kw
    :exchanger => amount * (costs.exchanger_per_m3_day else panic("an exchanger has a price"))
  }
}

// How long a purchase lasts. It's none for what's paid as it's used.
fn Item.life(self, costs: Costs) -> Years? {
  match self {
    :electricity | :treatment => none
    :membranes => costs.membrane_life_years
    :intake | :vessels | :pump(_) | :exchanger => costs.plant_life_years
  }
}

fn Item.charge(self, costs: Costs, amount: F64) -> Charge {
  price = @price(costs, amount)
  years = @life(costs) else return Charge { item: self, amount, to_buy: none, a_year: price }
  a_year = price * yearly_share(costs.interest_percent, years)
  Charge { item: self, amount, to_buy: price, a_year }
}

fn yearly_product_m3(plant: Plant, costs: Costs) -> F64 {
  plant.product.flow_m3_day * costs.running_days
}

pub data Bill { charges: List<Charge>, yearly_product_m3: F64 }

spec fn charges_each_need_once(bill: Bill, plant: Plant, sketch: Sketch) -> Bool {
  every item: Item {
    bill.charges.count(charge => charge.item == item)
      == if is_needed(plant, sketch, item) { 1 } else { 0 }
  }
}

// Whether each pump on the bill is big enough for this run.
spec fn has_pumps_for(bill: Bill, plant: Plant, run: Run) -> Bool {
  every charge in bill.charges {
    if charge.item is :pump(pump) {
      charge.amount.is_nan() or pump.kw(plant, run) <= charge.amount
    }
  }
}

// `runs` are the sketch's, in all four conditions.
pub fn Bill.new(plant: Plant, costs: Costs, sketch: Sketch, runs: [Run]) -> Bill {
  claim charges_each_need_once(result, plant, sketch)
  claim every run in runs { has_pumps_for(result, plant, run) }

  Bill {
    charges: items(plant, sketch)
      .map(item => item.charge(costs, item.amount(plant, costs, sketch, runs))),
    yearly_product_m3: yearly_product_m3(plant, costs),
  }
}

pub fn Bill.to_buy(self) -> F64 { @charges.filter_map(charge => charge.to_buy).sum() }
pub fn Bill.a_year(self) -> F64 { @charges.sum(charge => charge.a_year) }
pub fn Bill.per_m3(self) -> F64 { @a_year() / @yearly_product_m3 }

pub fn bill(plant: Plant, costs: Costs, arrangement: Arrangement) -> Bill {
  claim charges_each_need_once(result, plant, arrangement.sketch())
  claim every condition in Period.year.conditions() {
    has_pumps_for(result, plant, train.operate(plant, arrangement.sketch(), condition))
  }

  sketch = arrangement.sketch()
  Bill(plant, costs, sketch, train.operate_all(plant, sketch))
}

// What each kW of a pump's size adds to the cost of water.
pub fn pump_kw_per_m3(plant: Plant, costs: Costs) -> F64 {
  costs.pump_per_kw * yearly_share(costs.interest_percent, costs.plant_life_years)
    / yearly_product_m3(plant, costs)
}
