import ../limits
import ../samples { town }
import ../search

test "the nearest miss shows how far a target is out of reach" {
  var plant = town()
  plant.product = input.Product { flow_m3_day: 500.0, max_salinity_mg_l: 120.0 }
  plant.search.max_stages = 1
  expect search.best_by_stages(plant).is_empty()

  miss = find(plant) else panic("expected a miss")
  breach = worst_excess(plant, miss.sketch(), train.operate_all(plant, miss.sketch()))
  expect not limits.accepts(plant, miss) and 0.0 < breach < 0.2
}
