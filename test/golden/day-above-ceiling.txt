This arrangement passes.

Stage 1: 45 vessels of 7 membranes
Stage 2: 29 vessels of 7 membranes, after a boost of 5.8 bar
Makes 5000.0 m³/day from 9058.0 m³/day of feed, at 55.2% recovery

New membranes:  2.435 kWh/m³, product up to 152.8 mg/L
Aged membranes: 2.573 kWh/m³, product up to 203.1 mg/L

                          new   aged
water, °C                 5.0    5.0
stage 1 pressure, bar   60.89  64.37
stage 2 pressure, bar   65.29  68.47
product salinity, mg/L  152.8  203.1
brine salinity, mg/L    80169  80107
intake pump, kW          52.4   52.4
high-pressure pump, kW  409.7  433.2
booster pumps, kW        45.2   50.5
energy, kWh/m³          2.435  2.573

                        limit            worst      where
feed flow, m³/h         at most 15       8.387  ok  stage 1, membrane 1, new
brine flow, m³/h        at least 3.4     4.839  ok  stage 1, membrane 7, new
permeate flow, m³/h     at most 1.2      0.719  ok  stage 1, membrane 1, new
recovery, %             at most 15       8.577  ok  stage 1, membrane 1, new
feed pressure, bar      at most 83      68.469  ok  stage 2, membrane 1, aged
pressure drop, bar      at most 1        0.293  ok  stage 1, membrane 1, aged
outlet pressure, bar    at least 0.5    59.790  ok  stage 1, membrane 7, new
driving pressure, bar   at least 0      22.343  ok  stage 2, new
pipe pressure, bar      at least 0      59.490  ok  stage 1, new
product flow, m³/day    exactly 5000  5000.000  ok
product salinity, mg/L  at most 500    203.079  ok  aged
membranes in all        at most 520        518  ok
