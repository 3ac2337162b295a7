This arrangement is REJECTED.

Stage 1: 45 vessels of 7 membranes
Stage 2: 29 vessels of 7 membranes, after a boost of 5.8 bar
Makes 5000.0 m³/day from 9058.0 m³/day of feed, at 55.2% recovery

New membranes:  2.442 kWh/m³, product up to 149.9 mg/L
Aged membranes: 2.583 kWh/m³, product up to 199.3 mg/L

                          new   aged
water, °C                 4.5    4.5
stage 1 pressure, bar   61.06  64.62
stage 2 pressure, bar   65.46  68.71
product salinity, mg/L  149.9  199.3
brine salinity, mg/L    80172  80112
intake pump, kW          52.4   52.4
high-pressure pump, kW  410.9  434.9
booster pumps, kW        45.4   50.8
energy, kWh/m³          2.442  2.583

                        limit            worst          where
feed flow, m³/h         at most 15       8.387  ok      stage 1, membrane 1, new
brine flow, m³/h        at least 3.4     4.848  ok      stage 1, membrane 7, new
permeate flow, m³/h     at most 1.2      0.714  ok      stage 1, membrane 1, new
recovery, %             at most 15       8.513  ok      stage 1, membrane 1, new
feed pressure, bar      at most 67      68.712  BROKEN  stage 2, membrane 1, aged
pressure drop, bar      at most 1        0.294  ok      stage 1, membrane 1, aged
outlet pressure, bar    at least 0.5    59.963  ok      stage 1, membrane 7, new
driving pressure, bar   at least 0      22.688  ok      stage 2, new
pipe pressure, bar      at least 0      59.663  ok      stage 1, new
product flow, m³/day    exactly 5000  5000.000  ok
product salinity, mg/L  at most 500    199.297  ok      aged
membranes in all        none               518  ok
