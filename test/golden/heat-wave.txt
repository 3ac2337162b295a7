This arrangement is REJECTED.

Stage 1: 45 vessels of 7 membranes
Stage 2: 29 vessels of 7 membranes, after a boost of 5.8 bar
Makes 5000.0 m³/day from 9058.0 m³/day of feed, at 55.2% recovery

New membranes:  2.293 kWh/m³, product up to 426.7 mg/L
Aged membranes: 2.322 kWh/m³, product up to 562.5 mg/L

                          new   aged
water, °C                31.0   31.0
stage 1 pressure, bar   57.32  58.10
stage 2 pressure, bar   62.04  62.58
product salinity, mg/L  426.7  562.5
brine salinity, mg/L    79831  79664
intake pump, kW          52.4   52.4
high-pressure pump, kW  385.7  391.0
booster pumps, kW        39.6   40.4
energy, kWh/m³          2.293  2.322

                        limit            worst          where
feed flow, m³/h         at most 15       8.387  ok      stage 1, membrane 1, new
brine flow, m³/h        at least 3.4     4.366  ok      stage 1, membrane 7, new
permeate flow, m³/h     at most 1.2      1.160  ok      stage 1, membrane 1, new
recovery, %             at most 15      13.828  ok      stage 1, membrane 1, new
feed pressure, bar      at most 83      62.577  ok      stage 2, membrane 1, aged
pressure drop, bar      at most 1        0.239  ok      stage 1, membrane 1, aged
outlet pressure, bar    at least 0.5    56.536  ok      stage 1, membrane 7, new
driving pressure, bar   at least 0       9.350  ok      stage 2, new
pipe pressure, bar      at least 0      56.236  ok      stage 1, new
product flow, m³/day    exactly 5000  5000.000  ok
product salinity, mg/L  at most 500    562.484  BROKEN  aged
membranes in all        none               518  ok
