This arrangement passes.

Stage 1: 58 vessels of 7 membranes
Makes 5000.0 m³/day from 11627.9 m³/day of feed, at 43.0% recovery

New membranes:  2.263 kWh/m³, product up to 195.7 mg/L
Aged membranes: 2.369 kWh/m³, product up to 261.2 mg/L

                          new   aged
water, °C                21.5   21.5
stage 1 pressure, bar   54.52  57.27
product salinity, mg/L  195.7  261.2
brine salinity, mg/L    63010  62961
intake pump, kW          67.3   67.3
high-pressure pump, kW  366.9  385.4
booster pumps, kW        37.3   40.9
energy, kWh/m³          2.263  2.369

                        limit            worst      where
feed flow, m³/h         at most 15       8.353  ok  stage 1, membrane 1, new
brine flow, m³/h        at least 3.4     4.761  ok  stage 1, membrane 7, new
permeate flow, m³/h     at most 1.2      0.869  ok  stage 1, membrane 1, new
recovery, %             at most 15      10.406  ok  stage 1, membrane 1, new
feed pressure, bar      at most 83      57.267  ok  stage 1, membrane 1, aged
pressure drop, bar      at most 1        0.256  ok  stage 1, membrane 1, aged
outlet pressure, bar    at least 0.5    53.597  ok  stage 1, membrane 7, new
driving pressure, bar   at least 0      28.688  ok  stage 1, new
pipe pressure, bar      at least 0      53.297  ok  stage 1, new
product flow, m³/day    exactly 5000  5000.000  ok
product salinity, mg/L  at most 500    261.177  ok  aged
membranes in all        none               406  ok
