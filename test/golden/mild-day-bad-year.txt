This arrangement is REJECTED.

It keeps its limits in this water, but not those for the whole year.
Run check without --temperature to see what it breaks.

Stage 1: 45 vessels of 7 membranes
Stage 2: 29 vessels of 7 membranes, after a boost of 5.8 bar
Makes 5000.0 m³/day from 8849.6 m³/day of feed, at 56.5% recovery

New membranes:  2.350 kWh/m³, product up to 271.8 mg/L
Aged membranes: 2.414 kWh/m³, product up to 358.8 mg/L

                          new   aged
water, °C                19.0   19.0
stage 1 pressure, bar   59.33  60.99
stage 2 pressure, bar   63.98  65.38
product salinity, mg/L  271.8  358.8
brine salinity, mg/L    82406  82293
intake pump, kW          51.2   51.2
high-pressure pump, kW  399.2  410.4
booster pumps, kW        39.0   41.4
energy, kWh/m³          2.350  2.414

                        limit            worst      where
feed flow, m³/h         at most 15       8.194  ok  stage 1, membrane 1, new
brine flow, m³/h        at least 3.4     4.308  ok  stage 1, membrane 7, new
permeate flow, m³/h     at most 1.2      0.951  ok  stage 1, membrane 1, new
recovery, %             at most 15      11.606  ok  stage 1, membrane 1, new
feed pressure, bar      at most 83      65.378  ok  stage 2, membrane 1, aged
pressure drop, bar      at most 1        0.250  ok  stage 1, membrane 1, aged
outlet pressure, bar    at least 0.5    58.478  ok  stage 1, membrane 7, new
driving pressure, bar   at least 0      14.005  ok  stage 2, new
pipe pressure, bar      at least 0      58.178  ok  stage 1, new
product flow, m³/day    exactly 5000  5000.000  ok
product salinity, mg/L  at most 500    358.756  ok  aged
membranes in all        none               518  ok
