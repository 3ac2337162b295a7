This arrangement is REJECTED.

Stage 1: 24 vessels of 6 membranes
Stage 2: 12 vessels of 6 membranes, after a boost of 9.0 bar
Makes 5000.0 m³/day from 9615.4 m³/day of feed, at 52.0% recovery

New membranes:  3.050 kWh/m³, product up to 147.3 mg/L
Aged membranes: 3.343 kWh/m³, product up to 197.0 mg/L
Mean energy:    3.196 kWh/m³

                        new, coldest  new, warmest  aged, coldest  aged, warmest
water, °C                       12.0          28.0           12.0           28.0
stage 1 pressure, bar          76.98         66.10          85.22          71.18
stage 2 pressure, bar          82.48         72.02          89.88          76.35
product salinity, mg/L          81.3         147.3          109.1          197.0
brine salinity, mg/L           74912         74840          74882          74787
intake pump, kW                 55.6          55.6           55.6           55.6
high-pressure pump, kW         518.0         444.8          573.5          479.0
booster pumps, kW              104.9          91.7          122.4          106.8
energy, kWh/m³                 3.257         2.842          3.607          3.079

                        limit            worst          where
feed flow, m³/h         at most 15      20.692  BROKEN  stage 2, membrane 1, aged, coldest
brine flow, m³/h        at least 3.4     9.977  ok      stage 1, membrane 6, new, warmest
permeate flow, m³/h     at most 1.2      1.562  BROKEN  stage 1, membrane 1, new, warmest
recovery, %             at most 15       9.356  ok      stage 1, membrane 1, new, warmest
feed pressure, bar      at most 83      89.881  BROKEN  stage 2, membrane 1, aged, coldest
pressure drop, bar      at most 1        1.392  BROKEN  stage 2, membrane 1, aged, coldest
outlet pressure, bar    at least 0.5    63.317  ok      stage 1, membrane 6, new, warmest
driving pressure, bar   at least 0      26.953  ok      stage 2, new, warmest
pipe pressure, bar      at least 0      63.017  ok      stage 1, new, warmest
product flow, m³/day    exactly 5000  5000.000  ok
product salinity, mg/L  at most 500    196.979  ok      aged, warmest
membranes in all        at most 200        216  BROKEN
