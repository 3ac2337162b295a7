This arrangement is REJECTED.

Stage 1: 58 vessels of 5 membranes
Stage 2: 60 vessels of 5 membranes, after a boost of 51.0 bar
Stage 3: 42 vessels of 5 membranes, after a boost of 18.9 bar
Makes 5000.0 m³/day from 8532.4 m³/day of feed, at 58.6% recovery

New membranes:  3.920 kWh/m³, product up to 371.7 mg/L
Aged membranes: 4.095 kWh/m³, product up to 499.9 mg/L
Mean energy:    4.007 kWh/m³

                        new, coldest  new, warmest  aged, coldest  aged, warmest
water, °C                       12.0          28.0           12.0           28.0
stage 1 pressure, bar           3.93          1.18           6.84           2.50
stage 2 pressure, bar          53.94         51.25          56.68          52.41
stage 3 pressure, bar          72.12         69.49          74.74          70.55
product salinity, mg/L         207.6         371.7          286.2          499.9
brine salinity, mg/L           86663         86430          86551          86249
intake pump, kW                 49.4          49.4           49.4           49.4
high-pressure pump, kW          64.7          19.4          112.6           41.1
booster pumps, kW              727.6         723.0          728.8          724.8
energy, kWh/m³                 4.040         3.800          4.276          3.913

                        limit            worst          where
feed flow, m³/h         at most 15       6.130  ok      stage 1, membrane 1, new, coldest
brine flow, m³/h        at least 3.4     3.504  ok      stage 3, membrane 5, aged, coldest
permeate flow, m³/h     at most 1.2      0.818  ok      stage 2, membrane 1, new, warmest
recovery, %             at most 15      13.810  ok      stage 2, membrane 1, new, warmest
feed pressure, bar      at most 83      74.737  ok      stage 3, membrane 1, aged, coldest
pressure drop, bar      at most 1        0.173  ok      stage 1, membrane 1, aged, coldest
outlet pressure, bar    at least 0.5     0.550  ok      stage 1, membrane 5, new, warmest
driving pressure, bar   at least 0     -25.267  BROKEN  stage 1, new, warmest
pipe pressure, bar      at least 0       0.250  ok      stage 1, new, warmest
product flow, m³/day    exactly 5000  5000.000  ok
product salinity, mg/L  at most 500    499.935  ok      aged, warmest
membranes in all        none               800  ok
