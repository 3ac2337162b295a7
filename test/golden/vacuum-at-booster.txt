This arrangement is REJECTED.

Stage 1: 51 vessels of 8 membranes
Stage 2: 29 vessels of 8 membranes, after a boost of 15.0 bar
Makes 5000.0 m³/day from 8333.3 m³/day of feed, at 60.0% recovery

New membranes:  1.112 kWh/m³, product up to 4.1 mg/L
Aged membranes: 1.159 kWh/m³, product up to 5.6 mg/L
Mean energy:    1.135 kWh/m³

                        new, coldest  new, warmest  aged, coldest  aged, warmest
water, °C                       12.0          28.0           12.0           28.0
stage 1 pressure, bar           8.65          4.72          11.46           6.53
stage 2 pressure, bar          17.62         13.72          20.20          15.33
product salinity, mg/L           2.3           4.1            3.2            5.6
brine salinity, mg/L             996           994            995            992
intake pump, kW                 48.2          48.2           48.2           48.2
high-pressure pump, kW          58.2          31.7           77.1           43.9
booster pumps, kW              132.3         144.8          127.7          137.5
energy, kWh/m³                 1.146         1.079          1.215          1.102

                        limit            worst          where
feed flow, m³/h         at most 15       9.586  ok      stage 2, membrane 1, new, warmest
brine flow, m³/h        at least 3.4     4.789  ok      stage 2, membrane 8, new, warmest
permeate flow, m³/h     at most 1.2      0.641  ok      stage 2, membrane 1, new, warmest
recovery, %             at most 15      10.534  ok      stage 2, membrane 8, new, warmest
feed pressure, bar      at most 83      20.199  ok      stage 2, membrane 1, aged, coldest
pressure drop, bar      at most 1        0.296  ok      stage 2, membrane 1, aged, warmest
outlet pressure, bar    at least 0.5     3.722  ok      stage 1, membrane 8, new, warmest
driving pressure, bar   at least 0       4.217  ok      stage 1, new, warmest
pipe pressure, bar      at least 0      -1.278  BROKEN  stage 1, new, warmest
product flow, m³/day    exactly 5000  5000.000  ok
product salinity, mg/L  at most 500      5.592  ok      aged, warmest
membranes in all        none               640  ok
