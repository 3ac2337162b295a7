This arrangement passes.

Stage 1: 51 vessels of 8 membranes
Stage 2: 29 vessels of 8 membranes, after a boost of 11.5 bar
Makes 5000.0 m³/day from 8333.3 m³/day of feed, at 60.0% recovery

New membranes:  0.981 kWh/m³, product up to 4.2 mg/L
Aged membranes: 1.055 kWh/m³, product up to 5.8 mg/L
Mean energy:    1.018 kWh/m³

                        new, coldest  new, warmest  aged, coldest  aged, warmest
water, °C                       12.0          28.0           12.0           28.0
stage 1 pressure, bar           9.88          5.93          12.69           7.74
stage 2 pressure, bar          15.39         11.50          17.97          13.11
product salinity, mg/L           2.4           4.2            3.3            5.8
brine salinity, mg/L             996           994            995            991
intake pump, kW                 48.2          48.2           48.2           48.2
high-pressure pump, kW          66.5          39.9           85.4           52.1
booster pumps, kW              100.8         105.3          101.5          104.1
energy, kWh/m³                 1.034         0.928          1.128          0.981

                        limit            worst      where
feed flow, m³/h         at most 15       8.721  ok  stage 2, membrane 1, new, warmest
brine flow, m³/h        at least 3.4     4.561  ok  stage 1, membrane 8, aged, coldest
permeate flow, m³/h     at most 1.2      0.528  ok  stage 2, membrane 1, new, warmest
recovery, %             at most 15       8.756  ok  stage 2, membrane 8, new, warmest
feed pressure, bar      at most 83      17.973  ok  stage 2, membrane 1, aged, coldest
pressure drop, bar      at most 1        0.264  ok  stage 2, membrane 1, aged, coldest
outlet pressure, bar    at least 0.5     5.003  ok  stage 1, membrane 8, new, warmest
driving pressure, bar   at least 0       5.431  ok  stage 1, new, warmest
pipe pressure, bar      at least 0       0.003  ok  stage 1, new, warmest
product flow, m³/day    exactly 5000  5000.000  ok
product salinity, mg/L  at most 500      5.816  ok  aged, warmest
membranes in all        none               640  ok
