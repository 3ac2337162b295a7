This arrangement passes at the least cost.

Stage 1: 4 vessels of 5 membranes
Stage 2: 3 vessels of 5 membranes, after a boost of 0.0 bar
Makes 350.0 m³/day from 729.2 m³/day of feed, at 48.0% recovery

New membranes:  2.264 kWh/m³, product up to 331.6 mg/L
Aged membranes: 2.346 kWh/m³, product up to 438.9 mg/L
Mean energy:    2.305 kWh/m³
Cost of water:  0.5195 per m³

                        new, coldest  new, warmest  aged, coldest  aged, warmest
water, °C                       12.0          28.0           12.0           28.0
stage 1 pressure, bar          57.17         54.62          60.01          55.90
stage 2 pressure, bar          56.20         53.76          58.85          54.88
product salinity, mg/L         177.4         331.6          236.1          438.9
brine salinity, mg/L           69067         68925          69013          68826
intake pump, kW                  4.2           4.2            4.2            4.2
high-pressure pump, kW          26.9          25.7           28.3           26.3
booster pumps, kW                2.6           2.4            2.8            2.6
energy, kWh/m³                 2.311         2.217          2.421          2.272

                        limit           worst      where
feed flow, m³/h         at most 15      7.595  ok  stage 1, membrane 1, new, coldest
brine flow, m³/h        at least 3.4    4.491  ok  stage 1, membrane 5, new, warmest
permeate flow, m³/h     at most 1.2     0.979  ok  stage 1, membrane 1, new, warmest
recovery, %             at most 15     12.893  ok  stage 1, membrane 1, new, warmest
feed pressure, bar      at most 83     60.014  ok  stage 1, membrane 1, aged, coldest
pressure drop, bar      at most 1       0.232  ok  stage 1, membrane 1, aged, coldest
outlet pressure, bar    at least 0.5   53.232  ok  stage 2, membrane 5, new, warmest
driving pressure, bar   at least 0      8.226  ok  stage 2, new, warmest
pipe pressure, bar      at least 0     52.932  ok  stage 2, new, warmest
product flow, m³/day    exactly 350   350.000  ok
product salinity, mg/L  at most 500   438.868  ok  aged, warmest
membranes in all        none               35  ok
mean energy, kWh/m³     at most 2.31    2.305  ok

                        amount  to buy  a year  per m³
electricity, kWh/year   286409           34369  0.2766
treatment, m³/year      258854            7766  0.0625
intake, m³/day           729.2  109375    8556  0.0689
vessels                      7   28000    2190  0.0176
membranes                   35   21000    4985  0.0401
intake pump, kW            4.2   21899    1713  0.0138
high-pressure pump, kW    28.3   32721    2560  0.0206
exchanger booster, kW      2.8   21268    1664  0.0134
exchanger, m³/day        379.2    9479     742  0.0060
total                           243742   64544  0.5195

The best that passes for each number of stages
vessels  per vessel  boosts, bar  recovery, %  membranes  kWh/m³  cost per m³
4 + 3             5          0.0         48.0         35   2.305       0.5195
