This arrangement passes with the least energy.

Stage 1: 155 vessels of 1 membrane
Stage 2: 123 vessels of 1 membrane, after a boost of 2.9 bar
Makes 8000.0 m³/day from 29850.7 m³/day of feed, at 26.8% recovery

New membranes:  6.474 kWh/m³, product up to 42.1 mg/L
Aged membranes: 7.409 kWh/m³, product up to 56.8 mg/L
Mean energy:    6.941 kWh/m³
Cost of water:  1.1469 per m³

                        new, coldest  new, warmest  aged, coldest  aged, warmest
water, °C                       12.0          28.0           12.0           28.0
stage 1 pressure, bar          54.30         39.23          63.85          45.19
stage 2 pressure, bar          56.71         41.65          66.21          47.57
product salinity, mg/L          24.9          42.1           33.6           56.8
brine salinity, mg/L           20483         20476          20480          20471
intake pump, kW                172.7         172.7          172.7          172.7
high-pressure pump, kW        2181.4        1576.0         2565.3         1815.3
booster pumps, kW              106.5         106.5          106.5          106.5
energy, kWh/m³                 7.382         5.566          8.534          6.284

                        limit            worst      where
feed flow, m³/h         at most 15       8.602  ok  stage 2, membrane 1, new, warmest
brine flow, m³/h        at least 3.4     6.824  ok  stage 1, membrane 1, aged, coldest
permeate flow, m³/h     at most 1.2      1.200  ok  stage 1, membrane 1, aged, coldest
recovery, %             at most 15      14.953  ok  stage 1, membrane 1, aged, coldest
feed pressure, bar      at most 83      66.213  ok  stage 2, membrane 1, aged, coldest
pressure drop, bar      at most 1        0.275  ok  stage 2, membrane 1, aged, coldest
outlet pressure, bar    at least 0.5    39.054  ok  stage 1, membrane 1, new, warmest
driving pressure, bar   at least 0      28.253  ok  stage 1, new, warmest
pipe pressure, bar      at least 0      38.754  ok  stage 1, new, warmest
product flow, m³/day    exactly 8000  8000.000  ok
product salinity, mg/L  at most 500     56.785  ok  aged, warmest
membranes in all        at most 278        278  ok

                          amount   to buy   a year  per m³
electricity, kWh/year   19990886           2398906  0.8330
treatment, m³/year      10746269            322388  0.1119
intake, m³/day           29850.7  4477612   350269  0.1216
vessels                      278  1112000    86988  0.0302
membranes                    278   166800    39598  0.0137
intake pump, kW            172.7    97736     7646  0.0027
high-pressure pump, kW    2565.3  1174366    91867  0.0319
stage 2 booster, kW        106.5    67941     5315  0.0018
total                             7096455  3302976  1.1469

The best that passes for each number of stages
vessels    per vessel  boosts, bar  recovery, %  membranes  kWh/m³  cost per m³
155 + 123           1          2.9         26.8        278   6.941       1.1469
