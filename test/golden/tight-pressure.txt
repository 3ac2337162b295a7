This arrangement passes with the least energy.

Stage 1: 53 vessels of 1 membrane
Makes 1360.0 m³/day from 11929.8 m³/day of feed, at 11.4% recovery

New membranes:  2.736 kWh/m³, product up to 5.5 mg/L
Aged membranes: 3.068 kWh/m³, product up to 7.4 mg/L
Mean energy:    2.902 kWh/m³
Cost of water:  1.0181 per m³

                        new, coldest  new, warmest  aged, coldest  aged, warmest
water, °C                       12.0          28.0           12.0           28.0
stage 1 pressure, bar          36.48         23.63          45.00          28.94
product salinity, mg/L           3.2           5.5            4.3            7.4
brine salinity, mg/L            2257          2257           2257           2256
intake pump, kW                 69.0          69.0           69.0           69.0
high-pressure pump, kW          66.8          43.2           82.4           53.0
booster pumps, kW               36.1          25.9           43.5           30.8
energy, kWh/m³                 3.033         2.438          3.440          2.697

                        limit            worst      where
feed flow, m³/h         at most 15       9.379  ok  stage 1, membrane 1, new, coldest
brine flow, m³/h        at least 3.4     8.310  ok  stage 1, membrane 1, new, coldest
permeate flow, m³/h     at most 1.2      1.069  ok  stage 1, membrane 1, aged, coldest
recovery, %             at most 15      11.400  ok  stage 1, membrane 1, aged, coldest
feed pressure, bar      at most 45      45.000  ok  stage 1, membrane 1, aged, coldest
pressure drop, bar      at most 1        0.328  ok  stage 1, membrane 1, aged, coldest
outlet pressure, bar    at least 0.5    23.390  ok  stage 1, membrane 1, new, warmest
driving pressure, bar   at least 0      22.048  ok  stage 1, new, warmest
pipe pressure, bar      at least 0      23.090  ok  stage 1, new, warmest
product flow, m³/day    exactly 1360  1360.000  ok
product salinity, mg/L  at most 500      7.431  ok  aged, warmest
membranes in all        at most 53          53  ok

                         amount   to buy  a year  per m³
electricity, kWh/year   1401102           168132  0.3482
treatment, m³/year      4235088           127053  0.2632
intake, m³/day          11929.8  1789474  139985  0.2899
vessels                      53   212000   16584  0.0343
membranes                    53    31800    7549  0.0156
intake pump, kW            69.0    51067    3995  0.0083
high-pressure pump, kW     82.4    57064    4464  0.0092
exchanger booster, kW      43.5    39588    3097  0.0064
exchanger, m³/day       10569.8   264246   20671  0.0428
total                            2445238  491529  1.0181

The best that passes for each number of stages
vessels  per vessel  boosts, bar  recovery, %  membranes  kWh/m³  cost per m³
53                1         none         11.4         53   2.902       1.0181
