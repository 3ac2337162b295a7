This arrangement passes at the least cost.

Stage 1: 186 vessels of 1 membrane
Stage 2: 144 vessels of 1 membrane, after a boost of 8.1 bar
Makes 9500.0 m³/day from 35714.3 m³/day of feed, at 26.6% recovery

New membranes:  8.999 kWh/m³, product up to 110.3 mg/L
Aged membranes: 9.441 kWh/m³, product up to 148.6 mg/L
Mean energy:    9.220 kWh/m³
Cost of water:  1.4262 per m³

                        new, coldest  new, warmest  aged, coldest  aged, warmest
water, °C                       20.0          24.0           20.0           24.0
stage 1 pressure, bar          63.54         61.28          67.40          64.70
stage 2 pressure, bar          71.28         69.02          75.13          72.43
product salinity, mg/L          96.4         110.3          130.0          148.6
brine salinity, mg/L           61273         61268          61261          61254
intake pump, kW                206.7         206.7          206.7          206.7
high-pressure pump, kW        3054.0        2945.3         3239.8         3109.8
booster pumps, kW              355.8         355.8          355.8          355.8
energy, kWh/m³                 9.136         8.862          9.606          9.277

                        limit            worst      where
feed flow, m³/h         at most 15       8.785  ok  stage 2, membrane 1, new, warmest
brine flow, m³/h        at least 3.4     6.801  ok  stage 1, membrane 1, aged, coldest
permeate flow, m³/h     at most 1.2      1.200  ok  stage 2, membrane 1, new, warmest
recovery, %             at most 15      14.998  ok  stage 1, membrane 1, aged, coldest
feed pressure, bar      at most 83      75.129  ok  stage 2, membrane 1, aged, coldest
pressure drop, bar      at most 1        0.091  ok  stage 2, membrane 1, aged, coldest
outlet pressure, bar    at least 0.5    61.218  ok  stage 1, membrane 1, new, warmest
driving pressure, bar   at least 0      28.498  ok  stage 1, new, warmest
pipe pressure, bar      at least 0      60.918  ok  stage 1, new, warmest
product flow, m³/day    exactly 9500  9500.000  ok
product salinity, mg/L  at most 500    148.636  ok  aged, warmest
membranes in all        at most 330        330  ok

                          amount   to buy   a year  per m³
electricity, kWh/year   31533211           3783985  1.1064
treatment, m³/year      12857143            385714  0.1128
intake, m³/day           35714.3  5357143   419072  0.1225
vessels                      330  1320000   103259  0.0302
membranes                    330   198000    47004  0.0137
intake pump, kW            206.7   113006     8840  0.0026
high-pressure pump, kW    3239.8  1477913   115612  0.0338
stage 2 booster, kW        355.8   180109    14089  0.0041
total                             8646171  4877577  1.4262

The best that passes for each number of stages
vessels    per vessel  boosts, bar  recovery, %  membranes  kWh/m³  cost per m³
186 + 144           1          8.1         26.6        330   9.220       1.4262
