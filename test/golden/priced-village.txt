This arrangement passes with the least energy.

Stage 1: 4 vessels of 5 membranes
Stage 2: 3 vessels of 5 membranes, after a boost of 0.0 bar
Makes 300.0 m³/day from 666.7 m³/day of feed, at 45.0% recovery

New membranes:  2.170 kWh/m³, product up to 368.7 mg/L
Aged membranes: 2.242 kWh/m³, product up to 488.5 mg/L
Mean energy:    2.206 kWh/m³
Cost of water:  0.5326 per m³

                        new, coldest  new, warmest  aged, coldest  aged, warmest
water, °C                       12.0          28.0           12.0           28.0
stage 1 pressure, bar          53.12         51.11          55.53          52.19
stage 2 pressure, bar          52.23         50.32          54.48          51.25
product salinity, mg/L         197.5         368.7          263.0          488.5
brine salinity, mg/L           65293         65153          65239          65055
intake pump, kW                  3.9           3.9            3.9            3.9
high-pressure pump, kW          21.4          20.6           22.4           21.1
booster pumps, kW                2.3           2.2            2.5            2.3
energy, kWh/m³                 2.208         2.132          2.304          2.180

                        limit           worst      where
feed flow, m³/h         at most 15      6.944  ok  stage 1, membrane 1, new, coldest
brine flow, m³/h        at least 3.4    4.286  ok  stage 1, membrane 5, new, warmest
permeate flow, m³/h     at most 1.2     0.846  ok  stage 1, membrane 1, new, warmest
recovery, %             at most 15     12.182  ok  stage 1, membrane 1, new, warmest
feed pressure, bar      at most 83     55.534  ok  stage 1, membrane 1, aged, coldest
pressure drop, bar      at most 1       0.199  ok  stage 1, membrane 1, aged, coldest
outlet pressure, bar    at least 0.5   49.826  ok  stage 2, membrane 5, new, warmest
driving pressure, bar   at least 0      6.818  ok  stage 2, new, warmest
pipe pressure, bar      at least 0     49.526  ok  stage 2, new, warmest
product flow, m³/day    exactly 300   300.000  ok
product salinity, mg/L  at most 500   488.546  ok  aged, warmest
membranes in all        none               35  ok

                        amount  to buy  a year  per m³
electricity, kWh/year   234962           28195  0.2647
treatment, m³/year      236667            7100  0.0667
intake, m³/day           666.7  100000    7823  0.0735
vessels                      7   28000    2190  0.0206
membranes                   35   21000    4985  0.0468
intake pump, kW            3.9   21736    1700  0.0160
high-pressure pump, kW    22.4   30090    2354  0.0221
exchanger booster, kW      2.5   21135    1653  0.0155
exchanger, m³/day        366.7    9167     717  0.0067
total                           231128   56718  0.5326

The best that passes for each number of stages
vessels  per vessel  boosts, bar  recovery, %  membranes  kWh/m³  cost per m³
4 + 3             5          0.0         45.0         35   2.206       0.5326
4                 8         none         45.0         32   2.214       0.5207
