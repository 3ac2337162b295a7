This arrangement passes with the least energy.

Stage 1: 9 vessels of 1 membrane
Makes 320.0 m³/day from 2935.8 m³/day of feed, at 10.9% recovery

New membranes:  2.922 kWh/m³, product up to 13.3 mg/L
Aged membranes: 3.234 kWh/m³, product up to 17.9 mg/L
Mean energy:    3.078 kWh/m³
Cost of water:  1.0850 per m³

                        new, coldest  new, warmest  aged, coldest  aged, warmest
water, °C                       12.0          28.0           12.0           28.0
stage 1 pressure, bar          36.58         25.24          43.99          29.88
product salinity, mg/L           7.8          13.3           10.5           17.9
brine salinity, mg/L            7294          7294           7294           7293
intake pump, kW                 17.0          17.0           17.0           17.0
high-pressure pump, kW          15.8          10.9           18.9           12.9
booster pumps, kW                9.8           7.5           11.7            8.8
energy, kWh/m³                 3.192         2.652          3.570          2.898

                        limit           worst      where
feed flow, m³/h         at most 15     13.592  ok  stage 1, membrane 1, new, coldest
brine flow, m³/h        at least 3.4   12.110  ok  stage 1, membrane 1, new, warmest
permeate flow, m³/h     at most 1.8     1.481  ok  stage 1, membrane 1, new, warmest
recovery, %             at most 15     10.900  ok  stage 1, membrane 1, new, warmest
feed pressure, bar      at most 44     43.994  ok  stage 1, membrane 1, aged, coldest
pressure drop, bar      at most 1       0.631  ok  stage 1, membrane 1, aged, coldest
outlet pressure, bar    at least 0.5   24.785  ok  stage 1, membrane 1, new, warmest
driving pressure, bar   at least 0     20.419  ok  stage 1, new, warmest
pipe pressure, bar      at least 0     24.485  ok  stage 1, new, warmest
product flow, m³/day    exactly 320   320.000  ok
product salinity, mg/L  at most 500    17.905  ok  aged, warmest
membranes in all        at most 9           9  ok

                         amount  to buy  a year  per m³
electricity, kWh/year    349683           41962  0.3694
treatment, m³/year      1042202           31266  0.2752
intake, m³/day           2935.8  440367   34448  0.3032
vessels                       9   36000    2816  0.0248
membranes                     9    5400    1282  0.0113
intake pump, kW            17.0   27645    2163  0.0190
high-pressure pump, kW     18.9   28526    2231  0.0196
exchanger booster, kW      11.7   25252    1975  0.0174
exchanger, m³/day        2615.8   65394    5116  0.0450
total                            628584  123260  1.0850

The best that passes for each number of stages
vessels  per vessel  boosts, bar  recovery, %  membranes  kWh/m³  cost per m³
9                 1         none         10.9          9   3.078       1.0850
