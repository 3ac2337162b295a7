This arrangement passes at the least cost.

Stage 1: 5 vessels of 2 membranes
Makes 260.0 m³/day from 1595.1 m³/day of feed, at 16.3% recovery

New membranes:  2.647 kWh/m³, product up to 28.6 mg/L
Aged membranes: 2.977 kWh/m³, product up to 38.6 mg/L
Mean energy:    2.812 kWh/m³
Cost of water:  0.8495 per m³

                        new, coldest  new, warmest  aged, coldest  aged, warmest
water, °C                       12.0          28.0           12.0           28.0
stage 1 pressure, bar          45.29         32.14          54.00          37.60
product salinity, mg/L          16.4          28.6           22.2           38.6
brine salinity, mg/L           12542         12539          12540          12537
intake pump, kW                  9.2           9.2            9.2            9.2
high-pressure pump, kW          15.8          11.2           18.9           13.2
booster pumps, kW                6.6           5.2            7.9            6.1
energy, kWh/m³                 2.926         2.369          3.324          2.630

                        limit           worst      where
feed flow, m³/h         at most 15     13.292  ok  stage 1, membrane 1, new, coldest
brine flow, m³/h        at least 3.4   11.126  ok  stage 1, membrane 2, new, warmest
permeate flow, m³/h     at most 1.2     1.115  ok  stage 1, membrane 1, new, warmest
recovery, %             at most 15      8.733  ok  stage 1, membrane 2, aged, coldest
feed pressure, bar      at most 54     53.999  ok  stage 1, membrane 1, aged, coldest
pressure drop, bar      at most 1       0.621  ok  stage 1, membrane 1, aged, coldest
outlet pressure, bar    at least 0.5   31.306  ok  stage 1, membrane 2, new, warmest
driving pressure, bar   at least 0     24.428  ok  stage 1, new, warmest
pipe pressure, bar      at least 0     31.006  ok  stage 1, new, warmest
product flow, m³/day    exactly 260   260.000  ok
product salinity, mg/L  at most 500    38.562  ok  aged, warmest
membranes in all        at most 10         10  ok

                        amount  to buy  a year  per m³
electricity, kWh/year   259546           31146  0.3374
treatment, m³/year      566258           16988  0.1840
intake, m³/day          1595.1  239264   18717  0.2028
vessels                      5   20000    1565  0.0170
membranes                   10    6000    1424  0.0154
intake pump, kW            9.2   24154    1889  0.0205
high-pressure pump, kW    18.9   28503    2230  0.0242
exchanger booster, kW      7.9   23547    1842  0.0200
exchanger, m³/day       1335.1   33377    2611  0.0283
total                           374844   78411  0.8495

The best that passes for each number of stages
vessels  per vessel  boosts, bar  recovery, %  membranes  kWh/m³  cost per m³
5                 2         none         16.3         10   2.812       0.8495
