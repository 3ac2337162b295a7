This arrangement passes at the least cost.

Stage 1: 4 vessels of 8 membranes
Makes 300.0 m³/day from 666.7 m³/day of feed, at 45.0% recovery

New membranes:  2.175 kWh/m³, product up to 338.0 mg/L
Aged membranes: 2.252 kWh/m³, product up to 448.5 mg/L
Mean energy:    2.214 kWh/m³
Cost of water:  0.5207 per m³

                        new, coldest  new, warmest  aged, coldest  aged, warmest
water, °C                       12.0          28.0           12.0           28.0
stage 1 pressure, bar          54.37         51.68          57.08          52.95
product salinity, mg/L         182.4         338.0          243.2          448.5
brine salinity, mg/L           65305         65178          65256          65088
intake pump, kW                  3.9           3.9            3.9            3.9
high-pressure pump, kW          22.0          20.9           23.0           21.4
booster pumps, kW                2.0           1.9            2.2            2.0
energy, kWh/m³                 2.224         2.126          2.326          2.178

                        limit           worst      where
feed flow, m³/h         at most 15      6.944  ok  stage 1, membrane 1, new, coldest
brine flow, m³/h        at least 3.4    3.819  ok  stage 1, membrane 8, aged, coldest
permeate flow, m³/h     at most 1.2     0.864  ok  stage 1, membrane 1, new, warmest
recovery, %             at most 15     12.445  ok  stage 1, membrane 1, new, warmest
feed pressure, bar      at most 83     57.085  ok  stage 1, membrane 1, aged, coldest
pressure drop, bar      at most 1       0.198  ok  stage 1, membrane 1, aged, coldest
outlet pressure, bar    at least 0.5   51.007  ok  stage 1, membrane 8, new, warmest
driving pressure, bar   at least 0     25.233  ok  stage 1, new, warmest
pipe pressure, bar      at least 0     50.707  ok  stage 1, new, warmest
product flow, m³/day    exactly 300   300.000  ok
product salinity, mg/L  at most 500   448.487  ok  aged, warmest
membranes in all        none               32  ok

                        amount  to buy  a year  per m³
electricity, kWh/year   235752           28290  0.2656
treatment, m³/year      236667            7100  0.0667
intake, m³/day           666.7  100000    7823  0.0735
vessels                      4   16000    1252  0.0118
membranes                   32   19200    4558  0.0428
intake pump, kW            3.9   21736    1700  0.0160
high-pressure pump, kW    23.0   30371    2376  0.0223
exchanger booster, kW      2.2   20977    1641  0.0154
exchanger, m³/day        366.7    9167     717  0.0067
total                           217451   55457  0.5207

The best that passes for each number of stages
vessels  per vessel  boosts, bar  recovery, %  membranes  kWh/m³  cost per m³
4                 8         none         45.0         32   2.214       0.5207
4 + 3             5          0.0         45.0         35   2.206       0.5326
