This arrangement passes with the least energy.

Stage 1: 109 vessels of 1 membrane
Stage 2: 82 vessels of 1 membrane, after a boost of 5.9 bar
Makes 5500.0 m³/day from 21153.8 m³/day of feed, at 26.0% recovery

New membranes:  9.395 kWh/m³, product up to 87.4 mg/L
Aged membranes: 10.273 kWh/m³, product up to 117.8 mg/L
Mean energy:    9.834 kWh/m³
Cost of water:  1.5102 per m³

                        new, coldest  new, warmest  aged, coldest  aged, warmest
water, °C                       20.0          24.0           20.0           24.0
stage 1 pressure, bar          67.79         64.06          75.28          70.71
stage 2 pressure, bar          73.32         69.60          80.80          76.24
product salinity, mg/L          76.4          87.4          103.1          117.8
brine salinity, mg/L           48622         48618          48612          48607
intake pump, kW                122.4         122.4          122.4          122.4
high-pressure pump, kW        1929.8        1823.8         2143.2         2013.1
booster pumps, kW              153.8         153.8          153.8          153.8
energy, kWh/m³                 9.626         9.164         10.557          9.990

                        limit            worst      where
feed flow, m³/h         at most 15       9.154  ok  stage 2, membrane 1, new, warmest
brine flow, m³/h        at least 3.4     6.886  ok  stage 1, membrane 1, aged, coldest
permeate flow, m³/h     at most 1.2      1.200  ok  stage 1, membrane 1, aged, coldest
recovery, %             at most 15      14.840  ok  stage 1, membrane 1, aged, coldest
feed pressure, bar      at most 83      80.802  ok  stage 2, membrane 1, aged, coldest
pressure drop, bar      at most 1        0.098  ok  stage 2, membrane 1, aged, coldest
outlet pressure, bar    at least 0.5    64.002  ok  stage 1, membrane 1, new, warmest
driving pressure, bar   at least 0      37.995  ok  stage 1, new, warmest
pipe pressure, bar      at least 0      63.702  ok  stage 1, new, warmest
product flow, m³/day    exactly 5500  5500.000  ok
product salinity, mg/L  at most 500    117.835  ok  aged, warmest
membranes in all        at most 191        191  ok

                          amount   to buy   a year  per m³
electricity, kWh/year   19471773           2336613  1.1801
treatment, m³/year       7615385            228462  0.1154
intake, m³/day           21153.8  3173077   248219  0.1254
vessels                      191   764000    59765  0.0302
membranes                    191   114600    27206  0.0137
intake pump, kW            122.4    75088     5874  0.0030
high-pressure pump, kW    2143.2   984419    77008  0.0389
stage 2 booster, kW        153.8    89199     6978  0.0035
total                             5200383  2990124  1.5102

The best that passes for each number of stages
vessels   per vessel  boosts, bar  recovery, %  membranes  kWh/m³  cost per m³
109 + 82           1          5.9         26.0        191   9.834       1.5102
