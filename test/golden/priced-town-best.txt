This arrangement passes.

Stage 1: 126 vessels of 3 membranes
Stage 2: 99 vessels of 3 membranes, after a boost of 3.2 bar
Makes 5000.0 m³/day from 13812.2 m³/day of feed, at 36.2% recovery

New membranes:  2.043 kWh/m³, product up to 374.1 mg/L
Aged membranes: 2.111 kWh/m³, product up to 499.7 mg/L
Mean energy:    2.077 kWh/m³
Cost of water:  0.5395 per m³

                        new, coldest  new, warmest  aged, coldest  aged, warmest
water, °C                       12.0          28.0           12.0           28.0
stage 1 pressure, bar          45.27         42.84          47.52          44.01
stage 2 pressure, bar          47.98         45.57          50.18          46.69
product salinity, mg/L         204.5         374.1          274.2          499.7
brine salinity, mg/L           56310         56214          56271          56143
intake pump, kW                 79.9          79.9           79.9           79.9
high-pressure pump, kW         304.6         288.3          319.8          296.2
booster pumps, kW               50.9          47.6           53.9           50.0
energy, kWh/m³                 2.090         1.996          2.177          2.045

                        limit            worst      where
feed flow, m³/h         at most 15       4.568  ok  stage 1, membrane 1, new, coldest
brine flow, m³/h        at least 3.4     3.401  ok  stage 1, membrane 3, new, warmest
permeate flow, m³/h     at most 1.2      0.517  ok  stage 1, membrane 1, new, warmest
recovery, %             at most 15      11.318  ok  stage 1, membrane 1, new, warmest
feed pressure, bar      at most 83      50.178  ok  stage 2, membrane 1, aged, coldest
pressure drop, bar      at most 1        0.095  ok  stage 1, membrane 1, aged, coldest
outlet pressure, bar    at least 0.5    42.673  ok  stage 1, membrane 3, new, warmest
driving pressure, bar   at least 0       9.830  ok  stage 2, new, warmest
pipe pressure, bar      at least 0      42.373  ok  stage 1, new, warmest
product flow, m³/day    exactly 5000  5000.000  ok
product salinity, mg/L  at most 500    499.692  ok  aged, warmest
membranes in all        none               675  ok

                         amount   to buy  a year  per m³
electricity, kWh/year   3686974           442437  0.2493
treatment, m³/year      4903315           147099  0.0829
intake, m³/day          13812.2  2071823  162072  0.0913
vessels                     225   900000   70404  0.0397
membranes                   675   405000   96146  0.0542
intake pump, kW            79.9    55969    4378  0.0025
high-pressure pump, kW    319.8   163906   12822  0.0072
stage 2 booster, kW        49.0    42072    3291  0.0019
exchanger booster, kW       4.8    22170    1734  0.0010
exchanger, m³/day        8812.2   220304   17234  0.0097
total                            3881245  957617  0.5395
