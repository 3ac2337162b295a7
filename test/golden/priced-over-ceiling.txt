This arrangement is REJECTED.

Stage 1: 52 vessels of 4 membranes
Stage 2: 38 vessels of 4 membranes, after a boost of 0.0 bar
Stage 3: 26 vessels of 4 membranes, after a boost of 12.0 bar
Makes 5000.0 m³/day from 9615.4 m³/day of feed, at 52.0% recovery

New membranes:  2.485 kWh/m³, product up to 307.8 mg/L
Aged membranes: 2.570 kWh/m³, product up to 409.9 mg/L
Mean energy:    2.528 kWh/m³
Cost of water:  0.5018 per m³

                        new, coldest  new, warmest  aged, coldest  aged, warmest
water, °C                       12.0          28.0           12.0           28.0
stage 1 pressure, bar          56.33         52.86          59.70          54.66
stage 2 pressure, bar          55.43         52.05          58.63          53.70
stage 3 pressure, bar          66.50         63.22          69.54          64.72
product salinity, mg/L         166.4         307.8          222.6          409.9
brine salinity, mg/L           74820         74667          74759          74556
intake pump, kW                 55.6          55.6           55.6           55.6
high-pressure pump, kW         379.1         355.7          401.7          367.8
booster pumps, kW               95.4          94.2           95.7           94.4
energy, kWh/m³                 2.544         2.427          2.654          2.485

                        limit            worst          where
feed flow, m³/h         at most 15       8.831  ok      stage 3, membrane 1, aged, coldest
brine flow, m³/h        at least 3.4     5.036  ok      stage 1, membrane 4, new, warmest
permeate flow, m³/h     at most 1.2      0.924  ok      stage 1, membrane 1, new, warmest
recovery, %             at most 15      11.994  ok      stage 1, membrane 1, new, warmest
feed pressure, bar      at most 83      69.536  ok      stage 3, membrane 1, aged, coldest
pressure drop, bar      at most 1        0.313  ok      stage 3, membrane 1, aged, coldest
outlet pressure, bar    at least 0.5    51.521  ok      stage 2, membrane 4, new, warmest
driving pressure, bar   at least 0      11.076  ok      stage 2, new, warmest
pipe pressure, bar      at least 0      51.221  ok      stage 2, new, warmest
product flow, m³/day    exactly 5000  5000.000  ok
product salinity, mg/L  at most 500    409.931  ok      aged, warmest
membranes in all        none               464  ok
mean energy, kWh/m³     at most 2.3      2.528  BROKEN

                         amount   to buy  a year  per m³
electricity, kWh/year   4486671           538400  0.3033
treatment, m³/year      3413462           102404  0.0577
intake, m³/day           9615.4  1442308  112827  0.0636
vessels                     116   464000   36297  0.0204
membranes                   464   278400   66091  0.0372
intake pump, kW            55.6    45040    3523  0.0020
high-pressure pump, kW    401.7   200766   15705  0.0088
stage 3 booster, kW        95.7    63053    4932  0.0028
exchanger booster, kW       0.0    20000    1565  0.0009
exchanger, m³/day        4615.4   115385    9026  0.0051
total                            2628951  890771  0.5018
