No arrangement was found that passes. Here is one of the nearest misses.
This arrangement is REJECTED.

Stage 1: 7 vessels of 2 membranes
Makes 400.0 m³/day from 2000.0 m³/day of feed, at 20.0% recovery

New membranes:  3.506 kWh/m³, product up to 94.3 mg/L
Aged membranes: 3.832 kWh/m³, product up to 127.1 mg/L
Mean energy:    3.669 kWh/m³
Cost of water:  0.8575 per m³

                        new, coldest  new, warmest  aged, coldest  aged, warmest
water, °C                       12.0          28.0           12.0           28.0
stage 1 pressure, bar          75.96         60.62          85.47          66.54
product salinity, mg/L          54.8          94.3           73.9          127.1
brine salinity, mg/L           44986         44976          44982          44968
intake pump, kW                 11.6          11.6           11.6           11.6
high-pressure pump, kW          40.9          32.6           46.0           35.8
booster pumps, kW               11.1           9.1           12.6           10.2
energy, kWh/m³                 3.812         3.200          4.209          3.454

                        limit           worst          where
feed flow, m³/h         at most 15     11.905  ok      stage 1, membrane 1, new, coldest
brine flow, m³/h        at least 3.4    9.524  ok      stage 1, membrane 2, new, warmest
permeate flow, m³/h     at most 1.2     1.286  BROKEN  stage 1, membrane 1, new, warmest
recovery, %             at most 15     10.799  ok      stage 1, membrane 1, new, warmest
feed pressure, bar      at most 83     85.471  BROKEN  stage 1, membrane 1, aged, coldest
pressure drop, bar      at most 1       0.502  ok      stage 1, membrane 1, aged, coldest
outlet pressure, bar    at least 0.5   59.958  ok      stage 1, membrane 2, new, warmest
driving pressure, bar   at least 0     33.904  ok      stage 1, new, warmest
pipe pressure, bar      at least 0     59.658  ok      stage 1, new, warmest
product flow, m³/day    exactly 400   400.000  ok
product salinity, mg/L  at most 120   127.065  BROKEN  aged, warmest
membranes in all        at most 40         14  ok

                        amount  to buy  a year  per m³
electricity, kWh/year   520979           62517  0.4403
treatment, m³/year      710000           21300  0.1500
intake, m³/day          2000.0  300000   23468  0.1653
vessels                      7   28000    2190  0.0154
membranes                   14    8400    1994  0.0140
intake pump, kW           11.6   25208    1972  0.0139
high-pressure pump, kW    46.0   40705    3184  0.0224
exchanger booster, kW     12.6   25654    2007  0.0141
exchanger, m³/day       1600.0   40000    3129  0.0220
total                           467968  121762  0.8575
