This arrangement is REJECTED.

Stage 1: 80 vessels of 6 membranes
Stage 2: 30 vessels of 6 membranes, after a boost of 0.0 bar
Makes 5000.0 m³/day from 12500.0 m³/day of feed, at 40.0% recovery

New membranes:  3.037 kWh/m³, product up to 386.0 mg/L
Aged membranes: 3.133 kWh/m³, product up to 517.5 mg/L
Mean energy:    3.085 kWh/m³

                        new, coldest  new, warmest  aged, coldest  aged, warmest
water, °C                       12.0          28.0           12.0           28.0
stage 1 pressure, bar          52.26         49.19          54.42          50.61
stage 2 pressure, bar          43.67         40.68          45.66          41.95
product salinity, mg/L         214.5         386.0          285.8          517.5
brine salinity, mg/L           59857         59743          59809          59655
intake pump, kW                 72.3          72.3           72.3           72.3
high-pressure pump, kW         351.7         331.0          366.2          340.5
booster pumps, kW              221.4         216.6          230.1          223.9
energy, kWh/m³                 3.098         2.976          3.209          3.057

                        limit            worst          where
feed flow, m³/h         at most 15      10.833  ok      stage 2, membrane 1, aged, coldest
brine flow, m³/h        at least 3.4     3.941  ok      stage 1, membrane 6, new, warmest
permeate flow, m³/h     at most 1.2      0.771  ok      stage 1, membrane 1, new, warmest
recovery, %             at most 15      11.848  ok      stage 1, membrane 1, new, warmest
feed pressure, bar      at most 83      54.420  ok      stage 1, membrane 1, aged, coldest
pressure drop, bar      at most 1        0.464  ok      stage 2, membrane 1, aged, coldest
outlet pressure, bar    at least 0.5    38.760  ok      stage 2, membrane 6, new, warmest
driving pressure, bar   at least 0      -3.624  BROKEN  stage 2, new, warmest
pipe pressure, bar      at least 0      30.760  ok      stage 2, new, warmest
product flow, m³/day    exactly 5000  5000.000  ok
product salinity, mg/L  at most 600    517.458  ok      aged, warmest
membranes in all        none               660  ok
