This arrangement is REJECTED.

Stage 1: 60 vessels of 8 membranes
Makes 5000.0 m³/day from 10000.0 m³/day of feed, at 50.0% recovery

New membranes:  1.063 kWh/m³, product up to 3.2 mg/L
Aged membranes: 1.169 kWh/m³, product up to 4.4 mg/L
Mean energy:    1.116 kWh/m³

                        new, coldest  new, warmest  aged, coldest  aged, warmest
water, °C                       12.0          28.0           12.0           28.0
stage 1 pressure, bar          15.22          9.98          18.79          12.24
product salinity, mg/L           1.8           3.2            2.5            4.4
brine salinity, mg/L             798           797            798            796
intake pump, kW                 57.9          57.9           57.9           57.9
high-pressure pump, kW         102.4          67.2          126.4           82.4
booster pumps, kW               80.0          77.6           82.8           79.7
energy, kWh/m³                 1.154         0.973          1.282          1.056

                        limit            worst          where
feed flow, m³/h         at most 15       6.944  ok      stage 1, membrane 1, new, coldest
brine flow, m³/h        at least 3.4     3.472  ok      stage 1, membrane 8, aged, coldest
permeate flow, m³/h     at most 1.2      0.459  ok      stage 1, membrane 1, new, warmest
recovery, %             at most 15      10.789  ok      stage 1, membrane 8, aged, coldest
feed pressure, bar      at most 83      18.790  ok      stage 1, membrane 1, aged, coldest
pressure drop, bar      at most 1        0.203  ok      stage 1, membrane 1, aged, coldest
outlet pressure, bar    at least 0.5     9.222  ok      stage 1, membrane 8, new, warmest
driving pressure, bar   at least 0       9.484  ok      stage 1, new, warmest
pipe pressure, bar      at least 0      -0.778  BROKEN  stage 1, new, warmest
product flow, m³/day    exactly 5000  5000.000  ok
product salinity, mg/L  at most 500      4.372  ok      aged, warmest
membranes in all        none               480  ok
