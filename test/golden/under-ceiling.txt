This arrangement passes.

Stage 1: 60 vessels of 7 membranes
Makes 5000.0 m³/day from 11904.8 m³/day of feed, at 42.0% recovery

New membranes:  2.274 kWh/m³, product up to 255.8 mg/L
Aged membranes: 2.386 kWh/m³, product up to 340.9 mg/L
Mean energy:    2.330 kWh/m³

                        new, coldest  new, warmest  aged, coldest  aged, warmest
water, °C                       12.0          28.0           12.0           28.0
stage 1 pressure, bar          56.68         52.08          60.44          54.12
product salinity, mg/L         139.9         255.8          187.2          340.9
brine salinity, mg/L           61968         61884          61933          61822
intake pump, kW                 68.9          68.9           68.9           68.9
high-pressure pump, kW         381.4         350.4          406.7          364.2
booster pumps, kW               40.7          37.1           45.1           40.4
energy, kWh/m³                 2.357         2.191          2.499          2.273

                        limit            worst      where
feed flow, m³/h         at most 15       8.267  ok  stage 1, membrane 1, new, coldest
brine flow, m³/h        at least 3.4     4.795  ok  stage 1, membrane 7, aged, coldest
permeate flow, m³/h     at most 1.2      0.911  ok  stage 1, membrane 1, new, warmest
recovery, %             at most 15      11.019  ok  stage 1, membrane 1, new, warmest
feed pressure, bar      at most 83      60.437  ok  stage 1, membrane 1, aged, coldest
pressure drop, bar      at most 1        0.270  ok  stage 1, membrane 1, aged, coldest
outlet pressure, bar    at least 0.5    51.205  ok  stage 1, membrane 7, new, warmest
driving pressure, bar   at least 0      25.633  ok  stage 1, new, warmest
pipe pressure, bar      at least 0      50.905  ok  stage 1, new, warmest
product flow, m³/day    exactly 5000  5000.000  ok
product salinity, mg/L  at most 500    340.939  ok  aged, warmest
membranes in all        none               420  ok
mean energy, kWh/m³     at most 2.35     2.330  ok
