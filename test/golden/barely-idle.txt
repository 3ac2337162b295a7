This arrangement is REJECTED.

Stage 1: 39 vessels of 5 membranes
Stage 2: 44 vessels of 5 membranes, after a boost of 29.9 bar
Stage 3: 34 vessels of 5 membranes, after a boost of 22.4 bar
Makes 5000.0 m³/day from 8143.3 m³/day of feed, at 61.4% recovery

New membranes:  4.597 kWh/m³, product up to 372.0 mg/L
Aged membranes: 4.756 kWh/m³, product up to 499.7 mg/L
Mean energy:    4.676 kWh/m³

                        new, coldest  new, warmest  aged, coldest  aged, warmest
water, °C                       12.0          28.0           12.0           28.0
stage 1 pressure, bar          30.12         26.42          33.28          28.23
stage 2 pressure, bar          58.51         54.88          61.40          56.43
stage 3 pressure, bar          79.99         76.42          82.74          77.82
product salinity, mg/L         207.3         372.0          280.1          499.7
brine salinity, mg/L           92934         92673          92819          92469
intake pump, kW                 47.1          47.1           47.1           47.1
high-pressure pump, kW         473.1         415.0          522.8          443.4
booster pumps, kW              461.5         471.4          453.5          467.8
energy, kWh/m³                 4.712         4.481          4.912          4.600

                        limit            worst          where
feed flow, m³/h         at most 15       8.700  ok      stage 1, membrane 1, new, coldest
brine flow, m³/h        at least 3.4     3.852  ok      stage 3, membrane 5, new, warmest
permeate flow, m³/h     at most 1.2      0.968  ok      stage 2, membrane 1, new, warmest
recovery, %             at most 15      13.394  ok      stage 3, membrane 1, new, warmest
feed pressure, bar      at most 83      82.736  ok      stage 3, membrane 1, aged, coldest
pressure drop, bar      at most 1        0.313  ok      stage 1, membrane 1, aged, coldest
outlet pressure, bar    at least 0.5    25.281  ok      stage 1, membrane 5, new, warmest
driving pressure, bar   at least 0      -0.025  BROKEN  stage 1, new, warmest
pipe pressure, bar      at least 0      24.981  ok      stage 1, new, warmest
product flow, m³/day    exactly 5000  5000.000  ok
product salinity, mg/L  at most 500    499.688  ok      aged, warmest
membranes in all        none               585  ok
