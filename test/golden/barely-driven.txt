This arrangement passes.

Stage 1: 39 vessels of 5 membranes
Stage 2: 44 vessels of 5 membranes, after a boost of 29.8 bar
Stage 3: 34 vessels of 5 membranes, after a boost of 22.4 bar
Makes 5000.0 m³/day from 8143.3 m³/day of feed, at 61.4% recovery

New membranes:  4.597 kWh/m³, product up to 372.2 mg/L
Aged membranes: 4.756 kWh/m³, product up to 500.0 mg/L
Mean energy:    4.676 kWh/m³

                        new, coldest  new, warmest  aged, coldest  aged, warmest
water, °C                       12.0          28.0           12.0           28.0
stage 1 pressure, bar          30.20         26.51          33.36          28.32
stage 2 pressure, bar          58.50         54.88          61.39          56.42
stage 3 pressure, bar          79.97         76.41          82.72          77.81
product salinity, mg/L         207.4         372.2          280.2          500.0
brine salinity, mg/L           92934         92672          92819          92469
intake pump, kW                 47.1          47.1           47.1           47.1
high-pressure pump, kW         474.4         416.5          524.0          444.9
booster pumps, kW              460.1         470.0          452.2          466.4
energy, kWh/m³                 4.712         4.482          4.912          4.600

                        limit            worst      where
feed flow, m³/h         at most 15       8.700  ok  stage 1, membrane 1, new, coldest
brine flow, m³/h        at least 3.4     3.852  ok  stage 3, membrane 5, new, warmest
permeate flow, m³/h     at most 1.2      0.967  ok  stage 2, membrane 1, new, warmest
recovery, %             at most 15      13.389  ok  stage 3, membrane 1, new, warmest
feed pressure, bar      at most 83      82.719  ok  stage 3, membrane 1, aged, coldest
pressure drop, bar      at most 1        0.313  ok  stage 1, membrane 1, aged, coldest
outlet pressure, bar    at least 0.5    25.377  ok  stage 1, membrane 5, new, warmest
driving pressure, bar   at least 0       0.070  ok  stage 1, new, warmest
pipe pressure, bar      at least 0      25.077  ok  stage 1, new, warmest
product flow, m³/day    exactly 5000  5000.000  ok
product salinity, mg/L  at most 500    499.984  ok  aged, warmest
membranes in all        none               585  ok
