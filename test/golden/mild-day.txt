This arrangement passes.

Stage 1: 45 vessels of 7 membranes
Stage 2: 29 vessels of 7 membranes, after a boost of 5.8 bar
Makes 5000.0 m³/day from 9058.0 m³/day of feed, at 55.2% recovery

New membranes:  2.320 kWh/m³, product up to 264.4 mg/L
Aged membranes: 2.393 kWh/m³, product up to 349.5 mg/L

                          new   aged
water, °C                19.0   19.0
stage 1 pressure, bar   57.91  59.70
stage 2 pressure, bar   62.50  64.01
product salinity, mg/L  264.4  349.5
brine salinity, mg/L    80031  79926
intake pump, kW          52.4   52.4
high-pressure pump, kW  389.7  401.7
booster pumps, kW        41.3   44.4
energy, kWh/m³          2.320  2.393

                        limit            worst      where
feed flow, m³/h         at most 15       8.387  ok  stage 1, membrane 1, new
brine flow, m³/h        at least 3.4     4.556  ok  stage 1, membrane 7, new
permeate flow, m³/h     at most 1.2      0.917  ok  stage 1, membrane 1, new
recovery, %             at most 15      10.929  ok  stage 1, membrane 1, new
feed pressure, bar      at most 83      64.014  ok  stage 2, membrane 1, aged
pressure drop, bar      at most 1        0.262  ok  stage 1, membrane 1, aged
outlet pressure, bar    at least 0.5    56.998  ok  stage 1, membrane 7, new
driving pressure, bar   at least 0      14.246  ok  stage 2, new
pipe pressure, bar      at least 0      56.698  ok  stage 1, new
product flow, m³/day    exactly 5000  5000.000  ok
product salinity, mg/L  at most 500    349.529  ok  aged
membranes in all        none               518  ok
