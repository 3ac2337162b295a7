This arrangement passes.

Stage 1: 2 vessels of 8 membranes
Stage 2: 1 vessel of 8 membranes, after a boost of 0.1 bar
Makes 130.0 m³/day from 221.5 m³/day of feed, at 58.7% recovery

New membranes:  0.855 kWh/m³, product up to 386.1 mg/L
Aged membranes: 0.877 kWh/m³, product up to 500.0 mg/L
Mean energy:    0.866 kWh/m³
Cost of water:  0.4113 per m³

                        new, coldest  new, warmest  aged, coldest  aged, warmest
water, °C                       12.0          28.0           12.0           28.0
stage 1 pressure, bar          11.79         10.79          12.36          11.00
stage 2 pressure, bar          10.74          9.80          11.20           9.92
product salinity, mg/L         215.0         386.1          280.5          500.0
brine salinity, mg/L           14707         14463          14613          14301
intake pump, kW                  1.2           1.2            1.2            1.2
high-pressure pump, kW           3.5           3.2            3.7            3.3
booster pumps, kW                0.0           0.0            0.0            0.0
energy, kWh/m³                 0.883         0.828          0.915          0.840

                        limit           worst      where
feed flow, m³/h         at most 15      4.614  ok  stage 1, membrane 1, new, coldest
brine flow, m³/h        at least 2      2.094  ok  stage 1, membrane 8, new, warmest
permeate flow, m³/h     at most 1.2     0.594  ok  stage 1, membrane 1, new, warmest
recovery, %             at most 15     12.884  ok  stage 1, membrane 1, new, warmest
feed pressure, bar      at most 83     12.358  ok  stage 1, membrane 1, aged, coldest
pressure drop, bar      at most 1       0.098  ok  stage 2, membrane 1, aged, coldest
outlet pressure, bar    at least 0.5    9.322  ok  stage 2, membrane 8, aged, warmest
driving pressure, bar   at least 0      0.028  ok  stage 2, new, warmest
pipe pressure, bar      at least 0      8.532  ok  stage 2, aged, warmest
product flow, m³/day    exactly 130   130.000  ok
product salinity, mg/L  at most 500   499.991  ok  aged, warmest
membranes in all        none               24  ok

                        amount  to buy  a year  per m³
electricity, kWh/year    39982            4798  0.1040
treatment, m³/year       78620            2359  0.0511
intake, m³/day           221.5   33220    2599  0.0563
vessels                      3   12000     939  0.0203
membranes                   24   14400    3419  0.0741
intake pump, kW            1.2   20562    1609  0.0349
high-pressure pump, kW     3.7   21657    1694  0.0367
stage 2 booster, kW        0.0   20009    1565  0.0339
total                           121849   18980  0.4113
