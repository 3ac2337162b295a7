This arrangement passes.

Stage 1: 50 vessels of 6 membranes
Stage 2: 35 vessels of 6 membranes, after a boost of 12.0 bar
Makes 5000.0 m³/day from 11111.1 m³/day of feed, at 45.0% recovery

New membranes:  2.472 kWh/m³, product up to 299.0 mg/L
Aged membranes: 2.560 kWh/m³, product up to 400.6 mg/L
Mean energy:    2.516 kWh/m³

                        new, coldest  new, warmest  aged, coldest  aged, warmest
water, °C                       12.0          28.0           12.0           28.0
stage 1 pressure, bar          48.14         44.53          51.54          46.53
stage 2 pressure, bar          58.57         55.10          61.63          56.80
product salinity, mg/L         163.2         299.0          219.4          400.6
brine salinity, mg/L           65321         65210          65275          65127
intake pump, kW                 64.3          64.3           64.3           64.3
high-pressure pump, kW         324.0         299.6          346.8          313.1
booster pumps, kW              139.6         138.2          139.7          138.4
energy, kWh/m³                 2.534         2.410          2.644          2.476

                        limit            worst      where
feed flow, m³/h         at most 15       9.579  ok  stage 2, membrane 1, aged, coldest
brine flow, m³/h        at least 3.4     6.632  ok  stage 1, membrane 6, new, warmest
permeate flow, m³/h     at most 1.2      0.662  ok  stage 1, membrane 1, new, warmest
recovery, %             at most 15       7.152  ok  stage 1, membrane 1, new, warmest
feed pressure, bar      at most 83      61.630  ok  stage 2, membrane 1, aged, coldest
pressure drop, bar      at most 1        0.360  ok  stage 2, membrane 1, aged, coldest
outlet pressure, bar    at least 0.5    43.399  ok  stage 1, membrane 6, new, warmest
driving pressure, bar   at least 0      17.874  ok  stage 2, new, warmest
pipe pressure, bar      at least 0      43.099  ok  stage 1, new, warmest
product flow, m³/day    exactly 5000  5000.000  ok
product salinity, mg/L  at most 500    400.575  ok  aged, warmest
membranes in all        none               510  ok

One vessel of each stage (new, coldest)
stage  membrane   feed   feed   feed  surface  permeate  permeate    flux
                   bar   m³/h   mg/L     mg/L      m³/h      mg/L  L/m²/h
    1         1  48.14  9.259  36000    42931     0.563      93.1   15.20
    1         2  47.88  8.697  38322    45143     0.505     109.0   13.64
    1         3  47.63  8.192  40677    47297     0.449     128.4   12.13
    1         4  47.42  7.743  43028    49359     0.396     152.0   10.69
    1         5  47.22  7.347  45337    51299     0.346     180.7    9.34
    1         6  47.03  7.002  47567    53096     0.299     215.8    8.09
    2         1  58.57  9.575  49682    58499     0.533     133.8   14.41
    2         2  58.28  9.042  52603    60975     0.467     159.3   12.61
    2         3  58.02  8.575  55457    63279     0.405     190.6   10.94
    2         4  57.78  8.170  58194    65385     0.348     228.9    9.40
    2         5  57.56  7.823  60771    67280     0.297     276.2    8.01
    2         6  57.36  7.526  63155    68958     0.251     334.3    6.78

One vessel of each stage (new, warmest)
stage  membrane   feed   feed   feed  surface  permeate  permeate    flux
                   bar   m³/h   mg/L     mg/L      m³/h      mg/L  L/m²/h
    1         1  44.53  9.259  36000    42105     0.662     145.0   17.90
    1         2  44.29  8.597  38762    44510     0.560     181.4   15.12
    1         3  44.07  8.038  41448    46717     0.466     228.5   12.58
    1         4  43.88  7.572  43982    48687     0.382     290.0   10.33
    1         5  43.71  7.190  46304    50401     0.310     369.9    8.37
    1         6  43.55  6.880  48371    51861     0.248     473.6    6.71
    2         1  55.10  9.474  50165    57590     0.593     221.3   16.04
    2         2  54.85  8.881  53502    60110     0.483     283.8   13.04
    2         3  54.62  8.398  56560    62280     0.387     366.3   10.46
    2         4  54.41  8.011  59274    64104     0.307     475.0    8.29
    2         5  54.21  7.705  61615    65609     0.241     617.4    6.51
    2         6  54.03  7.464  63584    66836     0.188     802.2    5.09

One vessel of each stage (aged, coldest)
stage  membrane   feed   feed   feed  surface  permeate  permeate    flux
                   bar   m³/h   mg/L     mg/L      m³/h      mg/L  L/m²/h
    1         1  51.54  9.259  36000    42624     0.541     129.7   14.62
    1         2  51.20  8.718  38225    44833     0.493     149.5   13.33
    1         3  50.90  8.225  40507    47028     0.446     173.2   12.06
    1         4  50.62  7.779  42821    49179     0.401     201.6   10.83
    1         5  50.37  7.378  45136    51257     0.357     235.7    9.65
    1         6  50.14  7.021  47420    53234     0.316     276.7    8.53
    2         1  61.63  9.579  49640    58051     0.512     186.5   13.84
    2         2  61.27  9.067  52433    60556     0.457     218.0   12.34
    2         3  60.94  8.610  55202    62943     0.404     255.9   10.92
    2         4  60.64  8.206  57908    65183     0.355     301.7    9.59
    2         5  60.37  7.852  60511    67255     0.309     357.1    8.35
    2         6  60.11  7.543  62976    69145     0.267     424.1    7.23

One vessel of each stage (aged, warmest)
stage  membrane   feed   feed   feed  surface  permeate  permeate    flux
                   bar   m³/h   mg/L     mg/L      m³/h      mg/L  L/m²/h
    1         1  46.53  9.259  36000    41697     0.624     205.6   16.86
    1         2  46.22  8.636  38585    44062     0.541     250.4   14.61
    1         3  45.95  8.095  41145    46300     0.463     307.1   12.51
    1         4  45.71  7.632  43622    48367     0.391     379.0   10.58
    1         5  45.49  7.241  45959    50234     0.327     470.1    8.84
    1         6  45.29  6.914  48111    51886     0.271     585.3    7.32
    2         1  56.80  9.490  50049    57017     0.563     311.1   15.22
    2         2  56.48  8.927  53187    59556     0.472     387.5   12.75
    2         3  56.20  8.455  56134    61822     0.391     485.3   10.56
    2         4  55.93  8.064  58829    63799     0.320     610.6    8.64
    2         5  55.69  7.744  61234    65493     0.260     770.4    7.02
    2         6  55.46  7.485  63331    66925     0.210     972.7    5.66
