This arrangement passes.

Stage 1: 46 vessels of 6 membranes
Stage 2: 30 vessels of 6 membranes, after a boost of 8.0 bar
Makes 5000.0 m³/day from 10000.0 m³/day of feed, at 50.0% recovery

New membranes:  2.648 kWh/m³, product up to 97.9 mg/L
Aged membranes: 2.827 kWh/m³, product up to 131.4 mg/L

                          new   aged
water, °C                -1.5   -1.5
stage 1 pressure, bar   62.02  67.47
stage 2 pressure, bar   68.44  73.56
product salinity, mg/L   97.9  131.4
brine salinity, mg/L    71902  71869
intake pump, kW          57.9   57.9
high-pressure pump, kW  417.3  454.0
booster pumps, kW        76.5   77.0
energy, kWh/m³          2.648  2.827

                        limit            worst      where
feed flow, m³/h         at most 15       9.242  ok  stage 2, membrane 1, aged
brine flow, m³/h        at least 3.4     5.986  ok  stage 1, membrane 6, new
permeate flow, m³/h     at most 1.2      0.637  ok  stage 1, membrane 1, new
recovery, %             at most 15       7.032  ok  stage 1, membrane 1, new
feed pressure, bar      at most 83      73.556  ok  stage 2, membrane 1, aged
pressure drop, bar      at most 1        0.374  ok  stage 2, membrane 1, aged
outlet pressure, bar    at least 0.5    60.739  ok  stage 1, membrane 6, new
driving pressure, bar   at least 0      32.154  ok  stage 2, new
pipe pressure, bar      at least 0      60.439  ok  stage 1, new
product flow, m³/day    exactly 5000  5000.000  ok
product salinity, mg/L  at most 500    131.355  ok  aged
membranes in all        none               456  ok

One vessel of each stage (new)
stage  membrane   feed   feed   feed  surface  permeate  permeate    flux
                   bar   m³/h   mg/L     mg/L      m³/h      mg/L  L/m²/h
    1         1  62.02  9.058  36000    47458     0.637      53.6   17.21
    1         2  61.73  8.421  38719    50492     0.587      61.8   15.87
    1         3  61.48  7.834  41616    53590     0.537      71.8   14.51
    1         4  61.26  7.297  44673    56706     0.486      83.8   13.15
    1         5  61.07  6.811  47858    59790     0.437      98.4   11.80
    1         6  60.89  6.374  51130    62788     0.388     116.2   10.49
    2         1  68.44  9.178  54438    66936     0.483      99.7   13.05
    2         2  68.14  8.695  57455    69624     0.436     114.9   11.77
    2         3  67.87  8.260  60478    72196     0.390     132.9   10.55
    2         4  67.63  7.869  63471    74627     0.347     154.3    9.39
    2         5  67.40  7.522  66396    76894     0.307     179.6    8.31
    2         6  67.19  7.215  69217    78983     0.270     209.8    7.30

One vessel of each stage (aged)
stage  membrane   feed   feed   feed  surface  permeate  permeate    flux
                   bar   m³/h   mg/L     mg/L      m³/h      mg/L  L/m²/h
    1         1  67.47  9.058  36000    46852     0.608      74.7   16.44
    1         2  67.11  8.450  38587    49841     0.568      85.1   15.35
    1         3  66.80  7.882  41362    52945     0.527      97.5   14.24
    1         4  66.52  7.355  44317    56131     0.485     112.3   13.10
    1         5  66.27  6.870  47436    59359     0.442     130.1   11.96
    1         6  66.05  6.428  50692    62580     0.400     151.5   10.82
    2         1  73.56  9.242  54049    66313     0.480     134.0   12.97
    2         2  73.18  8.762  57003    69129     0.440     152.5   11.88
    2         3  72.84  8.322  60006    71883     0.400     174.2   10.81
    2         4  72.53  7.922  63027    74546     0.362     199.6    9.78
    2         5  72.24  7.560  66034    77092     0.325     229.6    8.79
    2         6  71.98  7.235  68992    79497     0.291     264.9    7.86
