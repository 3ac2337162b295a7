This arrangement passes.

Stage 1: 50 vessels of 6 membranes
Stage 2: 35 vessels of 6 membranes, after a boost of 12.0 bar
Makes 5000.0 m³/day from 11111.1 m³/day of feed, at 45.0% recovery

New membranes:  2.468 kWh/m³, product up to 298.4 mg/L
Aged membranes: 2.556 kWh/m³, product up to 399.9 mg/L
Mean energy:    2.512 kWh/m³

                        new, coldest  new, warmest  aged, coldest  aged, warmest
water, °C                       12.0          28.0           12.0           28.0
stage 1 pressure, bar          47.97         44.33          51.37          46.34
stage 2 pressure, bar          58.69         55.20          61.77          56.91
product salinity, mg/L         163.0         298.4          219.1          399.9
brine salinity, mg/L           65321         65210          65275          65127
intake pump, kW                 64.3          64.3           64.3           64.3
high-pressure pump, kW         322.8         298.3          345.7          311.8
booster pumps, kW              140.0         138.7          140.0          138.8
energy, kWh/m³                 2.530         2.406          2.640          2.472

                        limit           worst      where
feed flow, m³/h         at most 15      9.600  ok  stage 2, membrane 1, aged, coldest
brine flow, m³/h        at least 3.4    6.657  ok  stage 1, membrane 6, new, warmest
permeate flow, m³/h     at most 1.2     0.655  ok  stage 1, membrane 1, new, warmest
recovery, %             at most 15      7.075  ok  stage 1, membrane 1, new, warmest
feed pressure, bar      at most 83     61.765  ok  stage 2, membrane 1, aged, coldest
pressure drop, bar      at most 1       0.361  ok  stage 2, membrane 1, aged, coldest
outlet pressure, bar    at least 0.5   43.198  ok  stage 1, membrane 6, new, warmest
product salinity, mg/L  at most 500   399.939  ok  aged, warmest
membranes in all        none              510  ok

One vessel of each stage (new, coldest)
stage  membrane   feed   feed   feed  surface  permeate  permeate    flux
                   bar   m³/h   mg/L     mg/L      m³/h      mg/L  L/m²/h
    1         1  47.97  9.259  36000    42874     0.558      93.6   15.09
    1         2  47.71  8.701  38304    45066     0.501     109.6   13.54
    1         3  47.46  8.200  40639    47198     0.446     129.0   12.05
    1         4  47.24  7.754  42968    49238     0.393     152.6   10.62
    1         5  47.04  7.361  45254    51158     0.344     181.3    9.29
    1         6  46.86  7.017  47461    52936     0.298     216.4    8.05
    2         1  58.69  9.599  49554    58433     0.539     132.3   14.55
    2         2  58.41  9.061  52492    60931     0.471     157.5   12.74
    2         3  58.14  8.589  55364    63257     0.409     188.5   11.05
    2         4  57.91  8.180  58123    65386     0.352     226.5    9.50
    2         5  57.68  7.829  60724    67302     0.300     273.2    8.10
    2         6  57.48  7.529  63131    69000     0.254     330.8    6.86

One vessel of each stage (new, warmest)
stage  membrane   feed   feed   feed  surface  permeate  permeate    flux
                   bar   m³/h   mg/L     mg/L      m³/h      mg/L  L/m²/h
    1         1  44.33  9.259  36000    42032     0.655     146.4   17.71
    1         2  44.09  8.604  38730    44404     0.554     182.8   14.96
    1         3  43.87  8.050  41381    46580     0.461     230.1   12.46
    1         4  43.68  7.589  43881    48521     0.379     291.6   10.23
    1         5  43.51  7.211  46169    50210     0.307     371.5    8.30
    1         6  43.35  6.904  48206    51649     0.247     475.0    6.66
    2         1  55.20  9.510  49974    57479     0.603     217.5   16.29
    2         2  54.94  8.908  53341    60032     0.490     278.9   13.25
    2         3  54.71  8.417  56433    62234     0.393     360.0   10.63
    2         4  54.50  8.024  59182    64087     0.312     466.9    8.43
    2         5  54.31  7.712  61557    65616     0.245     607.2    6.62
    2         6  54.13  7.467  63557    66864     0.192     789.4    5.18

One vessel of each stage (aged, coldest)
stage  membrane   feed   feed   feed  surface  permeate  permeate    flux
                   bar   m³/h   mg/L     mg/L      m³/h      mg/L  L/m²/h
    1         1  51.37  9.259  36000    42579     0.537     130.3   14.53
    1         2  51.04  8.722  38211    44771     0.490     150.2   13.25
    1         3  50.73  8.232  40477    46947     0.444     174.0   11.99
    1         4  50.46  7.788  42772    49079     0.399     202.4   10.77
    1         5  50.21  7.389  45068    51138     0.355     236.4    9.60
    1         6  49.98  7.034  47332    53097     0.314     277.4    8.49
    2         1  61.77  9.600  49532    57993     0.516     184.7   13.96
    2         2  61.40  9.084  52338    60516     0.461     215.9   12.45
    2         3  61.08  8.623  55123    62922     0.408     253.6   11.02
    2         4  60.78  8.215  57847    65183     0.358     299.0    9.68
    2         5  60.50  7.857  60470    67274     0.312     353.9    8.43
    2         6  60.24  7.545  62955    69182     0.270     420.4    7.29

One vessel of each stage (aged, warmest)
stage  membrane   feed   feed   feed  surface  permeate  permeate    flux
                   bar   m³/h   mg/L     mg/L      m³/h      mg/L  L/m²/h
    1         1  46.34  9.259  36000    41640     0.618     207.2   16.70
    1         2  46.04  8.641  38560    43977     0.536     252.2   14.48
    1         3  45.77  8.105  41092    46187     0.459     309.0   12.40
    1         4  45.53  7.647  43539    48228     0.388     380.9   10.49
    1         5  45.30  7.258  45847    50071     0.325     472.0    8.78
    1         6  45.10  6.934  47973    51702     0.269     587.1    7.27
    2         1  56.91  9.521  49885    56916     0.571     306.5   15.43
    2         2  56.59  8.950  53047    59484     0.478     381.7   12.93
    2         3  56.30  8.472  56022    61777     0.396     478.2   10.71
    2         4  56.04  8.076  58746    63781     0.324     601.8    8.77
    2         5  55.79  7.751  61180    65499     0.263     759.5    7.12
    2         6  55.57  7.488  63306    66952     0.213     959.4    5.75
