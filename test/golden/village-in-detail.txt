This arrangement passes with the least energy.

Stage 1: 4 vessels of 4 membranes
Stage 2: 2 vessels of 4 membranes, after a boost of 4.1 bar
Makes 240.0 m³/day from 545.5 m³/day of feed, at 44.0% recovery

New membranes:  2.181 kWh/m³, product up to 305.9 mg/L
Aged membranes: 2.273 kWh/m³, product up to 407.7 mg/L
Mean energy:    2.227 kWh/m³

                        new, coldest  new, warmest  aged, coldest  aged, warmest
water, °C                       12.0          28.0           12.0           28.0
stage 1 pressure, bar          52.69         49.25          55.75          50.84
stage 2 pressure, bar          56.15         52.76          59.12          54.27
product salinity, mg/L         166.5         305.9          222.9          407.7
brine salinity, mg/L           64155         64045          64111          63965
intake pump, kW                  3.2           3.2            3.2            3.2
high-pressure pump, kW          17.0          15.9           18.0           16.4
booster pumps, kW                2.3           2.1            2.5            2.2
energy, kWh/m³                 2.246         2.116          2.364          2.182

                        limit           worst      where
feed flow, m³/h         at most 15      7.640  ok  stage 2, membrane 1, aged, coldest
brine flow, m³/h        at least 3.4    3.677  ok  stage 1, membrane 4, new, warmest
permeate flow, m³/h     at most 1.2     0.748  ok  stage 1, membrane 1, new, warmest
recovery, %             at most 15     13.165  ok  stage 1, membrane 1, new, warmest
feed pressure, bar      at most 83     59.116  ok  stage 2, membrane 1, aged, coldest
pressure drop, bar      at most 1       0.243  ok  stage 2, membrane 1, aged, coldest
outlet pressure, bar    at least 0.5   48.957  ok  stage 1, membrane 4, new, warmest
driving pressure, bar   at least 0     11.376  ok  stage 2, new, warmest
pipe pressure, bar      at least 0     48.657  ok  stage 1, new, warmest
product flow, m³/day    exactly 240   240.000  ok
product salinity, mg/L  at most 500   407.697  ok  aged, warmest
membranes in all        at most 24         24  ok

One vessel of each stage (new, coldest)
stage  membrane   feed   feed   feed  surface  permeate  permeate    flux
                   bar   m³/h   mg/L     mg/L      m³/h      mg/L  L/m²/h
    1         1  52.69  5.682  36000    46911     0.618      92.6   16.70
    1         2  52.58  5.064  40381    51200     0.517     120.7   13.98
    1         3  52.49  4.547  44960    55255     0.421     159.8   11.39
    1         4  52.41  4.125  49536    58912     0.335     214.3    9.05
    2         1  56.15  7.581  53892    61688     0.384     195.5   10.39
    2         2  55.96  7.197  56760    63892     0.327     237.9    8.84
    2         3  55.78  6.870  59451    65860     0.276     290.6    7.45
    2         4  55.62  6.594  61925    67588     0.231     356.5    6.23

One vessel of each stage (new, warmest)
stage  membrane   feed   feed   feed  surface  permeate  permeate    flux
                   bar   m³/h   mg/L     mg/L      m³/h      mg/L  L/m²/h
    1         1  49.25  5.682  36000    46163     0.748     140.8   20.22
    1         2  49.15  4.934  41437    50834     0.564     205.5   15.24
    1         3  49.08  4.370  46758    54804     0.408     306.0   11.02
    1         4  49.01  3.962  51539    57955     0.285     461.7    7.70
    2         1  52.76  7.354  55498    60980     0.348     398.8    9.40
    2         2  52.59  7.006  58232    62792     0.271     525.8    7.33
    2         3  52.44  6.735  60555    64268     0.210     693.9    5.67
    2         4  52.30  6.526  62479    65461     0.162     912.7    4.38

One vessel of each stage (aged, coldest)
stage  membrane   feed   feed   feed  surface  permeate  permeate    flux
                   bar   m³/h   mg/L     mg/L      m³/h      mg/L  L/m²/h
    1         1  55.75  5.682  36000    46199     0.585     130.0   15.80
    1         2  55.61  5.097  40114    50467     0.504     164.7   13.62
    1         3  55.49  4.593  44496    54665     0.424     211.7   11.47
    1         4  55.40  4.169  49005    58629     0.349     275.8    9.44
    2         1  59.12  7.640  53459    61273     0.391     257.8   10.56
    2         2  58.87  7.249  56325    63658     0.340     307.3    9.19
    2         3  58.65  6.909  59083    65857     0.294     367.9    7.94
    2         4  58.45  6.615  61690    67852     0.251     442.2    6.80

One vessel of each stage (aged, warmest)
stage  membrane   feed   feed   feed  surface  permeate  permeate    flux
                   bar   m³/h   mg/L     mg/L      m³/h      mg/L  L/m²/h
    1         1  50.84  5.682  36000    45241     0.693     201.0   18.72
    1         2  50.72  4.989  40970    49831     0.548     279.6   14.80
    1         3  50.62  4.442  45987    53969     0.417     396.7   11.28
    1         4  50.54  4.024  50715    57473     0.308     570.9    8.32
    2         1  54.27  7.432  54871    60428     0.360     514.8    9.72
    2         2  54.06  7.073  57635    62440     0.291     657.1    7.85
    2         3  53.87  6.782  60076    64148     0.233     840.3    6.29
    2         4  53.68  6.549  62182    65580     0.186    1073.4    5.02

The best that passes for each number of stages
vessels  per vessel  boosts, bar  recovery, %  membranes  kWh/m³
4 + 2             4          4.1         44.0         24   2.227
3                 5         none         44.0         15   2.542
