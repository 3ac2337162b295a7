This arrangement passes.

Stage 1: 60 vessels of 7 membranes
Makes 5000.0 m³/day from 11904.8 m³/day of feed, at 42.0% recovery

New membranes:  4.513 kWh/m³, product up to 255.8 mg/L
Aged membranes: 4.736 kWh/m³, product up to 340.9 mg/L
Mean energy:    4.624 kWh/m³
Cost of water:  0.7125 per m³

                        new, coldest  new, warmest  aged, coldest  aged, warmest
water, °C                       12.0          28.0           12.0           28.0
stage 1 pressure, bar          56.68         52.08          60.44          54.12
product salinity, mg/L         139.9         255.8          187.2          340.9
brine salinity, mg/L           61968         61884          61933          61822
intake pump, kW                 68.9          68.9           68.9           68.9
high-pressure pump, kW         908.2         834.3          968.3          867.1
booster pumps, kW                0.0           0.0            0.0            0.0
energy, kWh/m³                 4.690         4.336          4.979          4.493

                        limit            worst      where
feed flow, m³/h         at most 15       8.267  ok  stage 1, membrane 1, new, coldest
brine flow, m³/h        at least 3.4     4.795  ok  stage 1, membrane 7, aged, coldest
permeate flow, m³/h     at most 1.2      0.911  ok  stage 1, membrane 1, new, warmest
recovery, %             at most 15      11.019  ok  stage 1, membrane 1, new, warmest
feed pressure, bar      at most 83      60.437  ok  stage 1, membrane 1, aged, coldest
pressure drop, bar      at most 1        0.270  ok  stage 1, membrane 1, aged, coldest
outlet pressure, bar    at least 0.5    51.205  ok  stage 1, membrane 7, new, warmest
driving pressure, bar   at least 0      25.633  ok  stage 1, new, warmest
pipe pressure, bar      at least 0      50.905  ok  stage 1, new, warmest
product flow, m³/day    exactly 5000  5000.000  ok
product salinity, mg/L  at most 500    340.939  ok  aged, warmest
membranes in all        none               420  ok

                         amount   to buy   a year  per m³
electricity, kWh/year   8439168           1012700  0.5549
treatment, m³/year      4345238            130357  0.0714
intake, m³/day          11904.8  1785714    71429  0.0391
vessels                      60   240000     9600  0.0053
membranes                   420   252000    56000  0.0307
intake pump, kW            68.9    51002     2040  0.0011
high-pressure pump, kW    968.3   455735    18229  0.0100
total                            2784451  1300355  0.7125

One vessel of each stage (new, coldest)
stage  membrane   feed   feed   feed  surface  permeate  permeate    flux
                   bar   m³/h   mg/L     mg/L      m³/h      mg/L  L/m²/h
    1         1  56.68  8.267  36000    46449     0.752      75.3   20.33
    1         2  56.47  7.515  39596    50181     0.661      92.6   17.86
    1         3  56.29  6.854  43405    53871     0.571     115.1   15.43
    1         4  56.13  6.283  47339    57408     0.485     144.4   13.10
    1         5  56.00  5.798  51283    60692     0.404     183.0   10.92
    1         6  55.88  5.394  55111    63646     0.331     233.8    8.96
    1         7  55.77  5.063  58704    66227     0.268     300.7    7.24

One vessel of each stage (new, warmest)
stage  membrane   feed   feed   feed  surface  permeate  permeate    flux
                   bar   m³/h   mg/L     mg/L      m³/h      mg/L  L/m²/h
    1         1  52.08  8.267  36000    45555     0.911     114.2   24.62
    1         2  51.88  7.356  40444    49695     0.743     152.7   20.07
    1         3  51.73  6.614  44968    53501     0.588     207.5   15.89
    1         4  51.59  6.026  49335    56823     0.453     285.8   12.24
    1         5  51.48  5.573  53320    59590     0.341     397.6    9.21
    1         6  51.38  5.232  56767    61812     0.252     556.1    6.82
    1         7  51.29  4.980  59613    63557     0.185     776.8    5.00

One vessel of each stage (aged, coldest)
stage  membrane   feed   feed   feed  surface  permeate  permeate    flux
                   bar   m³/h   mg/L     mg/L      m³/h      mg/L  L/m²/h
    1         1  60.44  8.267  36000    45740     0.709     106.2   19.16
    1         2  60.17  7.558  39367    49385     0.637     127.7   17.20
    1         3  59.94  6.922  42976    53090     0.563     155.0   15.22
    1         4  59.74  6.358  46769    56761     0.491     190.1   13.27
    1         5  59.57  5.867  50667    60300     0.421     235.3   11.38
    1         6  59.42  5.446  54566    63614     0.356     293.8    9.61
    1         7  59.28  5.091  58357    66634     0.296     369.6    7.99

One vessel of each stage (aged, warmest)
stage  membrane   feed   feed   feed  surface  permeate  permeate    flux
                   bar   m³/h   mg/L     mg/L      m³/h      mg/L  L/m²/h
    1         1  54.12  8.267  36000    44663     0.839     163.8   22.69
    1         2  53.88  7.428  40050    48640     0.709     211.2   19.15
    1         3  53.68  6.719  44251    52452     0.584     276.3   15.77
    1         4  53.51  6.136  48433    55949     0.469     366.2   12.68
    1         5  53.36  5.667  52412    59024     0.369     490.3    9.97
    1         6  53.23  5.298  56029    61631     0.285     661.0    7.70
    1         7  53.12  5.013  59177    63781     0.218     893.1    5.88
