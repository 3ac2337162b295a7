# Reviews

## 2027-01-09, at d96b855

### Bug: `design` can recommend up to 1.4% more energy than the least
Rule 4 in NOTES.md says that no arrangement that passes uses noticeably less energy, which the
tickets put at 0.1%. Each plant below is examples/town.json without `pressure_exchanger_percent`,
and with these changes:

| | A | B | C |
|-|-|-|-|
| `feed.salinity_mg_l` | 6200 | 7400 | 3800 |
| `product.flow_m3_day` | 130 | 200 | 160 |
| `product.max_salinity_mg_l` | 500 | 500 | 1000 |
| `membrane.water_permeability_lmh_bar` | 3.1 | 4 | 3.1 |
| `membrane.salt_permeability_lmh` | 0.19 | 0.28 | 0.26 |
| `membrane.pressure_drop_bar` | 0.3 | 0.3 | 0.37 |
| `limits.min_brine_m3_h` | 2 | 3.4 | 1.7 |
| `pumps.high_pressure_percent` | 86 | 86 | 82 |
| `pumps.booster_percent` | 60 | 70 | 60 |
| `site.intake_bar` | 3.9 | 2.5 | 2.6 |
| `site.piping_bar` | 0.79 | 1.2 | 1.1 |
| `search.max_stages` | 3 | 3 | 2 |

For each, `design` says "This arrangement passes with the least energy", but `check` passes a better
one that's within the same bounds. The right answer is that one, or one within 0.1% of it or better.

| | `design` recommends | `check` passes | Miss |
|-|-|-|-|
| A | 2 + 1 vessels of 7, 3.4 bar, 65.2%: 0.878 kWh/m³ | `--vessels 2 --vessels 1 --boost 0.1 --per-vessel 8 --recovery 58.7`: 0.866 | 1.4% |
| B | 2 + 1 vessels of 7, 5.2 bar, 61.4%: 0.995 kWh/m³ | `--vessels 2 --vessels 1 --per-vessel 7 --recovery 56.2`: 0.988 | 0.7% |
| C | 3 + 2 vessels of 8, 2.0 bar, 64.6%: 0.581 kWh/m³ | `--vessels 3 --vessels 2 --boost 2.5 --per-vessel 8 --recovery 66.2`: 0.578 | 0.5% |

In A and B, `design` finds the better one itself once `max_boost_bar` is cut to 1. In B, the worse
one also needs a booster that the better one does without. README.md named a gap like this, but said
that it hadn't been seen in a recommendation. It's rare: five misses of over 0.2% in about 2,600
random plants, half of them drawn near these. All five were small brackish plants under plain
`design`, and every recommendation kept its limits.

### For the owner to decide
- **Should `check --temperature` judge that day alone?** It's the open question in NOTES.md. Give
  the example a `max_energy_kwh_m3` of 2.3, and check `--vessels 60 --per-vessel 7 --recovery 42
  --temperature 28`. Every row is ok, but it's REJECTED with exit code 1, since the year's mean is
  2.330. A note says that the year is why. The ticket judges "in water at that temperature", so a
  script that reads only the exit code would blame the day.
- **Should a design keep a margin for the model's error?** Solving a membrane in one piece
  understates the first membrane's flow, which is the unsafe side of its limits. Give the example a
  `water_permeability_lmh_bar` of 3 and a `warmest_c` of 35. `--cheapest` then has that membrane at
  1.197 m³/h and 14.995%, against limits of 1.2 and 15. Finely sliced, at the same output, it's at
  1.205 and 15.10%.
- **Is a minute or two acceptable?** The example with `max_stages` 5 and `--cheapest` took 62 s, and
  one tightly limited plant of three stages took 109 s. README.md warns of both kinds.

Limits between the coldest and the warmest water are already settled. The worst that I saw there was
a brine flow 0.25% below both extremes', which is within README.md's warning.

### Tried, with nothing else found
- The search against a separate evolutionary one, with each win confirmed by `check`: sea and
  brackish water, both goals, up to four stages, fixed recoveries, budgets, energy ceilings, and
  limits drawn tightly around a known arrangement. Also 33 edits of the example, up to five stages.
  That search's model was ported from this one, so it doesn't check the physics.
- `--temperature`: both ends, about 30 odd spellings, twice, with `design`, ties between new and
  aged, and a sweep of the year's water on 1,500 arrangements.
- Plant files that are empty, cut short, doubled, nested, linked, in UTF-16 or with a byte order
  mark, or that have repeated names, nulls and wrong types. The program piped into itself. Absurd
  arrangements.

## 2027-01-09, second review, at 404b9cb
All three bugs showed up with a `max_membranes` that's barely enough. Each plant is
examples/town.json with the changes that are listed. Every recommendation kept its limits.

### Bug 1: "the least" can be 7% more energy, or 17% more cost, than the least
Rule 4 in NOTES.md allows about 0.1%. This goes beyond the first review's bug, and beyond the 1.4%
that README.md owns up to: it's also in seawater, in large plants, with one stage, and with
`--cheapest`.

| | D | E | F | G |
|-|-|-|-|-|
| `feed.salinity_mg_l` | 10500 | 15000 | 45000 | 36000 |
| `feed.coldest_c`, `warmest_c` | 12, 28 | 12, 28 | 20, 24 | 20, 24 |
| `product.flow_m3_day` | 260 | 8000 | 9500 | 5500 |
| `membrane.water_permeability_lmh_bar` | 1.25 | 1.25 | 2.4 | 1.25 |
| `membrane.pressure_drop_bar` | 0.3 | 0.3 | 0.1 | 0.1 |
| `limits.max_pressure_bar` | 54 | 83 | 83 | 83 |
| `pumps.pressure_exchanger_percent` | 95 | left out | left out | left out |
| `search.max_stages` | 1 | 2 | 2 | 3 |
| `search.min_recovery_percent` | 10 | 20 | 20 | 20 |
| `search.max_membranes` | 10 | 278 | 330 | 191 |

The right answer is the one that `check` passes, which is within the same bounds, or one within 0.1%
of it or better. Figures are kWh/m³, and then the cost per m³.

| | `design` recommends | `check` passes | Miss |
|-|-|-|-|
| D | 10 vessels of 1, 13.2%: 3.010, 0.9899 | `--vessels 5 --per-vessel 2 --recovery 16.3`: 2.812, 0.8495 | 7.0% |
| E | 153 + 125 of 1, 2.7 bar, 24.8%: 7.441, 1.2312 | `--vessels 155 --vessels 123 --boost 2.9 --per-vessel 1 --recovery 26.8`: 6.941, 1.1497 | 7.2% |
| F | 183 + 147 of 1, 7.2 bar, 24.3%: 9.834, 1.5278 | `--vessels 186 --vessels 144 --boost 8.1 --per-vessel 1 --recovery 26.6`: 9.220, 1.4291 | 6.7% |
| G | 107 + 84 of 1, 5.4 bar, 24.0%: 10.486, 1.6145 | `--vessels 110 --vessels 81 --boost 5.6 --per-vessel 1 --recovery 25.5`: 9.981, 1.5362 | 5.1% |

In D and F, `--cheapest` recommends the same worse arrangement "at the least cost", and misses by
16.5% and 6.9%. In E and G, `--cheapest` finds the better one, so it uses less energy than plain
`design`'s "least". Of about 2,300 two-stage plants on the smallest budget that `design` could meet,
12 missed by over 0.3%.

### Bug 2: `design` finds nothing, though an arrangement passes
Set `feed.salinity_mg_l` to 2000, `product.flow_m3_day` to 1360, `limits.max_pressure_bar` to 45,
`search.min_recovery_percent` to 10 (its default) and `search.max_membranes` to 53.

`check --vessels 53 --per-vessel 1 --recovery 11.4` passes, as does every recovery from 10.0 to
11.4. So `design` should recommend an arrangement, and exit with 0. With or without `--cheapest`, it
says "No arrangement was found that passes", shows those same vessels at 11.7% and 45.003 bar, and
exits with 1. The engineer would conclude that her budget or her pressure limit has to give.

README.md says that finding an arrangement is only tested, but names no such failure. I saw it 13
times in about 44,000 one-stage plants that were drawn to be like this one, with the budget exact
and the pressure limit rounded up to a whole bar.

### Bug 3: `design` can recommend an arrangement that isn't the best, without a warning
Set `feed.salinity_mg_l` to 6500, `product.flow_m3_day` to 320,
`membrane.water_permeability_lmh_bar` to 2, `limits.max_permeate_m3_h` to 1.8,
`limits.max_pressure_bar` to 44, `search.min_recovery_percent` to 10 and `search.max_membranes` to 9.

With or without `--cheapest`, `design` prints "This arrangement passes." and exits with 0, for 9
vessels of 1 at 10.1%: 3.263 kWh/m³, and 1.1579 per m³. But `check --vessels 9 --per-vessel 1
--recovery 10.9` passes at 3.078 and 1.0850, so by rule 4 the answer should be at least that good.
It misses by 6.0% on energy and 6.7% on cost. The only signs are that the first line lacks "with the
least energy" or "at the least cost", and that there's no list for each number of stages. README.md
doesn't describe this kind of answer.

### For the owner to decide
- **The margin for the model's error,** which the first review asked about, would have to be more
  than its 0.7%. In a separately written sliced model, the worst of 1,057 recommendations had a
  membrane 1.7% past its limit on permeate or recovery. That was 21 m³/day from 59,000 mg/L, and the
  next worst plant was 1.4% past.

### Tried, with nothing else found
- Both goals on 720 random plants, including hypersaline and nearly fresh feeds, small membranes,
  back pressure, no pressure drop, up to 12 to a vessel, the widest bounds, and prices of 0. The
  slowest search took 79 s.
- The 1,057 recommendations from those. `check` reprints each one exactly, and none broke a limit at
  a whole degree between its coldest and warmest water. Each bill agrees with README.md's formula,
  given the printed energy and pump sizes. In the sliced model, feed pressures were within 1%, and
  no product was over its target. That model shares this one's formulas for seawater and crossflow.
- About 5,100 plants with a budget, limits or a ceiling drawn tightly around a known arrangement.
  One of them led to bug 1.
- About 1,400 searches with up to six numbers at the very ends of their ranges: no panic or hang.
- About 35 odd spellings and combinations of `--vessels`, `--per-vessel`, `--recovery` and `--boost`.
