# Reviews

## 2027-01-09, at d96b855

### Bug: `design` can recommend up to 1.4% more energy than the least
Rule 4 in NOTES.md says that no arrangement that passes uses noticeably less energy, which the
tickets put at 0.1%. Each plant below is examples/town.json without `pressure_exchanger_percent`,
and with these changes:

| | A | B | C |
|-|-|-|-|
| `feed.salinity_mg_l` | 6200 | 7400 | 3800 |
| `product.flow_m3_day` | 130 | 200 | 160 |
| `product.max_salinity_mg_l` | 500 | 500 | 1000 |
| `membrane.water_permeability_lmh_bar` | 3.1 | 4 | 3.1 |
| `membrane.salt_permeability_lmh` | 0.19 | 0.28 | 0.26 |
| `membrane.pressure_drop_bar` | 0.3 | 0.3 | 0.37 |
| `limits.min_brine_m3_h` | 2 | 3.4 | 1.7 |
| `pumps.high_pressure_percent` | 86 | 86 | 82 |
| `pumps.booster_percent` | 60 | 70 | 60 |
| `site.intake_bar` | 3.9 | 2.5 | 2.6 |
| `site.piping_bar` | 0.79 | 1.2 | 1.1 |
| `search.max_stages` | 3 | 3 | 2 |

For each, `design` says "This arrangement passes with the least energy", but `check` passes a better
one that's within the same bounds. The right answer is that one, or one within 0.1% of it or better.

| | `design` recommends | `check` passes | Miss |
|-|-|-|-|
| A | 2 + 1 vessels of 7, 3.4 bar, 65.2%: 0.878 kWh/m³ | `--vessels 2 --vessels 1 --boost 0.1 --per-vessel 8 --recovery 58.7`: 0.866 | 1.4% |
| B | 2 + 1 vessels of 7, 5.2 bar, 61.4%: 0.995 kWh/m³ | `--vessels 2 --vessels 1 --per-vessel 7 --recovery 56.2`: 0.988 | 0.7% |
| C | 3 + 2 vessels of 8, 2.0 bar, 64.6%: 0.581 kWh/m³ | `--vessels 3 --vessels 2 --boost 2.5 --per-vessel 8 --recovery 66.2`: 0.578 | 0.5% |

In A and B, `design` finds the better one itself once `max_boost_bar` is cut to 1. In B, the worse
one also needs a booster that the better one does without. README.md named a gap like this, but said
that it hadn't been seen in a recommendation. It's rare: five misses of over 0.2% in about 2,600
random plants, half of them drawn near these. All five were small brackish plants under plain
`design`, and every recommendation kept its limits.

### For the owner to decide
- **Should `check --temperature` judge that day alone?** It's the open question in NOTES.md. Give
  the example a `max_energy_kwh_m3` of 2.3, and check `--vessels 60 --per-vessel 7 --recovery 42
  --temperature 28`. Every row is ok, but it's REJECTED with exit code 1, since the year's mean is
  2.330. A note says that the year is why. The ticket judges "in water at that temperature", so a
  script that reads only the exit code would blame the day.
- **Should a design keep a margin for the model's error?** Solving a membrane in one piece
  understates the first membrane's flow, which is the unsafe side of its limits. Give the example a
  `water_permeability_lmh_bar` of 3 and a `warmest_c` of 35. `--cheapest` then has that membrane at
  1.197 m³/h and 14.995%, against limits of 1.2 and 15. Finely sliced, at the same output, it's at
  1.205 and 15.10%.
- **Is a minute or two acceptable?** The example with `max_stages` 5 and `--cheapest` took 62 s, and
  one tightly limited plant of three stages took 109 s. README.md warns of both kinds.

Limits between the coldest and the warmest water are already settled. The worst that I saw there was
a brine flow 0.25% below both extremes', which is within README.md's warning.

### Tried, with nothing else found
- The search against a separate evolutionary one, with each win confirmed by `check`: sea and
  brackish water, both goals, up to four stages, fixed recoveries, budgets, energy ceilings, and
  limits drawn tightly around a known arrangement. Also 33 edits of the example, up to five stages.
  That search's model was ported from this one, so it doesn't check the physics.
- `--temperature`: both ends, about 30 odd spellings, twice, with `design`, ties between new and
  aged, and a sweep of the year's water on 1,500 arrangements.
- Plant files that are empty, cut short, doubled, nested, linked, in UTF-16 or with a byte order
  mark, or that have repeated names, nulls and wrong types. The program piped into itself. Absurd
  arrangements.
