# desal

Sizes a seawater reverse osmosis plant. It solves each membrane in turn, with the salty layer at its
surface, and searches stage layouts, recovery and pressures for the arrangement that meets a
drinking water target with the least energy, or at the least cost. Every membrane and every stage
has to keep its limits in four conditions: new and aged, in the coldest and the warmest water.

    stet build -o desal
    ./desal example > plant.json    # then put in your own numbers
    ./desal design plant.json
    ./desal design plant.json --cheapest
    ./desal check plant.json --vessels 50 --vessels 35 --boost 12 --per-vessel 6 --recovery 45
    ./desal check plant.json --vessels 60 --per-vessel 7 --recovery 42 --temperature 19

`design` usually takes a few seconds, and on an awkward plant a minute or two. More than three
stages, tight limits, a target that's out of reach, or fresher water with pipes that lose much all
make it slower, and `--cheapest` takes up to about twice as long. The report of plain `design`
begins:

    This arrangement passes with the least energy.

    Stage 1: 126 vessels of 3 membranes
    Stage 2: 99 vessels of 3 membranes, after a boost of 3.2 bar
    Makes 5000.0 m³/day from 13812.2 m³/day of feed, at 36.2% recovery

    New membranes:  2.043 kWh/m³, product up to 374.1 mg/L
    Aged membranes: 2.111 kWh/m³, product up to 499.7 mg/L
    Mean energy:    2.077 kWh/m³
    Cost of water:  0.5395 per m³

Then come the pressures, quality and power in each condition, the membrane or stage that's nearest
to each limit, a table of costs if you gave prices, and the best arrangement for each number of
stages. If nothing passes, it shows a near miss and what that breaks. `check` reports on an
arrangement of your own. Add `--detail` to either to list every membrane, and give `-` as the file
to read standard input.

The exit code is 0 if the arrangement passes, 1 if it doesn't or none was found, 2 for a mistake in
the input, and 3 if the output couldn't be written.

## In today's water
`check --temperature C` solves and judges your arrangement in water at that temperature, from -2 to
50 °C, whatever the plant file's are. Output, recovery and boosts stay as you gave them, and the feed
pressure is whatever makes the water. The report has two columns, `new` and `aged`, and the table of
limits gives the worst of the two. Mean energy and costs are figures for a whole year, so they're
left out, and one day's energy isn't held to the ceiling.

**A mild day doesn't excuse the rest of the year.** An arrangement that plain `check` rejects is
rejected with `--temperature` too. If it breaks nothing in that water, every row is ok, and a note
under the verdict says so.

## The plant file
Names end in their units, where `lmh` is liters per m² per hour. Pressures are above atmospheric.

| Section | Holds |
|-|-|
| `feed` | The salinity, and the coldest and warmest temperatures. |
| `product` | The water required, and the most salt that it may have. |
| `membrane` | One new membrane at 25 °C: its area, and its water and salt permeabilities (A and B). Its mass transfer coefficient and pressure drop are with 10 m³/h along it. `water_percent_per_c` and `salt_percent_per_c` are how much A and B rise for each degree, 3 and 4 if left out. |
| `limits` | What each single membrane has to keep to. Its outlet also has to stay at or above `permeate_bar`. |
| `aging` | How much A falls, and B and the pressure drop rise, by the end of a membrane's life. |
| `pumps` | Efficiencies, with the motors. Leave out `pressure_exchanger_percent` if the brine's energy isn't recovered. |
| `site` | The pressure spent on intake and filters, lost in the pipes after each stage, and held on the fresh side. |
| `search` | Optional bounds: `max_stages` (3), `max_per_vessel` (8), `min_recovery_percent` (10), `max_recovery_percent` (90), `max_boost_bar` (30), `max_membranes` (none) and `max_energy_kwh_m3` (none). The last is a ceiling on the unrounded mean energy, and exactly on it passes. |
| `costs` | Optional prices, which `--cheapest` needs. They're described below. |

Each stage has two limits of its own, which are judged exactly:

- Its **driving pressure** is at least 0, or else the stage is idle. That's its feed pressure after
  any boost, less `permeate_bar`, less any amount by which its feed's osmotic pressure exceeds that
  of water at `max_salinity_mg_l`.
- Its **pipe pressure** is at least 0, in the last stage too. That's its outlet pressure less
  `piping_bar`, before any boost.

Plain `design` counts only energy, whatever the prices, so its answer has many lightly loaded
membranes unless you set `max_membranes`. Either kind of answer sits right at its limits, so put any
margin that you want into them.

**Designs keep no hidden margin for the model's error.** A membrane has been seen 1.7% past its
limit on permeate or recovery when finely sliced, so set `max_permeate_m3_h` and
`max_recovery_percent` 2% lower than the maker's figures.

**Without `--temperature`, limits are judged in the coldest and the warmest water alone.** A design
that sits on a flow or recovery limit can go about 1% past it at a temperature in between, and
`check --temperature` then rejects it in that water.

The model is solution-diffusion with film theory, for total salt alone. It leaves out boron,
scaling, and the salt that a pressure exchanger mixes into the feed. Confirm a design with the
membrane's maker.

## The cost of water
Prices are in any one currency, from 0 to 1,000,000,000,000. Everything in `costs` is needed, except
the exchanger's price where there's no exchanger.

| Name | Is |
|-|-|
| `electricity_per_kwh` | Paid on the mean energy. |
| `treatment_per_m3` | Paid on all the feed. |
| `intake_per_m3_day` | Paid once, on the daily feed. |
| `exchanger_per_m3_day` | Paid once, on the daily brine, if there's a pressure exchanger. |
| `vessel_each`, `membrane_each` | The price of one. |
| `pump_each`, `pump_per_kw` | A pump costs the first, plus the second times its size. |
| `membrane_life_years`, `plant_life_years` | 1 to 100. |
| `interest_percent` | 0 to 100. |
| `running_days` | Days a year at full output, 1 to 366. |

Every plant buys an intake pump and a high-pressure pump. An exchanger always comes with its own
booster, and a later stage buys one only if its boost is above 0. A pump's size is the most power
that it draws in any of the four conditions.

Each purchase is repaid yearly at its price × i / (1 − (1 + i)^−n), or at price / n with no interest.
For membranes n is their life, and for everything else the plant's. The cost of water is those
repayments and a year's electricity and treatment, over a year's product. Figures are rounded only
for printing, so a total may differ slightly from its rows.

## What's proved, and what isn't
The proofs are about the figures that the program computes, in runs that finish. They don't show
that those figures match a real plant, or rule out a crash or an endless search. Reading your file
and options, and writing the figures out as text, are only tested.

**Proved:**
- **The verdict.** An arrangement is accepted exactly when it's within `max_membranes` and the
  energy ceiling, and all of this holds in each of the four conditions:
  - Every membrane keeps every limit, with its flows judged to one part in ten million.
  - No stage is idle, and no stage's pipe is below atmospheric pressure.
  - The plant makes the water required (or up to 0.01% more), no saltier than the target.

  With `--temperature`, those three also have to hold in that water, new and aged. Prices never
  change the verdict. The formulas for osmotic pressure and for the mean energy are only tested.
- **What's paid for.** The bill has exactly one charge for each thing that the arrangement needs,
  and no other. Each pump is big enough for the power that it draws in all four conditions, unless
  that power can't be computed. Working out that power, the other amounts and the money is only
  tested.
- **What's solved.** The four conditions are your coldest and warmest water, each with new membranes
  and with ones aged by your percentages. `--temperature` solves new and aged membranes at exactly
  that temperature. The solver uses the arrangement's own vessels, boosts and recovery, and follows
  your seawater through every membrane of every stage. The water that a membrane doesn't pass is its
  brine. One membrane's equations, and adding up the permeates into the product, are only tested.
- **The marks.** The table of limits has a BROKEN row exactly when the arrangement is rejected. With
  `--temperature`, it has one exactly when the arrangement fails in that water or is over
  `max_membranes`. Any other rejection then has the note about the year.
- **The worst readings.** For a limit on membranes or stages, "worst" is the reading of one of them,
  and no other is worse. For a stage's driving and pipe pressures, it's proved whether the reading
  is below 0, but its size is only tested. So is the place that any row names.
- **The bounds.** Every arrangement that `design` prints, a near miss too, keeps to the bounds on
  stages, vessel length, recovery and boost. A near miss may break `max_membranes` or the energy
  ceiling, and is always rejected.
- **The recommendation** is the best of those that `design` lists, by energy or, with `--cheapest`,
  by cost. Whenever `design` exits with 0, it makes a recommendation and gives the list. That nothing
  better exists is only tested (see below).
- **The exit code.** The first lines and the exit code are the verdict on the arrangement in the
  report, unless the output is lost. For `check`, that's the arrangement that you gave. If the plant
  file is refused, or has no prices for `--cheapest`, there's no report and the code is 2.

**Checked on every run:** each arrangement that `design` recommends or lists goes through the
verdict before it's printed, and the program stops if one fails. Whole vessels, one length of
vessel, no boost before the first stage and the ranges of the input are enforced by types.

**Only tested:**
- **The physics.** Nothing was compared with a real plant. Osmotic pressure is within 2.5% of a
  published formula. Water and salt balance, and energy is never below the least work of separation,
  on plants drawn from the whole of the input's ranges.
- **Solving a membrane in one piece,** against a finely sliced model. It errs toward less and
  saltier water. The example's best design is within 0.2%, and the best for a dozen other plants
  within 1.5%. A single membrane is within 1.5% if it's the example's, and 5% with other likely
  properties. That's with a feed of 3.4 to 15 m³/h, at least 3 bar above osmotic pressure, and up to
  15% recovery. Those figures are for water up to 28 °C for the example, and 36 °C for the others.
  The error grows with heat, and a single membrane is within 10% at any temperature up to 50 °C.
  Less water isn't always the safe side: a membrane that's reported just within its limit on
  permeate or recovery can be past it when sliced, by 1.7% in the worst of 1,057 designs.
- **The cost of water,** against a plain model at random prices.
- **The report's text and numbers,** including that `check` reads back the settings as they're
  printed, and that a day's report leaves out the year's figures.
- **That a mistake in the input is refused by name,** for each number in the plant file, for
  any unknown name, and for `--temperature`.
- **That the search finds the least energy or cost,** or finds an arrangement whenever there is one.
  It aims to be within 0.1%. After a first try, it splits up all that your bounds allow, and gives up
  a part only if several starts lead to nothing better there. On small plants it's compared with
  trying every arrangement: every recovery for one stage, and narrower bounds for two or three. It's
  tried on plants that have two valleys, and on ones that are built around an arrangement that's
  known to pass, with the budget, the limits or the ceiling exactly on it. On 140 random plants of
  up to three stages, a separate, evolutionary search doesn't beat it by more than 0.1%, on energy,
  or on cost at random prices and energy ceilings. Four and five stages aren't compared.

  **It could still miss,** since every start may lead past a small allowed place. That's likeliest
  with under ten vessels in a stage, and several limits exactly on one arrangement. No miss of over
  0.1% has been seen with this search, in about 9,900 plants that were built around a known
  arrangement and 600 more, mostly small or on a tight budget, against the evolutionary search.

`stet prove --thorough` and `stet test --thorough --scripts` check all of that but those one-off
trials and the comparison on 140 plants. That and the largest search are slow, so run them by hand
after changing the search:

    stet build slow/rival.stet -o tmp/rival && tmp/rival && tmp/rival --cheapest
    stet build -o desal && PROGRAM=./desal slow/largest.sh
