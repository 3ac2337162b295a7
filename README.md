# desal

desal is a command for an engineer who is sizing a reverse osmosis plant to make drinking water from
seawater. You describe the water, the membranes and the pumps, and it finds the arrangement of
stages, vessels and pressures that meets your target with the least energy, or at the least cost. It
can also check an arrangement of your own.

It solves each membrane in turn, with the salty layer at its surface. Every membrane and every stage
has to keep its limits in four conditions: new and aged, in the coldest and the warmest water. An
arrangement's energy is the plain mean of those four.

## Designing a plant
These commands build the program, write the example's plant file, and design that plant:

    stet build -o desal
    ./desal example > plant.json
    ./desal design plant.json

The report begins like this:

    This arrangement passes with the least energy.

    Stage 1: 126 vessels of 3 membranes
    Stage 2: 99 vessels of 3 membranes, after a boost of 3.2 bar
    Makes 5000.0 m³/day from 13812.2 m³/day of feed, at 36.2% recovery

    New membranes:  2.043 kWh/m³, product up to 374.1 mg/L
    Aged membranes: 2.111 kWh/m³, product up to 499.7 mg/L
    Mean energy:    2.077 kWh/m³
    Cost of water:  0.5395 per m³

Then come the pressures, quality and power in each condition, the membrane or stage that's nearest
to each limit, a table of costs if you gave prices, and the best arrangement for each number of
stages. If nothing passes, the report shows a near miss and what that breaks.

To design your own plant, put your numbers in plant.json, which is [described
below](#the-plant-file). To seek the least cost of water, and not the least energy, run:

    ./desal design plant.json --cheapest

`design` usually takes a few seconds, and on an awkward plant a minute or two. More than three
stages, tight limits, a target that's out of reach, or fresher water with pipes that lose much all
make it slower, and `--cheapest` takes up to about twice as long.

## Checking an arrangement
`check` gives the same report for an arrangement of your own. Give `--vessels` once for each stage,
and `--boost`, in bar, once for each stage after the first or not at all:

    ./desal check plant.json --vessels 50 --vessels 35 --boost 12 --per-vessel 6 --recovery 45

With either `check` or `design`, add `--detail` to list every membrane, and give `-` as the file to
read standard input. The exit code is 0 if the arrangement passes, 1 if it doesn't or none was
found, 2 for a mistake in the input, and 3 if the output couldn't be written.

### In today's water
To see how an arrangement runs on one day, give that day's water temperature:

    ./desal check plant.json --vessels 60 --per-vessel 7 --recovery 42 --temperature 19

`--temperature` solves and judges your arrangement in water at that temperature, from -2 to 50 °C,
whatever the plant file's are. Output, recovery and boosts stay as you gave them, and the feed
pressure is whatever makes the water. The report has two columns, `new` and `aged`, and the table of
limits gives the worst of the two. Mean energy and costs are figures for a whole year, so they're
left out, and one day's energy isn't held to the ceiling.

**A mild day doesn't excuse the rest of the year.** An arrangement that plain `check` rejects is
rejected with `--temperature` too. If it breaks nothing in that water, every row is ok, and a note
under the verdict says so.

## Before you rely on a design
**Designs keep no hidden margin for the model's error.** Each membrane is solved in one piece, which
errs toward less and saltier water, and more so as the water gets hotter. Less water isn't always
the safe side. A membrane has been seen 1.7% past its limit on permeate or recovery when finely
sliced, so set `max_permeate_m3_h` and `max_recovery_percent` 2% lower than the maker's figures.

**An answer sits right at its limits,** so put any margin that you want into them. Plain `design`
counts only energy, whatever the prices, so its answer has many lightly loaded membranes unless you
set `max_membranes`.

**Without `--temperature`, limits are judged in the coldest and the warmest water alone.** A design
that sits on a flow or recovery limit can go about 1% past it at a temperature in between, and
`check --temperature` then rejects it in that water.

**The search could miss the best arrangement, or the only one.** It aims to be within 0.1% of the
best, and no worse miss has been seen, but every start that it tries may lead past a small allowed
place. That's likeliest with under ten vessels in a stage, and several limits exactly on one
arrangement. Its answers for four and five stages haven't been compared with any other search.

**Confirm a design with the membrane's maker.** Nothing here was compared with a real plant. The
model is solution-diffusion with film theory, for total salt alone. It leaves out boron, scaling,
and the salt that a pressure exchanger mixes into the feed.

## The plant file
The plant file is JSON. Its names end in their units, where `lmh` is liters per m² per hour.
Pressures are above atmospheric.

| Section | Holds |
|-|-|
| `feed` | The salinity, and the coldest and warmest temperatures. |
| `product` | The water required, and the most salt that it may have. |
| `membrane` | One new membrane at 25 °C: its area, and its water and salt permeabilities (A and B). Its mass transfer coefficient and pressure drop are with 10 m³/h along it. `water_percent_per_c` and `salt_percent_per_c` are how much A and B rise for each degree, 3 and 4 if left out. |
| `limits` | What each single membrane has to keep to. Its outlet also has to stay at or above `permeate_bar`. |
| `aging` | How much A falls, and B and the pressure drop rise, by the end of a membrane's life. |
| `pumps` | Efficiencies, with the motors. Leave out `pressure_exchanger_percent` if the brine's energy isn't recovered. |
| `site` | The pressure spent on intake and filters, lost in the pipes after each stage, and held on the fresh side. |
| `search` | Optional bounds: `max_stages` (3), `max_per_vessel` (8), `min_recovery_percent` (10), `max_recovery_percent` (90), `max_boost_bar` (30), `max_membranes` (none) and `max_energy_kwh_m3` (none). The last is a ceiling on the unrounded mean energy, and exactly on it passes. |
| `costs` | Optional prices, which `--cheapest` needs. They're described below. |

Each stage has two limits of its own, which are judged exactly:

- Its **driving pressure** is at least 0, or else the stage is idle. That's its feed pressure after
  any boost, less `permeate_bar`, less any amount by which its feed's osmotic pressure exceeds that
  of water at `max_salinity_mg_l`.
- Its **pipe pressure** is at least 0, in the last stage too. That's its outlet pressure less
  `piping_bar`, before any boost.

## The cost of water
Prices are in any one currency, from 0 to 1,000,000,000,000. Everything in `costs` is needed, except
the exchanger's price where there's no exchanger.

| Name | Is |
|-|-|
| `electricity_per_kwh` | Paid on the mean energy. |
| `treatment_per_m3` | Paid on all the feed. |
| `intake_per_m3_day` | Paid once, on the daily feed. |
| `exchanger_per_m3_day` | Paid once, on the daily brine, if there's a pressure exchanger. |
| `vessel_each`, `membrane_each` | The price of one. |
| `pump_each`, `pump_per_kw` | A pump costs the first, plus the second times its size. |
| `membrane_life_years`, `plant_life_years` | 1 to 100. |
| `interest_percent` | 0 to 100. |
| `running_days` | Days a year at full output, 1 to 366. |

Every plant buys an intake pump and a high-pressure pump. An exchanger always comes with its own
booster, and a later stage buys one only if its boost is above 0. A pump's size is the most power
that it draws in any of the four conditions.

Each purchase is repaid yearly at its price × i / (1 − (1 + i)^−n), or at price / n with no
interest. For membranes n is their life, and for everything else the plant's. The cost of water is
those repayments and a year's electricity and treatment, over a year's product. Figures are rounded
only for printing, so a total may differ slightly from its rows.

## What's proved, and what's only tested
In short, it's proved that an arrangement passes exactly when its computed figures keep your limits,
and that the report's first lines and the exit code give that verdict. The physics, the money, and
that the search finds the best arrangement are only tested.

The proofs are about runs that finish. They don't show that the figures match a real plant, or rule
out a crash or an endless search.

### Proved
- **The verdict.** An arrangement is accepted exactly when it's within `max_membranes` and the
  energy ceiling, and all of this holds in each of the four conditions:
  - Every membrane keeps every limit, with its flows judged to one part in ten million.
  - No stage is idle, and no stage's pipe is below atmospheric pressure.
  - The plant makes the water required (or up to 0.01% more), no saltier than the target.

  With `--temperature`, those three also have to hold in that water, new and aged. Prices never
  change the verdict.
- **What's solved.** The four conditions are your coldest and warmest water, each with new membranes
  and with ones aged by your percentages. `--temperature` solves new and aged membranes at exactly
  that temperature. The solver uses the arrangement's own vessels, boosts and recovery, and follows
  your seawater through every membrane of every stage. The water that a membrane doesn't pass is its
  brine.
- **The table of limits.** It has a BROKEN row exactly when the arrangement is rejected. With
  `--temperature`, it has one exactly when the arrangement fails in that water or is over
  `max_membranes`, and any other rejection has the note about the year. For a limit on membranes or
  stages, "worst" is the reading of one of them, and no other is worse.
- **The bill.** It has exactly one charge for each thing that the arrangement needs, and no other.
  Each pump is big enough for the power that it draws in all four conditions, unless that power
  can't be computed.
- **The recommendation.** It's the best of those that `design` lists, by energy or, with
  `--cheapest`, by cost. Whenever `design` exits with 0, it makes a recommendation and gives the
  list.
- **The bounds.** Every arrangement that `design` prints, a near miss too, keeps to the bounds on
  stages, vessel length, recovery and boost. A near miss may break `max_membranes` or the energy
  ceiling, and is always rejected.
- **The exit code.** The first lines and the exit code are the verdict on the arrangement in the
  report, unless the output is lost. For `check`, that's the arrangement that you gave. If the plant
  file is refused, or has no prices for `--cheapest`, there's no report and the code is 2.

### Checked on every run
Each arrangement that `design` recommends or lists goes through the verdict before it's printed, and
the program stops if one fails. Types enforce whole vessels, one length of vessel, no boost before
the first stage, and the ranges of the input.

### Only tested
- **The physics.** That covers osmotic pressure, one membrane's equations, the sum of the permeates,
  the pumps' power and the mean energy. Osmotic pressure is within 2.5% of a published formula.
  Water and salt balance, and energy is never below the least work of separation.
- **Solving a membrane in one piece.** It's compared with a finely sliced model. The designs that
  were tried are within 1.5%. A single membrane is within 5% in water up to 36 °C, and within 10%
  up to 50 °C. That's with a feed of 3.4 to 15 m³/h, at least 3 bar above osmotic pressure, and
  up to 15% recovery in the membrane.
- **The search.** That it finds the least energy or cost, and finds an arrangement whenever there is
  one, is tested for up to three stages. It's compared with trying every arrangement on small
  plants, with plants that are built around a known answer, and with a separate, evolutionary
  search.
- **The money.** The bill's amounts and the cost of water are compared with a plain model, at random
  prices.
- **The report's text and numbers.** That covers the place that each row names, the size of a
  stage's driving and pipe pressures (whether they're below 0 is proved), that `check` reads back
  the settings as they're printed, and that a day's report leaves out the year's figures.
- **Reading your file and options.** A mistake is refused by name, for each number in the plant
  file, for any unknown name, and for `--temperature`.

## Working on the program
NOTES.md has the rules that the program keeps. src/main.stet is the command, src/train.stet solves a
plant, and src/limits.stet gives the verdict. src/search.stet ranks what the searches in src/search/
propose, and those use the numerical methods in src/optimize/. To check the proofs and the tests,
run:

    stet prove --thorough
    stet test --thorough --scripts

The comparison with the evolutionary search and the largest search are slow, so run them by hand
after changing the search:

    stet build slow/rival.stet -o tmp/rival && tmp/rival && tmp/rival --cheapest
    stet build -o desal && PROGRAM=./desal slow/largest.sh
