# Notes

## Rules that must always hold
1. No arrangement is accepted unless, in the coldest and the warmest water, new and aged, it makes
   all the water that I asked for, no saltier than my target, with no membrane breaking a flow or
   pressure limit, no stage idle and no pipe below atmospheric pressure. None is accepted above my
   energy ceiling, and prices never change the verdict.
2. I can build what's reported: whole vessels in every stage, each with the same whole number of
   membranes, and settings that work exactly as they're printed.
3. If an arrangement within my bounds passes, `design` recommends one, however tight my budget or
   limits, and none that passes is more than 0.1% better, in energy or, with `--cheapest`, in cost.
   Exit code 0 always comes with that recommendation, its usual first line and the list for each
   number of stages.
4. No water or salt appears or vanishes, and the plant never beats the least energy that physics
   allows.
5. A mistake in my input is refused by name, and never turned into a design. An unknown name in my
   plant file is refused by that name, on one line.
6. The cost counts everything that the arrangement needs exactly once, with every pump big enough
   for all four conditions.
7. `check --temperature` shows my own arrangement, solved membrane by membrane at exactly the
   temperature that I gave. Whatever breaks a limit in that water is marked BROKEN, and the
   arrangement is rejected. So is any arrangement that plain `check` rejects, however mild the day.

## Other rules
- Only the feed pressure follows the seasons, and in each condition it's whatever makes the water
  required. Output, recovery and the boosts between stages stay the same all year.
- The drinking water target is a ceiling on total dissolved salt, met in one pass.
- A membrane that's exactly on a limit keeps it. To allow for rounding, its flows and its recovery
  are judged to one part in ten million.
- Recovery goes in steps of 0.1%, and a boost in steps of 0.1 bar.
- A later stage may have more vessels than an earlier one.
- Brine pressure beyond what the pressure exchanger can give to the feed is thrown away. Nor does a
  pump earn anything from a fall in pressure, as when a boost leaves the feed under suction.
- Costs go by the water required and the recovery that's printed, even for an arrangement that's
  rejected because it can't make that water.
- A price for the exchanger is checked but not paid if the plant has none.
- `check` applies the limits, `max_membranes` and `max_energy_kwh_m3`, but not the other bounds in
  `search`.
- With `--temperature`, a tie goes to `new`, and then to the earlier place. Membranes whose readings
  agree to one part in ten million are tied, as new and aged are for the last membrane's brine.
- `--temperature` is solved to every digit that's given, though `water, °C` shows one decimal place.
- The spec gives no ranges. We refuse what the seawater formulas don't cover (outside 100 to 120,000
  mg/L, -2 to 50 °C or 120 bar), an efficiency under 1% (probably a fraction), more than 12
  membranes to a vessel, and a search of more than 5 stages. src/input.stet has the rest.
- An unknown name is shown as the file spells it, escapes and all, and in quotes unless it's only
  letters, digits and underscores. Only the first mistake in a file is reported.
