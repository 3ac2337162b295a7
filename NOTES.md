# Notes

## Open questions about the spec
None.

## Rules that must always hold
1. No arrangement is accepted if even one membrane breaks a flow or pressure limit, in the coldest
   or the warmest water, new or aged. Nor is it if, in any of those four conditions, a stage is idle
   or a pipe is below atmospheric pressure.
2. An accepted arrangement makes all the water that I asked for, no saltier than my target, in each
   of those four conditions.
3. I can build what's reported: whole vessels in every stage, each with the same whole number of
   membranes, and settings that work exactly as they're printed.
4. No arrangement within my bounds that passes is more than 0.1% better than the one recommended,
   in energy or, with `--cheapest`, in cost.
5. No water or salt appears or vanishes, and the plant never beats the least energy that physics
   allows.
6. A mistake in my input is refused by name, and never turned into a design. An unknown name in my
   plant file is refused by that name, on one line.
7. The cost counts everything that the arrangement needs exactly once, with every pump big enough
   for all four conditions.
8. Prices never change whether an arrangement passes, and none passes above my energy ceiling.
9. With `check --temperature`, the two columns are my own arrangement, solved membrane by membrane
   at exactly the temperature that I gave.
10. Whatever breaks a limit in that water is marked BROKEN, and the arrangement is rejected.
11. A mild day never excuses the year: `check --temperature` rejects whatever plain `check` rejects.
12. If an arrangement within my bounds passes, `design` recommends one, however tight my budget or
    limits.
13. Whenever `design` exits with 0, it gives the best arrangement, with the usual first line and the
    list for each number of stages.

## Other rules
- Energy is the plain mean of four conditions: new and aged membranes, each in the coldest and the
  warmest water.
- Only the feed pressure follows the seasons. Output, recovery and the boosts between stages stay
  the same in all four conditions.
- The drinking water target is a ceiling on total dissolved salt, met in one pass.
- Plain `design` compares only energy, whatever the prices. So its answer grows until a limit or
  `search.max_membranes` stops it. `design --cheapest` compares only the cost of water.
- Costs go by the water required and the recovery that's printed, even for an arrangement that's
  rejected because it can't make that water.
- A price for the exchanger is checked but not paid if the plant has none.
- Limits are judged in the coldest and the warmest water, and in no other unless `--temperature`
  gives it.
- The energy ceiling is on the year's mean, with `--temperature` too. One day's energy isn't held to
  it.
- With `--temperature`, a tie goes to `new`, and then to the earlier place. Membranes whose readings
  agree to one part in ten million are tied, as new and aged are for the last membrane's brine.
- `--temperature` is solved to every digit that's given, though `water, °C` shows one decimal place.
- The pressure is searched through the recovery and the boosts. In each condition, the feed pressure
  is whatever then makes the water required.
- If no pressure makes the water required to within 0.01% over, the arrangement is rejected, since it
  wouldn't run at the recovery that's printed.
- A membrane that's exactly on a limit keeps it. To allow for rounding, its flows and its recovery
  are judged to one part in ten million.
- Recovery goes in steps of 0.1%, and a boost in steps of 0.1 bar.
- A later stage may have more vessels than an earlier one.
- Brine pressure beyond what the pressure exchanger can give to the feed is thrown away.
- A pump earns nothing from a fall in pressure, as when a boost leaves the feed under suction.
- `check` applies the limits, `max_membranes` and `max_energy_kwh_m3`, but not the other bounds in
  `search`.
- The spec gives no ranges. We refuse what the seawater formulas don't cover (outside 100 to 120,000
  mg/L, -2 to 50 °C or 120 bar), an efficiency under 1% (probably a fraction), more than 12
  membranes to a vessel, and a search of more than 5 stages. src/input.stet has the rest.
- An unknown name is shown as the file spells it, escapes and all, and in quotes unless it's only
  letters, digits and underscores. Only the first mistake in a file is reported.
- Of arrangements within 0.1% of the best, any may be recommended. The example's two designs stay
  as they are, though a few others are a hair better.
- A design keeps no hidden margin for the model's error.
