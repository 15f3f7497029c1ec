# Notes

## Open questions about the spec
- Is a move of 0.1 mg/L enough to stop halving the cells? It is for the slough in README.md, but at a tenth of that flow the first halving moves the low by 0.06, and 1 m cells then take it down 1.4 more, to below the limit. README.md gives the rule as asked, and adds that a nearly still, weedy reach should be tried with 1 m cells.
- Does rule 16 have to hold to the last rounding? The shortcut for still water ends very near where waiting would, but not on the very same number. So a low that's on the edge of rounding can tip, as the "Hour" did for about 1 in 15,000 drawn ponds. Only waiting out the decades would rule that out.

## Rules that must always hold
1. A step that would carry water past a whole cell is refused, and no step is refused for that unless it would.
2. Oxygen never goes negative, and waste doesn't rot away on oxygen that isn't there. Oxygen that waste or respiration uses is gone, and can't be used by the other.
3. Where waters meet, each counts by its flow. Mixing makes and loses no warmth, waste or oxygen.
4. Every failing cell is reported, no healthy cell is, and failing cells that touch are one stretch. With `--hours`, the cells to report, here and in rule 10, are those that fail in those hours.
5. Projects are judged by the daily low, so a good afternoon never hides a bad dawn. `--hours` doesn't narrow their figures.
6. A project that rescues more for the money is never ranked below one that rescues less, and we're never told to buy what we can't afford.
7. We're never told to buy a plan that makes as much stream worse as it rescues, or more.
8. Every plan that's listed or picked says how much healthy stream it makes fail and how much failing stream it makes worse, if any. So the last line gives all the harm that the pick does, of both kinds.
9. No affordable plan that was tried beats the pick on metres rescued less metres made worse.
10. A good day never hides a bad one: stream that fails under any condition is reported, and is never counted as rescued.
11. Stream that a plan harms under any one condition always counts against it.
12. Each condition's own failing length and lows are just what a file describing only that day would give.
13. An hour's stretches are the same with `--hours` as without it.
14. With `--hours`, the opening sentence counts all the stream that fails in any of those hours, and no other.
15. Whenever projects are ranked under a condition, each one that overrides it is named.
16. Each cell is reported at its settled daily cycle. No shortcut to that cycle may change a figure.

## Other rules that a user would notice
- Oxygen is compared with the limit to the nearest 0.001 mg/L, and a cell that's exactly at the limit passes. It's printed rounded down.
- A cell fails in an hour if it's below the limit at any step of that hour.
- `--hours` needs two digits for each hour, so `8:00-10:00` is refused, though a file may say `sunrise = 6:00`. It's checked before the file is read.
- A stretch that forks is one stretch. Cells touch only where one flows into the other, so two arms that meet at a healthy cell are two.
- Branches only join. A stream can't split as it goes down.
- Cells don't end at inflows, since two close ones would force a very short step. So with 100 m cells, a discharge at 505 m and a spring at 595 m are mixed together, and a headwater at 60 m wets the whole first cell. README.md has to warn of this.
- Weeds respire all day, and not only at night.
- When oxygen runs out, respiration is served before waste.
- Oxygen above 70 mg/L bubbles off.
- "Helps most" is answered in both senses. Single projects are ranked by metres for the money, and the pick is the one or two that do the most in all within the budget.
- "m per 1,000" has one decimal place, so 300 m for 9,000,000 prints as 0.0. The ranking uses the exact value.
- Of two projects with the same value for money, the larger rescue ranks first, and then the one that's first in the file. A free project that rescues anything comes before all that cost money.
- Projects that rescue nothing come last, the least harmful first and then the cheapest. They're never recommended.
- A project that's over budget is still ranked, and is marked. A plan's remarks come in this order, joined by "; ": over budget, what it makes fail, and what it makes worse.
- Of plans that tie for the pick and cost the same, a single project comes before a pair, and then the first in the file.
- If nothing is picked though an affordable plan rescues stream, the last line says that none "rescues more stream than it makes worse". Otherwise it says that none "leaves less of the stream failing".
- Two projects aren't paired if they set the same key to different values, or would together leave a reach dry under any condition. The report says so, and names the first such condition unless it's Base. It lists only the five pairs that rescue most.
- A project that leaves a reach dry under any condition has the whole run refused, even if it's over budget, and the message names it.
- If the step is too long for any project or pair that's tried, under any condition, the whole run is refused. The condition and plan that are named are those that need the shortest step, so the advised step suits them all. A tie names the earlier condition. With `--with`, only that plan is tried.
- A refusal for a dry or unsettled cell, or for the step, begins with its condition and then its plan, as in "under Drought, with Cap, ". Base isn't named. Any other condition is, even with `--under`.
- A condition's mistake is given at its own line. If a key that it leaves to `[day]` no longer fits, as when `air_low_c` is raised above the day's `air_high_c`, the line is the condition's heading.
- A project that overrides a condition gets its line even if it's over budget. The lines go by project and then by condition, in the file's order, and each names the project's first such key. They come before any "wasn't tried" lines. `--under` prints just its own condition's, so none for Base, and `--with` prints none.
- A still cell is reported at its daily cycle, even if it would take centuries to get there. It's refused only if a step replaces less than one part in 100 billion of it, where rounding would spoil the search for that cycle, and it doesn't settle in 100 simulated years.
- Names are matched exactly, and can't contain `=`. Reaches and inflows share one set of names, which can't begin with `#` or `[`, or end with a lone `#`. Projects have a set of their own, and so do conditions, where only `Base` with that spelling is taken. Spaces of any kind around a name, a key or a value are ignored. Inside a name a tab is read as a plain space, and any other is kept, so a no-break space doesn't match a plain one.
- A space is what Unicode counts as white space. A zero-width one isn't.
- Lines end with LF or CR LF. Any other line break in the middle of one is refused, even in a comment.
- An unknown or repeated key is refused. Only the first mistake in a file is reported.
