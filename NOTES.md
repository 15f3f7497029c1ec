# Notes

## Rules that must always hold
1. A step that would carry water past a whole cell is refused, and no step is refused for that unless it would.
2. Oxygen never goes negative, and waste doesn't rot away on oxygen that isn't there. Oxygen that waste or respiration uses is gone, and can't be used by the other.
3. Where waters meet, each counts by its flow. Mixing makes and loses no warmth, waste or oxygen.
4. Each cell is reported at its settled daily cycle. The shortcut to that cycle for still water may tip a figure that's on the edge of rounding, such as the hour of a low, and may change no other.
5. Every cell that fails under any condition is reported, no healthy cell is, and failing cells that touch are one stretch. With `--hours`, the opening sentence counts just the cells that fail in any of those hours, and each of those hours has the stretches that it has in the whole day's report.
6. Each condition's own failing length and lows are just what a file describing only that day would give.
7. Projects are judged by the daily low, even with `--hours`, so a good afternoon never hides a bad dawn.
8. A good day never hides a bad one. Stream that fails under any condition is never counted as rescued, and stream that a plan harms under any one condition always counts against it.
9. A project that rescues more for the money is never ranked below one that rescues less.
10. No affordable plan that was tried beats the pick on metres rescued less metres made worse. We're never told to buy what we can't afford, or a plan that makes as much stream worse as it rescues, or more.
11. Every plan that's listed or picked says how much healthy stream it makes fail and how much failing stream it makes worse, if any.
12. Whenever projects are ranked under a condition, each one that overrides it is named.

## Other rules that a user would notice
These are the ones that neither SPEC.md nor README.md gives.

### Reading the file and the command line
- Names are matched exactly, and can't contain `=`. Reaches and inflows share one set of names, which can't begin with `#` or `[`, or end with a lone `#`. Projects have a set of their own, and so do conditions, where only `Base` with that spelling is taken.
- A space is what Unicode counts as white space, which a zero-width one isn't. Spaces around a name, a key or a value are ignored. Inside a name a tab is read as a plain space, and any other is kept, so a no-break space doesn't match a plain one.
- Lines end with LF or CR LF. Any other line break in the middle of one is refused, even in a comment.
- An unknown or repeated key is refused. Only the first mistake that's found in a file is reported.
- A condition's mistake is given at its own line. If a key that it leaves to `[day]` no longer fits, as when `air_low_c` is raised above the day's `air_high_c`, the line is the condition's heading.
- `--hours` is checked before the file is read. It refuses `8:00-10:00`, though a file may say `sunrise = 6:00`.

### Cells and stretches
- Oxygen is compared with the limit to the nearest 0.001 mg/L, and a cell that's exactly at the limit passes. It's printed rounded down.
- A stretch that forks is one stretch. Cells touch only where one flows into the other, so two arms that meet at a healthy cell are two.
- Cells don't end at inflows, since two close ones would force a very short step. So with 100 m cells, a headwater at 60 m wets the whole first cell.

### Refusing a run
- If any project leaves a reach dry, or the step is too long for any project or pair that's tried, under any condition, the whole run is refused. That goes for a project that's over budget too. With `--with`, only that plan is tried.
- A refusal for the step names the condition and the plan that need the shortest, so the advised step suits them all. A tie names the earlier condition.
- A still cell is refused only if it doesn't settle in 100 simulated years and a step replaces less than one part in 100 billion of it, where rounding would spoil the shortcut. Any other is reported, even if it would take centuries to settle.
- A refusal for a dry or unsettled cell, or for the step, begins with its condition and then its plan, as in "under Drought, with Cap, ". Base isn't named. Any other condition is, even with `--under`.

### The ranking and the pick
- The ranking uses the exact value for money, and not the printed one. Of two projects with the same value and the same rescue, the one that's first in the file ranks first. A free project that rescues anything comes before all that cost money.
- Projects that rescue nothing come last, the least harmful first and then the cheapest.
- A project that's over budget is ranked, and is marked. A plan's remarks come in this order, joined by "; ": over budget, what it makes fail, and what it makes worse.
- The five pairs that are listed are those that rescue most.
- A pair that the budget covers but that isn't tried gets a line that says why. If it would leave a reach dry, the line names the first such condition unless that's Base.
- A project that overrides a condition gets its line even if it's over budget. The lines go by project and then by condition, in the file's order, and each names the project's first such key. They come before any "wasn't tried" lines, and `--with` prints none.
- Of plans that tie for the pick and cost the same, a single project comes before a pair, and then the first in the file.
- If nothing is picked though an affordable plan rescues stream, the report ends by saying that none "rescues more stream than it makes worse". Otherwise it says that none "leaves less of the stream failing".
