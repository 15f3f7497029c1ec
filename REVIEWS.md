# Reviews

## 2027-01-07, at 9338ec0
One small bug, a wrong refusal. I saw no wrong figure, wrong pick or panic.

### Bug: a no-break space before a heading's name is refused
    sed 's/^\[project Cut weeds/[project\xc2\xa0Cut weeds/' examples/mill-creek.txt > tmp/pasted.txt
    tmp/main tmp/pasted.txt

- **Right answer:** Mill Creek's usual report. NOTES.md says that "spaces of any kind around a name, a key or a value are ignored", and text pasted from mail or a web page can have this one, U+00A0.
- **What it did:** exited with 1 and `dawn: line 83: a heading begins with day, study, reach, inflow, project or condition`. The heading does begin with `project` and looks right in an editor, so the user can't see what to mend. `[reach Woods]` does the same, with U+00A0 or U+3000.

### For the owner to decide
Each of these follows the rules as they're written, but could hurt a user. The worst is first.
1. **The last line doesn't say that the pick ruins healthy stream.** A project that lifts 1,100 m from 4.9 mg/L to 5, and takes another 1,000 m from 9 to 0, gets "Helps most: Swap, which rescues 100 m for 1,000." Only its row in the table says "makes 1,000 m fail that passes now", and a picked pair that's outside the five listed has no row. Harm to water that already fails does get a "but" in that line. Should this too?
2. **A project can win by restating today's values.** Add README.md's Drought to Mill Creek, and a project with `cost = 1`, `Headwater: flow_l_s = 100` and `Dairy spring: flow_l_s = 25`. It ranks first with 5,600 m and is half of the pick. The "overrides" line is printed, but its row and the last line have no mark.
3. **A fall to no oxygen may not count.** A project that lifts 100 m from 4.9 to 5, and takes 4,900 m from 0.4 to 0, is picked with no remark. README.md warns of it.
4. **With a long step, `--hours` misses the end of its last hour.** At `step_s = 3600`, 19:00-21:00 sees nothing after 20:00. A weedy reach with 1,000 m cells then gave a low of 10.86, against 7.77 at 60 s. "Checking a reading" doesn't warn of this, and rates would be adjusted to fit it.
5. **A spring hides a discharge in the same cell.** With a discharge at 505 m and a spring at 595 m, "None of the 1,000 m" fails, though the water between is at 3 mg/L. README.md warns of it, and halving `cell_m` did show it.

Also seen, and harmless: "the first mistake" is the first found, so `length_m = 5,000` on line 40 is reported before `budget = 40,000` on line 12. Naming a project twice prints "With Cut weeds + Cut weeds:".

### What I tried
- 3,000 drawn branching streams with projects, conditions, `--with`, `--under` and `--hours`, against a separate model that has the same formulas but steps all the cells together. All 2,395 reports matched in every word and figure. The 605 refusals matched in kind and in the advised step.
- 1,200 files with values at the ends of their ranges, a step that exactly fills a cell, a budget that exactly covers a pair, loops and nearly still ponds.
- Odd numbers and names, CR LF, byte-order marks, other encodings, a file or its conditions twice, a pipe, a link, a full output, and some 20 ways to write `--hours`.
- Size: 1,000 km and 5,000 reaches each took 1 s, 41 projects with no budget 6 s, and Mill Creek under three conditions at 10 m and 6 s took 43 s. Its pick held from there up to 1,000 m and 3,600 s.
- README.md's proved rules against their claims. In a scratch copy, `Study.run_under` still proved when it simulated the unchanged stream and reversed the cells' lows, and `stream_report` did when it listed stretches at a fixed 5 mg/L. So those links aren't proved.
