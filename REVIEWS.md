# Reviews

## 2027-01-07, at 9338ec0
One small bug, a wrong refusal. I saw no wrong figure, wrong pick or panic.

### Bug: a no-break space before a heading's name is refused
    sed 's/^\[project Cut weeds/[project\xc2\xa0Cut weeds/' examples/mill-creek.txt > tmp/pasted.txt
    tmp/main tmp/pasted.txt

- **Right answer:** Mill Creek's usual report. NOTES.md says that "spaces of any kind around a name, a key or a value are ignored", and text pasted from mail or a web page can have this one, U+00A0.
- **What it did:** exited with 1 and `dawn: line 83: a heading begins with day, study, reach, inflow, project or condition`. The heading does begin with `project` and looks right in an editor, so the user can't see what to mend. `[reach Woods]` does the same, with U+00A0 or U+3000.

### For the owner to decide
Each of these follows the rules as they're written, but could hurt a user. The worst is first.
1. **The last line doesn't say that the pick ruins healthy stream.** A project that lifts 1,100 m from 4.9 mg/L to 5, and takes another 1,000 m from 9 to 0, gets "Helps most: Swap, which rescues 100 m for 1,000." Only its row in the table says "makes 1,000 m fail that passes now", and a picked pair that's outside the five listed has no row. Harm to water that already fails does get a "but" in that line. Should this too?
2. **A project can win by restating today's values.** Add README.md's Drought to Mill Creek, and a project with `cost = 1`, `Headwater: flow_l_s = 100` and `Dairy spring: flow_l_s = 25`. It ranks first with 5,600 m and is half of the pick. The "overrides" line is printed, but its row and the last line have no mark.
3. **A fall to no oxygen may not count.** A project that lifts 100 m from 4.9 to 5, and takes 4,900 m from 0.4 to 0, is picked with no remark. README.md warns of it.
4. **With a long step, `--hours` misses the end of its last hour.** At `step_s = 3600`, 19:00-21:00 sees nothing after 20:00. A weedy reach with 1,000 m cells then gave a low of 10.86, against 7.77 at 60 s. "Checking a reading" doesn't warn of this, and rates would be adjusted to fit it.
5. **A spring hides a discharge in the same cell.** With a discharge at 505 m and a spring at 595 m, "None of the 1,000 m" fails, though the water between is at 3 mg/L. README.md warns of it, and halving `cell_m` did show it.

Also seen, and harmless: "the first mistake" is the first found, so `length_m = 5,000` on line 40 is reported before `budget = 40,000` on line 12. Naming a project twice prints "With Cut weeds + Cut weeds:".

### What I tried
- 3,000 drawn branching streams with projects, conditions, `--with`, `--under` and `--hours`, against a separate model that has the same formulas but steps all the cells together. All 2,395 reports matched in every word and figure. The 605 refusals matched in kind and in the advised step.
- 1,200 files with values at the ends of their ranges, a step that exactly fills a cell, a budget that exactly covers a pair, loops and nearly still ponds.
- Odd numbers and names, CR LF, byte-order marks, other encodings, a file or its conditions twice, a pipe, a link, a full output, and some 20 ways to write `--hours`.
- Size: 1,000 km and 5,000 reaches each took 1 s, 41 projects with no budget 6 s, and Mill Creek under three conditions at 10 m and 6 s took 43 s. Its pick held from there up to 1,000 m and 3,600 s.
- README.md's proved rules against their claims. In a scratch copy, `Study.run_under` still proved when it simulated the unchanged stream and reversed the cells' lows, and `stream_report` did when it listed stretches at a fixed 5 mg/L. So those links aren't proved.

## 2027-01-07, a second review, at 616c34b
Two small bugs: a slow run and a wrong refusal. I saw no panic, and no figure or pick that breaks the written rules. The bug above is still there.

### Bug: one manure lagoon turns a run of 1.5 s into 3 minutes
This is Mill Creek under its three conditions, with a 10 m culvert and the step that's advised for it. The lagoon is one cell, and takes about 4 m³ of strong waste a day.

    sed 's/^into = Meadow/into = Culvert/; s/^budget = 40000/&\nstep_s = 12/' examples/mill-creek.txt | cat - examples/hard-days.txt > tmp/slow.txt
    printf '%s\n' '[reach Culvert]' into=Meadow length_m=10 width_m=0.6 depth_m=0.2 >> tmp/slow.txt
    time tmp/main tmp/slow.txt
    printf '%s\n' '[reach Lagoon]' into=Town length_m=100 width_m=30 depth_m=3 >> tmp/slow.txt
    printf '%s\n' '[inflow Barn]' reach=Lagoon flow_l_s=0.05 temperature_c=20 oxygen_mg_l=1 waste_mg_l=10000 >> tmp/slow.txt
    time tmp/main tmp/slow.txt

- **Right answer:** the report in seconds. The stream grew from 134 cells to 135, and no project or condition names the lagoon or its inflow.
- **What it did:** took 190 s on four cores, against 1.5 s without the lagoon, and printed nothing until the end. It takes all of these together to reach minutes. With no culvert and the default step it took 33 s, and with a lagoon fed 0.2 L/s at 3,000 mg/L as well, 8 s. A clean mill pond or lake added about a second or less.

### Bug: a no-break space beside a comment's `#` is refused
    sed 's/^cost = 6000/&\xc2\xa0# a guess/' examples/mill-creek.txt > tmp/pasted.txt
    tmp/main tmp/pasted.txt

- **Right answer:** Mill Creek's usual report, as with a plain space. README.md says that a comment starts at a `#` with "a space on each side", and NOTES.md that "spaces of any kind" around a value are ignored.
- **What it did:** exited with 1 and `dawn: line 84: cost must be a whole number from 0 to 1000000000000`, for a line that looks right. So did U+00A0 after the `#`. A whole-line comment that's indented with U+00A0 gets `expected a [heading] or key = value`.

### For the owner to decide
These follow the rules as they're written, and are in addition to the five above. The worst is first.
1. **`--under` drops the warning about an override.** Add hard-days.txt to Mill Creek, and a project Release with `cost = 1000` and `Headwater: flow_l_s = 120`. The full report says "Release overrides Drought". With `--under Drought`, Release ranks first and is half of the pick, and nothing says that it wins by undoing the drought. README.md sends users to `--under`, and doesn't say that the line is missing there.
2. **Halving `cell_m` once can still miss a bad dawn in slow, weedy water.** Take a reach of 1,000 m by 6 m by 0.5 m with 70% weeds and 30% shade, fed 10 L/s at 18 °C with 9 mg/L of oxygen and 2 of waste, on Mill Creek's day at sea level. Nothing fails at the defaults (low 5.99), or with them halved as README.md advises (5.73). With 2 m cells, 70 m fails and the low is 4.53. A model with no cells gives 4.33.
3. **Commenting out just a heading gives its lines to the section above, with no warning.** With `# [condition Heat wave]`, "Drought" also gets the heat, and fails 9,800 m in place of 8,400 m. With `# [condition Drought]`, the drought becomes part of the project "Upgrade the works".

Also seen, and harmless: if hard-days.txt is saved with a byte-order mark, README.md's `cat` gives a file that's refused at line 99, which looks blank.

### What I tried
- The physics, by another method: 40 drawn reaches against a model that follows parcels of water, with no cells, and with other formulas for saturation and air pressure. With 10 m cells, 37 lows were within 0.1 mg/L. The other three were slow reaches, at most 0.36 too high, and at the default 100 m up to 1.22 too high.
- 500 drawn branching streams with projects and conditions, each changed in ways that have a known effect: sections shuffled, every reach cut in two, widths and flows times four, the day moved by three hours, a condition equal to Base, more waste, and the pick run through `--with`. All agreed.
- The 23 given cases, which all match.
- 21 odd names, each as a reach, a project and a condition, and a dozen slips on the command line.
- Ponds, lakes and lagoons, with and without a short culvert.
