# Stream Oxygen at Dawn

`dawn` is for a watershed council that can afford only one or two restoration projects, and has to choose. You describe a stream and the proposed projects in a text file. The program carries warmth, organic waste and dissolved oxygen down the stream through day and night. It lists the stretches where fish run short of oxygen, hour by hour, and ranks the projects by how much stream they rescue for the money.

It's a tool for comparing projects, and hasn't been checked against a real stream. [Some of its rules are proved, and the rest are only tested](#whats-proved-and-whats-only-tested).

## Running it
These commands build the program, and run it on a made-up stream called Mill Creek:

    stet build -o tmp/dawn
    tmp/dawn examples/mill-creek.txt

The program prints this report:

    2,800 m of 13,300 m falls below 5 mg/L at some time of day.

    Reach       Length  Failing  Lowest mg/L   Hour  Warmest °C
    Woods      2,500 m      0 m         9.00  18:00        19.6
    Meadow     4,000 m  1,900 m         4.33  06:00        27.6
    Dairy Run  1,800 m    500 m         4.29  00:00        26.6
    Town       5,000 m    400 m         4.52  06:00        27.3

    Low-oxygen stretches by hour
    Hour          Length  Lowest mg/L  Stretch
    00:00-01:00    500 m         4.29  Dairy Run 1,300-1,800 m
    01:00-02:00    500 m         4.30  Dairy Run 1,300-1,800 m
    02:00-03:00    500 m         4.34  Dairy Run 1,300-1,800 m
    03:00-04:00    400 m         4.41  Dairy Run 1,400-1,800 m
    04:00-05:00  2,400 m         4.50  Meadow 2,100-4,000 m + Dairy Run 1,400-1,800 m + Town 0-100 m
    05:00-06:00  2,500 m         4.34  Meadow 2,100-4,000 m + Dairy Run 1,500-1,800 m + Town 0-300 m
    06:00-07:00  2,600 m         4.33  Meadow 2,100-4,000 m + Dairy Run 1,500-1,800 m + Town 0-400 m
    07:00-08:00    600 m         4.73  Meadow 3,900-4,000 m + Dairy Run 1,700-1,800 m + Town 0-400 m
    08:00-21:00                        none
    21:00-22:00    300 m         4.63  Dairy Run 1,500-1,800 m
    22:00-23:00    400 m         4.41  Dairy Run 1,400-1,800 m
    23:00-24:00    500 m         4.31  Dairy Run 1,300-1,800 m

    Projects, by stream rescued for the money (judged by the daily low)
       Project               Cost  Rescued  m per 1,000  Lowest mg/L
    1  Cut weeds            6,000  1,600 m        266.7         4.29
    2  Plant willows       24,000  2,300 m         95.8         4.29
    3  Dairy lagoon        15,000    800 m         53.3         4.33
    4  Town riffles         9,000    300 m         33.3         4.29
    5  Upgrade the works  250,000      0 m            -         4.29  over budget

    Pairs, by stream rescued (best 5 of 5 tried)
       Project                         Cost  Rescued  m per 1,000  Lowest mg/L
    1  Plant willows + Dairy lagoon  39,000  2,800 m         71.8         5.99
    2  Plant willows + Town riffles  33,000  2,300 m         69.7         4.29
    3  Cut weeds + Dairy lagoon      21,000  2,200 m        104.8         4.90
    4  Cut weeds + Town riffles      15,000  1,700 m        113.3         4.29
    5  Dairy lagoon + Town riffles   24,000    900 m         37.5         4.33

    Plant willows + Cut weeds wasn't tried, as both set Meadow: weeds_percent.
    Helps most within the budget of 40,000: Plant willows + Dairy lagoon, which rescues 2,800 m for 39,000.

So 2,800 m of the creek *fails*, which means that its oxygen falls below the limit, and most of that fails around dawn. Cutting weeds is the best value. The willows and the dairy lagoon together do the most that the budget allows.

To see the stream as it would be after some projects, name each one with `--with`:

    tmp/dawn examples/mill-creek.txt --with "Plant willows" --with "Dairy lagoon"

Now nothing fails:

    With Plant willows + Dairy lagoon:
    None of the 13,300 m falls below 5 mg/L.

    Reach       Length  Failing  Lowest mg/L   Hour  Warmest °C
    Woods      2,500 m      0 m         9.00  18:00        19.6
    Meadow     4,000 m      0 m         6.77  06:00        22.5
    Dairy Run  1,800 m      0 m         6.58  01:00        26.6
    Town       5,000 m      0 m         5.99  06:00        25.3

There are two other options. `--under` reports on [one of several days](#judging-several-days), and `--hours` reports on [just some hours](#checking-a-reading).

The program exits with 0 after a report, and with 1 if it refuses what the file describes or what `--with` or `--under` names. It exits with 2 for a wrong command line or an unreadable file, and with 3 if its output was lost.

## Describing a stream
Copy [examples/mill-creek.txt](examples/mill-creek.txt), and describe your own stream on a hot, clear day at low flow. A *reach* is a length of channel that's much the same from end to end, and an *inflow* is any water that enters one. The program cuts each reach into short *cells*, and moves their water on in *steps* of time.

Each `[heading]` is followed by `key = value` lines. A comment starts at a `#` that begins a line or has a space on each side, so `Outfall #2` is a name. A space of any kind will do there and after a heading's first word, such as the no-break space in text from a mail. Sections may come in any order. A key with no default is required.

| Heading | Key | Default | Meaning |
|-|-|-|-|
| `[day]` | `sunrise`, `sunset` | | times such as 06:00 and 20:15 |
| | `air_low_c`, `air_high_c` | | from 0 to 50 |
| | `noon_sun_w_m2` | 850 | sunlight at its strongest |
| | `elevation_m` | 0 | thin air gives less oxygen |
| `[study]` | `oxygen_limit_mg_l` | 5 | a cell fails below this |
| | `budget` | no limit | a whole number, in the same money as the costs |
| | `cell_m` | 100 | the longest cell that a reach is cut into |
| | `step_s` | 60 | the time step, which has to divide an hour |
| `[reach NAME]` | `length_m`, `width_m`, `depth_m` | | whole metres of length, and the average width and depth |
| | `into` | the mouth | the reach whose top it flows into. Just one reach leaves this out |
| | `shade_percent` | 0 | how much of the sun is blocked |
| | `weeds_percent` | 0 | how much of the bed is covered |
| | `weed_photosynthesis_g_m2_day` | 40 | oxygen that full cover makes in unlimited light |
| | `weed_respiration_g_m2_day` | 10 | oxygen that full cover uses |
| | `bed_demand_g_m2_day` | 0.5 | oxygen that the mud uses |
| | `decay_per_day` | 0.3 | how fast waste decays |
| | `reaeration_per_day` | estimated | how fast air gets in |
| `[inflow NAME]` | `reach` | | where a headwater, a spring or a discharge enters |
| | `at_m` | 0 | how far down that reach |
| | `flow_l_s`, `temperature_c`, `oxygen_mg_l` | | steady through the day |
| | `waste_mg_l` | | all the oxygen that its waste will use, about 1.5 times a five-day BOD |
| `[project NAME]` | `cost` | | a whole number |
| | `Meadow: shade_percent = 65` | | a new value for any key of a reach or an inflow, except `length_m`, `into`, `reach` and `at_m` |
| `[condition NAME]` | any key of `[day]` | as in `[day]` | the weather of [another day](#judging-several-days) |
| | `Headwater: flow_l_s = 50` | | any change that a project may make |

Rates are at 20 °C. For a project that adds water, list an inflow with a flow of 0, and have the project raise it.

If your costs run to millions, give them and the budget in thousands. "m per 1,000" has one decimal place, and could otherwise print as 0.0.

**To leave a section out, comment out all of its lines.** A heading that's commented out gives its lines to the section above, with no warning. If you put a `#` before just `[condition Heat wave]` in [examples/hard-days.txt](examples/hard-days.txt), the drought above it gets the heat as well.

## How projects are judged
A *plan* is one project or a pair of them. Each pair that the budget covers is simulated together, since two projects may rescue the same water. A pair isn't tried if its projects set the same key to different values, or would together leave a reach dry.

Plans are judged by each cell's *daily low*, which is its lowest oxygen at any time of day, so a good afternoon never hides a bad dawn. "Rescued" is the stream whose daily low rises to the limit, less any that falls below it. Single projects are ranked by the metres that they rescue for the money, and of two with the same value, the larger rescue is first.

A plan can also do two kinds of harm, and its row has a remark for each:
- **It can make healthy stream fail,** as in "makes 300 m fail that passes now". That's already taken off "Rescued".
- **It can make failing stream worse,** as in "makes 200 m worse that fails now". A cell is made worse if it fails today and the plan lowers its daily low by 0.5 mg/L or more, with both lows taken to the nearest 0.001. A fall in another hour isn't counted, and nor is one in a cell that passes today.

The *pick* is the plan that the report ends by naming, after "Helps most". It's the affordable plan with the most metres rescued less metres made worse, and that has to be above zero. A tie goes to the cheaper plan. The tables are ordered without regard to what's made worse, so the pick may not be at the top, or among the five pairs that are listed. The sentence that names it gives both kinds of harm that it does, as in ", but makes 300 m fail that passes now and makes 200 m worse that fails now."

**A fall of less than 0.5 mg/L doesn't count as making a cell worse, even from 0.4 mg/L to 0.** So look at the pick with `--with` before you buy it.

## Judging several days
Fish must survive every day, and the pick can turn on which day you describe. A *condition* describes another day by what differs:

    [condition Drought]
    Headwater: flow_l_s = 50
    Dairy spring: flow_l_s = 12.5

    [condition Heat wave]
    air_low_c = 22
    air_high_c = 37

The file as written is the condition Base, so no other may have that name. Each starts from Base, has to set something, and is simulated by itself. [examples/hard-days.txt](examples/hard-days.txt) has these two, to add to Mill Creek:

    cat examples/mill-creek.txt examples/hard-days.txt > tmp/creek.txt
    tmp/dawn tmp/creek.txt
    tmp/dawn tmp/creek.txt --under Drought

The first run prints this, among other rows:

    9,500 m of 13,300 m falls below 5 mg/L at some time of day.

    Condition  Failing  Lowest mg/L
    Base       2,800 m         4.29
    Drought    8,400 m         0.00
    Heat wave  6,600 m         2.52

    Each condition alone
    Condition  Pick rescues  Own pick
    Base            2,300 m  Plant willows + Dairy lagoon
    Drought         7,100 m  Plant willows + Town riffles
    Heat wave       5,900 m  Plant willows + Town riffles

    Helps most within the budget of 40,000: Plant willows + Town riffles, which rescues 8,200 m for 33,000.

Apart from those two tables, the report goes by each cell's lowest oxygen and highest temperature under any condition. So a cell is rescued only if it then passes under them all. Harm is the exception: a cell that fails today, under any condition, is made worse if under any one condition alone the plan would make it fail or make it worse. It counts once.

"Pick rescues" is what the pick rescues under that condition alone, which may be negative, or "-" if there's no pick. "Own pick" is what would be picked, from the plans tried, if that were the only condition. A pair that dries a reach under any condition isn't tried.

`--under` prints the condition's name, and then the report of a file that describes only that day, with one addition: the lines on projects that override that condition, which are explained below. It works with `--with`, and `--under Base` works on any file. The other conditions are read, but not simulated, so it may try a pair that the full report left out.

Two things can mislead:
- **A project that overrides a condition gets credit for undoing it.** A plan goes on top of each condition, so a project's value stands where both set a key. One that sets the headwater to 120 L/s keeps it there even in the drought. The report says so, with or without `--under`, as in "Release overrides Drought on Headwater: flow_l_s." Check that the project could really deliver on such a day.
- **One extreme condition can leave nothing to rescue.** If no plan gets a cell through that day, none gets credit for helping it on the others, and there may be no pick. "Own pick" and `--under` still show what would help on each.

## Checking a reading
The report gives each reach's oxygen at its worst hour. To compare it with a reading from another time, narrow it with `--hours`. Say that you read 5.4 mg/L at 09:20, in the poorest water of Dairy Run:

    tmp/dawn examples/mill-creek.txt --hours 09:00-10:00

That prints this, among other rows:

    None of the 13,300 m falls below 5 mg/L between 09:00 and 10:00.

    Reach       Length  Failing  Lowest mg/L   Hour  Warmest °C
    Dairy Run  1,800 m      0 m         5.72  09:00        26.6

The model's 5.72 is too high, so raise a rate that uses oxygen there, and try again. With Dairy Run's `decay_per_day` at 0.56 in place of 0.5, it gives 5.45, which is close:

    sed 's/decay_per_day = 0.5/decay_per_day = 0.56/' examples/mill-creek.txt > tmp/adjusted.txt
    tmp/dawn tmp/adjusted.txt --hours 09:00-10:00

A cell fails in an hour if it's below the limit at any step of that hour. "Lowest mg/L" is for the reach's lowest cell at its lowest moment in those hours, so a reading from elsewhere in the reach may rightly be higher. The file should describe the day of the reading. If it has conditions, name that day with `--under`, or you'll get the worst of them all. `--hours` works with `--with` too.

Both times are whole hours from 00:00 to 24:00, written as in the table of hours, and the first is the earlier. `08:00-10:00` covers two hours, and not the one that begins at 10:00. The opening sentence and the tables of reaches, conditions and hours are for just those hours. "Hour" is the first of them in which the reach's lowest cell, the topmost in a tie, has its low.

**With a long step, `--hours` misses the end of its last hour,** since the water is looked at only at the start of each step. With `step_s = 3600`, `19:00-21:00` sees nothing after 20:00. In Mill Creek with `cell_m = 1000`, the Meadow's low in those hours is then 11.54, against 9.92 at the default step. So use a short step when you adjust the rates to fit a reading.

The whole day is still simulated, and "Warmest °C" is still the whole day's. **So is all that's said about projects,** including their "Lowest mg/L", since a good afternoon mustn't hide a bad dawn. A report may therefore find nothing failing in your hours, and still pick a plan that rescues 2,800 m.

## The model
Branches only join, so a stream can't split as it goes down. Each cell is well mixed, and each step replaces part of it with the water from above. A step that would carry water past a whole cell is refused, with the longest one that would fit. The same day repeats until the stream does too, so there are no starting values to guess. A lagoon could take decades of days to get there, so for such still water the program works out where it would end up. That shortcut may tip a figure that's on the edge of rounding, such as the hour of a low.

- **Warmth** moves toward a balance of the air, evaporation and the unshaded sun. Warm water holds less oxygen (Benson and Krause), and speeds up every rate.
- **Air** moves oxygen toward saturation, at O'Connor and Dobbins's rate for the depth and speed unless you give one. Oxygen above 70 mg/L bubbles off.
- **Weeds** make oxygen in the light, and respire day and night. Shade doesn't thin them by itself, so a planting project should lower `weeds_percent` too.
- **Waste** uses oxygen as it decays. Where oxygen runs out, respiration is served first, and the waste that goes without is carried on.

The default rates are typical ones, so adjust them until the model matches [a reading of your own](#checking-a-reading), best of all one at dawn. It has no separate ammonia, floating algae or withdrawals, and depth doesn't follow flow. Long cells blur a short dip, and all that enters a cell is mixed through the whole of it, so a spring can hide a discharge just above it. Before you decide, check the size of the cells, as follows.

## Checking the size of cells
**In slow, weedy water, long cells can hide a failing dawn, and halving them once may not show it.** So halve `cell_m` and `step_s`, and compare each reach's "Lowest mg/L" as well as the ranking. Keep halving while any reach's low moves by more than 0.1 mg/L, even if nothing fails yet. Round each half up to a whole number.

[examples/slough.txt](examples/slough.txt) is such a reach. This runs it as it stands, and then with both halved:

    tmp/dawn examples/slough.txt
    sed 's/^cell_m.*/cell_m = 50/; s/^step_s.*/step_s = 30/' examples/slough.txt > tmp/finer.txt
    tmp/dawn tmp/finer.txt

Nothing fails either time, but the low moves by 0.26, so go on. Each run takes about four times as long as the one before.

| `cell_m` | `step_s` | Failing | Lowest mg/L |
|-|-|-|-|
| 100 | 60 | 0 m | 5.99 |
| 50 | 30 | 0 m | 5.73 |
| 25 | 15 | 0 m | 5.36 |
| 13 | 8 | 0 m | 5.04 |
| 7 | 4 | 56 m | 4.81 |
| 4 | 2 | 64 m | 4.66 |
| 2 | 1 | 70 m | 4.53 |
| 1 | 1 | 72 m | 4.45 |

In water that's slower still, even a small move can mislead. With a flow of 1 L/s, the slough's first two lows are 6.44 and 6.38, and yet with 1 m cells and the default step it's 4.93. So for a weedy reach that's nearly still, try 1 m cells as well.

## What's proved, and what's only tested
Each rule here is proved of one part of the program, for every input on which that part gives an answer. The parts that join them aren't all proved, as the second list says.
- **Cells.** They cover each reach with no gap or overlap, and each flows into the one below it. A cell's volume is its length times its width and depth, and its flow is its own inflows and all that flows into it.
- **Steps.** Cells are refused exactly when one is dry or a step would carry more water than it holds, and no plan is simulated on such cells. Of a plan's cells, the one that's blamed for a step needs the shortest.
- **Oxygen.** It never goes negative. Waste decays at its full rate, unless respiration leaves too little oxygen for that. What the two use is gone from the water. No other oxygen is lost, apart from rounding, except to the air or as bubbles above 70 mg/L.
- **Mixing.** When two flows join, the warmth, waste and oxygen of the mixture are their means by flow, to within rounding. What's mixed for a cell adds up to exactly its flow.
- **The daily cycle.** In a cell's day, each step leads to the next. Every run checks that each cell's day ends within 0.0000001 of where it began, so a pond that drifts more slowly than that is taken as settled.
- **Lows.** An hour's low is the lowest of that hour's steps. The low for several hours, or for the day, is the lowest of their lows, and the worst hour is the first that has it.
- **Conditions.** Each is simulated by itself, in its own weather. The tables of reaches and hours are made from each cell's lowest oxygen and highest temperature under any of them.
- **The failing length.** It counts every cell that fails in any of the hours asked for, under any condition, and no other.
- **Stretches.** Every cell below the limit is in just one stretch, and no part of a healthy cell is in any. Failing cells that touch are in the same stretch, and none goes on past a healthy cell. A stretch's length and low are those of its cells.
- **Scores.** A plan is compared with today's stream, cell for cell, at your limit and by the daily low, even with `--hours`. It rescues the failing length today less the failing length after it, where a cell fails if it does under any condition. Its cost is that of its projects. Its score under one condition alone follows the same rules.
- **Harm.** A cell is harmed if, under any one condition, it passed and now fails, or it failed and its daily low falls by 0.5 mg/L or more. Every harmed cell counts against the plan just once: as made worse if it fails today, and otherwise as made to fail.
- **Pairs.** Every project is scored, and so is every pair within the budget that neither sets a key to two values nor leaves a cell dry under any condition. No other pair is.
- **Overrides.** Every project that sets a key to a different value than a condition does is found, even with `--under`.
- **The ranking.** It keeps every project, and never puts one that rescues stream below one that rescues less for the money. Ties in value go to the larger rescue.
- **The pick.** Of the scored plans within the budget, it has the most metres rescued less metres made worse, and is the cheapest that does. There's a pick exactly when that figure is above zero.

These parts are only tested:
- **Reading.** Tests check how the file and the command line are read, and that a sound file gets a report and not a refusal.
- **Changes.** Tests check that a project's or a condition's changes are applied, and reach the simulation. It's proved only that they leave every length alone.
- **The simulation as a whole.** Tests check the weather and the rates, and that each cell takes in the right share of the right water. They check that its daily cycle is found, and soon even in still water, and that the lows it's judged by come from its own day.
- **What goes in the report.** Tests check that each hour's stretches come from that hour's lows and your limit. They check the rows for reaches and conditions, "Each condition alone", and that the overrides that were found and the untried pairs get their lines.
- **Ties and blame.** Tests check the ties that go by the file's order, and which condition and plan a refusal blames.
- **Printing.** Tests check the wording of the report and the messages, and the exit codes.

Tests compare the simulation with published saturation values, the Streeter-Phelps sag curve, a whole stream's oxygen budget, a plain model that steps all the cells together, and for still water, one that repeats the day until it settles. They compare the printed pick, and the harm that it and each row own up to, with every plan worked out by hand, at several limits and under several conditions. They also compare each condition's figures and `--under` with files of one day each, and the stretches for `--hours` with the whole day's.

Every run also checks that each rate is in range, that reaches and cells come in downstream order, and that each inflow is on its reach.

## Working on the program
[NOTES.md](NOTES.md) has the rules that a change has to keep. Check a change with `stet prove --thorough`, and then `stet test --thorough --scripts`.

A run begins in src/main.stet, and goes through the modules of src/ in about this order:

| Job | Modules |
|-|-|
| Reading the file | those in reading/, beginning with `study_file` |
| Holding what it describes | `study`, `stream`, `weather`, `projects`, `conditions` |
| Taking the options | `choices`, `hours` |
| Running a plan, or refusing it | `runs`, `grid`, `refusals` |
| Simulating the water | `cycle`, `cell_days`, `rates`, `water`, and for ponds `still_water` and `balance` |
| Finding where it fails | `lows`, `outcome`, `stretches` |
| Judging the plans | `comparison`, `scoring`, `ranking` |
| Writing the report | `stream_report`, `project_report` |
| Sharing small things | `figures`, `mistake`, `money` |

A module's tests are beside it, and share the samples in src/samples.tests. Tests of the whole command are in src/end_to_end/, which has a file for each subject, and the model that works out the pick by hand is in its helpers/. The scripts in test/ run this page's examples, and time a large stream and a lagoon.
