# Stream Oxygen at Dawn

`dawn` carries warmth, organic waste and dissolved oxygen down a branching stream through day and night. It lists the stretches where fish run short, hour by hour, and ranks your restoration projects by how much stream they rescue for the money.

    stet build -o tmp/dawn
    tmp/dawn examples/mill-creek.txt
    tmp/dawn examples/mill-creek.txt --with "Plant willows" --with "Dairy lagoon"

The last line shows the stream as it would be after those projects. The one before it prints this, among other rows:

    2,800 m of 13,300 m falls below 5 mg/L at some time of day.

    Hour          Length  Lowest mg/L  Stretch
    03:00-04:00    400 m         4.41  Dairy Run 1,400-1,800 m
    04:00-05:00  2,400 m         4.50  Meadow 2,100-4,000 m + Dairy Run 1,400-1,800 m + Town 0-100 m
    08:00-21:00                        none

       Project               Cost  Rescued  m per 1,000  Lowest mg/L
    1  Cut weeds            6,000  1,600 m        266.7         4.29
    2  Plant willows       24,000  2,300 m         95.8         4.29

    Helps most within the budget of 40,000: Plant willows + Dairy lagoon, which rescues 2,800 m for 39,000.

"Rescued" is the stream whose daily low rises to the limit, less any that falls below it. Each pair that the budget covers is simulated together, since two projects may rescue the same water.

It exits with 0 after a report, 1 if it refuses what the file describes or what `--with` names, 2 for a wrong command line or an unreadable file, and 3 if output was lost.

## Describing a stream
Copy [examples/mill-creek.txt](examples/mill-creek.txt), and describe a hot, clear day at low flow. Each `[heading]` is followed by `key = value` lines, and `# ` starts a comment. Sections may come in any order. A key with no default is required.

| Heading | Key | Default | Meaning |
|-|-|-|-|
| `[day]` | `sunrise`, `sunset` | | times such as 06:00 and 20:15 |
| | `air_low_c`, `air_high_c` | | from 0 to 50 |
| | `noon_sun_w_m2` | 850 | sunlight at its strongest |
| | `elevation_m` | 0 | thin air gives less oxygen |
| `[study]` | `oxygen_limit_mg_l` | 5 | a cell fails below this |
| | `budget` | no limit | a whole number, in the same money as the costs |
| | `cell_m` | 100 | the longest cell that a reach is cut into |
| | `step_s` | 60 | the time step, which has to divide an hour |
| `[reach NAME]` | `length_m`, `width_m`, `depth_m` | | whole metres of length, and the average width and depth |
| | `into` | the mouth | the reach whose top it flows into. Just one reach leaves this out |
| | `shade_percent` | 0 | how much of the sun is blocked |
| | `weeds_percent` | 0 | how much of the bed is covered |
| | `weed_photosynthesis_g_m2_day` | 40 | oxygen that full cover makes in unlimited light |
| | `weed_respiration_g_m2_day` | 10 | oxygen that full cover uses |
| | `bed_demand_g_m2_day` | 0.5 | oxygen that the mud uses |
| | `decay_per_day` | 0.3 | how fast waste decays |
| | `reaeration_per_day` | estimated | how fast air gets in |
| `[inflow NAME]` | `reach` | | where a headwater, a spring or a discharge enters |
| | `at_m` | 0 | how far down that reach |
| | `flow_l_s`, `temperature_c`, `oxygen_mg_l` | | steady through the day |
| | `waste_mg_l` | | all the oxygen that its waste will use, about 1.5 times a five-day BOD |
| `[project NAME]` | `cost` | | a whole number |
| | `Meadow: shade_percent = 65` | | a new value for any key of a reach or an inflow, except `length_m`, `into`, `reach` and `at_m` |

Rates are at 20 °C. For a project that adds water, list an inflow with a flow of 0, and have the project raise it.

## The model
Each cell is well mixed, and each step replaces part of it with the water from above. A step that would carry water past a whole cell is refused, with the longest one that would fit. The same day repeats until the stream does too, so there are no starting values to guess.

- **Warmth** moves toward a balance of the air, evaporation and the unshaded sun. Warm water holds less oxygen (Benson and Krause), and speeds up every rate.
- **Air** moves oxygen toward saturation, at O'Connor and Dobbins's rate for the depth and speed unless you give one.
- **Weeds** make oxygen in the light, and respire day and night. Shade doesn't thin them by itself, so a planting project should lower `weeds_percent` too.
- **Waste** uses oxygen as it decays. Where there's none left, it's carried on.

It's a tool for comparing projects, and hasn't been checked against a real stream. The default rates are typical ones, so adjust them until it matches a dawn reading of your own. It has no separate ammonia, floating algae or withdrawals, and depth doesn't follow flow. Long cells blur a short dip, so before you decide, halve `cell_m` and `step_s` and see that the ranking holds.

## What's proved, and what's only tested
These are proved for every input:
- Cells are refused exactly when one is dry or a step would carry more water than it holds. Working out each cell's volume and flow is only tested.
- No mixing or step makes oxygen negative, and no more waste decays in a step than there was oxygen for.
- When two flows join, the warmth, waste and oxygen of the mixture are their means by flow, to within rounding. Sending each flow to the right cell is only tested.
- The cells that are put in stretches are just those below the limit. Two that touch are in the same one, and none goes on past a healthy cell. Turning them into named lengths, and finding each hour's low, are only tested.
- A cell's daily low is the lowest of all its steps, and the metres gained or lost are those of the cells whose daily low crosses the limit. Comparing the right two runs is only tested.
- The ranking keeps every project, and never puts one that rescues stream below one that rescues less for the money.
- Of the plans that were scored, the one that's picked is within the budget, rescues the most, and is the cheapest that does. One is picked whenever an affordable plan rescues anything. Finding the pairs and their costs is only tested.

The rates and the daily cycle are only tested: against published saturation values, the Streeter-Phelps sag curve, and a plain model that steps all the cells together. So are reading the file and printing the report. That each rate is in range, and that cells come in downstream order, is checked at run time.
