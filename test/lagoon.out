9,700 m of 13,400 m falls below 5 mg/L at some time of day.

Reach       Length  Failing  Lowest mg/L   Hour  Warmest °C
Woods      2,500 m      0 m         8.63  20:00        21.8
Meadow     4,000 m  3,300 m         2.52  06:00        32.1
Dairy Run  1,800 m  1,300 m         0.00  00:00        29.6
Lagoon       100 m    100 m         0.00  00:00        35.7
Town       5,000 m  5,000 m         2.97  06:00        31.6

Condition  Failing  Lowest mg/L
Base       3,000 m         0.00
Drought    8,900 m         0.00
Heat wave  7,200 m         0.00

Low-oxygen stretches by hour
Hour          Length  Lowest mg/L  Stretch
00:00-01:00  1,300 m         0.00  Dairy Run 500-1,800 m
               100 m         0.00  Lagoon 0-100 m
             3,400 m         3.92  Town 1,600-5,000 m
01:00-02:00  1,500 m         4.76  Meadow 1,400-2,900 m
             2,000 m         0.00  Meadow 3,500-4,000 m + Dairy Run 500-1,800 m + Lagoon 0-100 m + Town 0-100 m
             3,400 m         3.73  Town 1,600-5,000 m
02:00-03:00    300 m         4.85  Meadow 700-1,000 m
             4,500 m         0.00  Meadow 1,300-4,000 m + Dairy Run 500-1,800 m + Lagoon 0-100 m + Town 0-400 m
             3,400 m         3.58  Town 1,600-5,000 m
03:00-04:00  5,400 m         0.00  Meadow 700-4,000 m + Dairy Run 500-1,800 m + Lagoon 0-100 m + Town 0-700 m
             3,400 m         3.45  Town 1,600-5,000 m
04:00-05:00  5,700 m         0.00  Meadow 700-4,000 m + Dairy Run 500-1,800 m + Lagoon 0-100 m + Town 0-1,000 m
             3,400 m         3.34  Town 1,600-5,000 m
05:00-06:00  9,700 m         0.00  Meadow 700-4,000 m + Dairy Run 500-1,800 m + Lagoon 0-100 m + Town 0-5,000 m
06:00-07:00  9,700 m         0.00  Meadow 700-4,000 m + Dairy Run 500-1,800 m + Lagoon 0-100 m + Town 0-5,000 m
07:00-08:00  9,500 m         0.00  Meadow 900-4,000 m + Dairy Run 500-1,800 m + Lagoon 0-100 m + Town 0-5,000 m
08:00-09:00  6,300 m         0.00  Dairy Run 600-1,800 m + Lagoon 0-100 m + Town 0-5,000 m
09:00-10:00  1,200 m         0.54  Dairy Run 600-1,800 m
               100 m         0.00  Lagoon 0-100 m
             1,600 m         4.05  Town 100-1,700 m
             2,900 m         3.87  Town 2,100-5,000 m
10:00-11:00  1,100 m         0.90  Dairy Run 700-1,800 m
               100 m         0.00  Lagoon 0-100 m
             1,300 m         4.42  Town 200-1,500 m
             2,600 m         4.19  Town 2,400-5,000 m
11:00-12:00  1,100 m         1.26  Dairy Run 700-1,800 m
               100 m         0.00  Lagoon 0-100 m
               400 m         4.79  Town 400-800 m
             2,200 m         4.52  Town 2,800-5,000 m
12:00-13:00  1,100 m         1.60  Dairy Run 700-1,800 m
               100 m         0.00  Lagoon 0-100 m
             1,600 m         4.84  Town 3,400-5,000 m
13:00-14:00  1,100 m         1.88  Dairy Run 700-1,800 m
               100 m         0.00  Lagoon 0-100 m
14:00-15:00  1,100 m         2.10  Dairy Run 700-1,800 m
               100 m         0.00  Lagoon 0-100 m
15:00-16:00  1,100 m         2.23  Dairy Run 700-1,800 m
               100 m         0.00  Lagoon 0-100 m
16:00-17:00  1,100 m         2.24  Dairy Run 700-1,800 m
               100 m         0.00  Lagoon 0-100 m
17:00-18:00  1,100 m         2.10  Dairy Run 700-1,800 m
               100 m         0.00  Lagoon 0-100 m
18:00-19:00  1,100 m         1.79  Dairy Run 700-1,800 m
               100 m         0.00  Lagoon 0-100 m
19:00-20:00  1,200 m         1.18  Dairy Run 600-1,800 m
               100 m         0.00  Lagoon 0-100 m
20:00-21:00  1,200 m         0.37  Dairy Run 600-1,800 m
               100 m         0.00  Lagoon 0-100 m
21:00-22:00  1,300 m         0.00  Dairy Run 500-1,800 m
               100 m         0.00  Lagoon 0-100 m
             1,400 m         4.70  Town 1,700-3,100 m
22:00-23:00  1,300 m         0.00  Dairy Run 500-1,800 m
               100 m         0.00  Lagoon 0-100 m
             3,400 m         4.40  Town 1,600-5,000 m
23:00-24:00  1,300 m         0.00  Dairy Run 500-1,800 m
               100 m         0.00  Lagoon 0-100 m
             3,400 m         4.15  Town 1,600-5,000 m

Projects, by stream rescued for the money (judged by the daily low)
   Project               Cost  Rescued  m per 1,000  Lowest mg/L
1  Town riffles         9,000  4,500 m        500.0         0.00
2  Plant willows       24,000  3,300 m        137.5         0.00  makes 2,400 m worse that fails now
3  Dairy lagoon        15,000  1,900 m        126.7         0.00
4  Cut weeds            6,000    200 m         33.3         0.00  makes 1,000 m worse that fails now
5  Upgrade the works  250,000  1,100 m          4.4         0.00  over budget

Pairs, by stream rescued (best 5 of 5 tried)
   Project                         Cost  Rescued  m per 1,000  Lowest mg/L
1  Plant willows + Town riffles  33,000  8,300 m        251.5         0.00
2  Plant willows + Dairy lagoon  39,000  5,900 m        151.3         0.00
3  Dairy lagoon + Town riffles   24,000  5,500 m        229.2         0.00
4  Cut weeds + Town riffles      15,000  4,800 m        320.0         0.00
5  Cut weeds + Dairy lagoon      21,000  2,200 m        104.8         0.00

Each condition alone
Condition  Pick rescues  Own pick
Base            2,400 m  Plant willows + Dairy lagoon
Drought         7,500 m  Plant willows + Town riffles
Heat wave       6,400 m  Plant willows + Town riffles

Plant willows + Cut weeds wasn't tried, as both set Meadow: weeds_percent.
Helps most within the budget of 40,000: Plant willows + Town riffles, which rescues 8,300 m for 33,000.
9,700 m of 13,410 m falls below 5 mg/L at some time of day.

Reach       Length  Failing  Lowest mg/L   Hour  Warmest °C
Woods      2,500 m      0 m         8.63  20:00        21.8
Dairy Run  1,800 m  1,300 m         0.00  00:00        29.6
Culvert       10 m      0 m         8.63  21:00        21.8
Meadow     4,000 m  3,300 m         2.52  06:00        32.2
Lagoon       100 m    100 m         0.00  00:00        35.7
Town       5,000 m  5,000 m         2.96  06:00        31.6

Condition  Failing  Lowest mg/L
Base       3,000 m         0.00
Drought    8,900 m         0.00
Heat wave  7,200 m         0.00

Projects, by stream rescued for the money (judged by the daily low)
   Project               Cost  Rescued  m per 1,000  Lowest mg/L
1  Town riffles         9,000  4,500 m        500.0         0.00
2  Plant willows       24,000  3,300 m        137.5         0.00  makes 2,400 m worse that fails now
3  Dairy lagoon        15,000  1,900 m        126.7         0.00
4  Cut weeds            6,000    200 m         33.3         0.00  makes 1,000 m worse that fails now
5  Upgrade the works  250,000  1,100 m          4.4         0.00  over budget

Pairs, by stream rescued (best 5 of 5 tried)
   Project                         Cost  Rescued  m per 1,000  Lowest mg/L
1  Plant willows + Town riffles  33,000  8,300 m        251.5         0.00
2  Plant willows + Dairy lagoon  39,000  5,900 m        151.3         0.00
3  Dairy lagoon + Town riffles   24,000  5,500 m        229.2         0.00
4  Cut weeds + Town riffles      15,000  4,800 m        320.0         0.00
5  Cut weeds + Dairy lagoon      21,000  2,200 m        104.8         0.00

Each condition alone
Condition  Pick rescues  Own pick
Base            2,400 m  Plant willows + Dairy lagoon
Drought         7,500 m  Plant willows + Town riffles
Heat wave       6,400 m  Plant willows + Town riffles

Plant willows + Cut weeds wasn't tried, as both set Meadow: weeds_percent.
Helps most within the budget of 40,000: Plant willows + Town riffles, which rescues 8,300 m for 33,000.
9,700 m of 13,400 m falls below 5 mg/L at some time of day.

Reach       Length  Failing  Lowest mg/L   Hour  Warmest °C
Woods      2,500 m      0 m         8.63  20:00        21.8
Meadow     4,000 m  3,300 m         2.52  06:00        32.1
Dairy Run  1,800 m  1,300 m         0.00  00:00        29.6
Lagoon       100 m    100 m         0.00  00:00        35.7
Town       5,000 m  5,000 m         2.97  06:00        31.6

Condition  Failing  Lowest mg/L
Base       3,000 m         0.00
Drought    8,900 m         0.00
Heat wave  7,200 m         0.00
Wash-down  3,100 m         0.00

Projects, by stream rescued for the money (judged by the daily low)
   Project               Cost  Rescued  m per 1,000  Lowest mg/L
1  Town riffles         9,000  4,500 m        500.0         0.00
2  Plant willows       24,000  3,300 m        137.5         0.00  makes 2,400 m worse that fails now
3  Dairy lagoon        15,000  1,900 m        126.7         0.00
4  Cut weeds            6,000    200 m         33.3         0.00  makes 1,000 m worse that fails now
5  Upgrade the works  250,000  1,100 m          4.4         0.00  over budget
6  Separator           30,000    100 m          3.3         0.00
7  Aerator             34,000    100 m          2.9         0.00

Pairs, by stream rescued (best 5 of 8 tried)
   Project                         Cost  Rescued  m per 1,000  Lowest mg/L
1  Plant willows + Town riffles  33,000  8,300 m        251.5         0.00
2  Plant willows + Dairy lagoon  39,000  5,900 m        151.3         0.00
3  Dairy lagoon + Town riffles   24,000  5,500 m        229.2         0.00
4  Cut weeds + Town riffles      15,000  4,800 m        320.0         0.00
5  Town riffles + Separator      39,000  4,500 m        115.4         0.00

Each condition alone
Condition  Pick rescues  Own pick
Base            2,400 m  Plant willows + Dairy lagoon
Drought         7,500 m  Plant willows + Town riffles
Heat wave       6,400 m  Plant willows + Town riffles
Wash-down       2,500 m  Plant willows + Dairy lagoon

Plant willows + Cut weeds wasn't tried, as both set Meadow: weeds_percent.
Helps most within the budget of 40,000: Plant willows + Town riffles, which rescues 8,300 m for 33,000.
