# Mill Creek on a hot, clear day at low summer flow. The figures are made up.

[day]
sunrise = 06:00
sunset = 20:00
air_low_c = 16
air_high_c = 31
elevation_m = 150

[study]
oxygen_limit_mg_l = 5
budget = 40000

[reach Woods]
into = Meadow
length_m = 2500
width_m = 2.5
depth_m = 0.3
shade_percent = 85

[reach Meadow]
into = Town
length_m = 4000
width_m = 3.5
depth_m = 0.45
shade_percent = 10
weeds_percent = 85

[reach Dairy Run]
into = Town
length_m = 1800
width_m = 1.5
depth_m = 0.35
shade_percent = 30
weeds_percent = 20
bed_demand_g_m2_day = 1.5
decay_per_day = 0.5

[reach Town]
length_m = 5000
width_m = 4
depth_m = 0.55
shade_percent = 45
weeds_percent = 20
bed_demand_g_m2_day = 1

[inflow Headwater]
reach = Woods
flow_l_s = 100
temperature_c = 16
oxygen_mg_l = 9.2
waste_mg_l = 1.5

[inflow Dairy spring]
reach = Dairy Run
flow_l_s = 25
temperature_c = 17
oxygen_mg_l = 8.5
waste_mg_l = 2

[inflow Dairy yard]
reach = Dairy Run
at_m = 400
flow_l_s = 2
temperature_c = 22
oxygen_mg_l = 0.5
waste_mg_l = 450

[inflow Sewage works]
reach = Town
at_m = 1200
flow_l_s = 25
temperature_c = 21
oxygen_mg_l = 4
waste_mg_l = 45

# Trees shade the water, and in time the weeds thin out under them.
[project Plant willows]
cost = 24000
Meadow: shade_percent = 65
Meadow: weeds_percent = 35

[project Cut weeds]
cost = 6000
Meadow: weeds_percent = 72

[project Dairy lagoon]
cost = 15000
Dairy yard: waste_mg_l = 60

[project Town riffles]
cost = 9000
Town: reaeration_per_day = 6

[project Upgrade the works]
cost = 250000
Sewage works: waste_mg_l = 8
Sewage works: oxygen_mg_l = 7
