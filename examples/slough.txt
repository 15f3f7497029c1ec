# A slow, weedy reach, whose bad dawn shows only in short cells. The figures are made up.

[day]
sunrise = 06:00
sunset = 20:00
air_low_c = 16
air_high_c = 31

[study]
cell_m = 100
step_s = 60

[reach Slough]
length_m = 1000
width_m = 6
depth_m = 0.5
weeds_percent = 70
shade_percent = 30

[inflow Spring]
reach = Slough
flow_l_s = 10
temperature_c = 18
oxygen_mg_l = 9
waste_mg_l = 2
