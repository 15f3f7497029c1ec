
# Two harder days for Mill Creek. Add these lines to the end of mill-creek.txt.

[condition Drought]
Headwater: flow_l_s = 50
Dairy spring: flow_l_s = 12.5

[condition Heat wave]
air_low_c = 22
air_high_c = 37
