distance_m,ground_m,trees_m,roof_m
0,1000,0,6
200,1005,0,
400,1000,0,
