distance_m,ground_m,trees_m,name,relay
0,2110,0,Tallo Gaun school,
100,2090,0,,
200,2069,6,,
300,2053,0,,
400,2038,0,,
500,2020,6,,
600,2030,4,,
700,2042,0,,
800,2062,8,,
900,2073,4,,
1000,2089,0,,
1100,2099,0,,
1200,2145,0,,
1300,2190,4,,
1400,2232,4,Salla Danda,
1500,2225,0,,
1600,2219,4,,
1700,2210,4,,
1800,2230,8,,
1900,2244,6,,
2000,2257,0,,
2100,2275,0,,
2200,2288,4,,
2300,2307,8,,
2400,2322,2,Deurali pass,
2500,2303,4,,
2600,2279,4,,
2700,2258,8,,
2800,2243,6,,
2900,2222,8,,
3000,2226,6,,
3100,2228,0,,
3200,2234,4,,
3300,2238,6,Shrine,no
3400,2206,0,,
3500,2187,0,,
3600,2158,4,,
3700,2132,8,,
3800,2105,6,,
3900,2112,4,,
4000,2122,0,,
4100,2130,6,,
4200,2136,6,,
4300,2141,0,,
4400,2150,0,Pari Gaun health post,
