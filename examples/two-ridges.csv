distance_m,ground_m,trees_m,name
0,2260,0,Tallo Gaun school
100,2251,0,
200,2238,0,
300,2224,0,
400,2209,0,
500,2205,0,
600,2201,11,
700,2201,10,
800,2199,8,
900,2192,12,
1000,2190,9,
1100,2190,8,
1200,2191,8,
1300,2198,10,
1400,2203,9,
1500,2205,10,
1600,2212,13,
1700,2214,13,Deurali pass
1800,2200,12,
1900,2179,11,
2000,2150,9,
2100,2115,10,
2200,2081,12,
2300,2055,8,
2400,2033,12,
2500,2020,13,
2600,2014,12,
2700,1997,11,
2800,1980,11,
2900,1956,9,
3000,1931,8,
3100,1905,0,
3200,1884,0,
3300,1868,0,
3400,1852,0,
3500,1845,0,Kalo Khola
3600,1852,0,
3700,1865,0,
3800,1880,0,
3900,1903,0,
4000,1920,0,
4100,1942,0,
4200,1953,0,
4300,1960,0,
4400,1968,13,
4500,1985,16,
4600,2008,16,
4700,2033,14,
4800,2056,12,
4900,2076,14,
5000,2085,16,
5100,2089,13,
5200,2094,13,
5300,2105,12,
5400,2114,12,
5500,2126,14,
5600,2128,16,Salla Danda
5700,2119,14,
5800,2110,13,
5900,2098,15,
6000,2082,16,
6100,2067,12,
6200,2054,13,
6300,2050,15,
6400,2050,14,
6500,2053,0,
6600,2059,0,
6700,2059,0,
6800,2062,0,
6900,2066,0,
7000,2081,0,
7100,2095,0,
7200,2105,0,Mathlo Gaun health post
