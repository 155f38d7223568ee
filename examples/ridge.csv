# A made-up ridge, as a surveyor might export it.
units feet
Point,Northing,Easting,Elevation,Description
1,5020.00,2000.00,650.10,corner
2,5000.00,2330.00,644.96,corner
3,5190.00,2380.00,658.38,corner
4,5270.00,2210.00,643.70,corner
5,5230.00,2015.00,640.28,corner
6,5036.06,2028.71,651.27,ground
7,5072.49,2031.88,654.48,ground
8,5094.57,2038.02,653.54,ground
9,5148.10,2023.32,644.30,ground
10,5168.62,2029.22,642.50,ground
11,5209.29,2046.90,641.14,ground
12,5034.43,2083.08,648.16,ground
13,5061.61,2078.34,652.87,ground
14,5113.83,2078.24,653.79,ground
15,5145.79,2075.56,648.59,ground
16,5164.54,2079.11,645.92,ground
17,5212.19,2081.20,641.97,ground
18,5023.74,2110.23,645.40,ground
19,5069.35,2123.77,651.93,ground
20,5114.09,2120.25,655.70,ground
21,5150.11,2120.14,651.56,ground
22,5182.22,2112.48,645.83,ground
23,5220.45,2113.67,642.65,ground
24,5025.34,2164.09,644.26,ground
25,5063.21,2146.26,649.69,ground
26,5103.47,2166.17,655.06,ground
27,5135.22,2158.04,655.96,ground
28,5172.26,2155.17,650.70,ground
29,5212.04,2151.42,644.81,ground
30,5044.70,2197.02,645.25,ground
31,5080.29,2199.37,649.80,ground
32,5116.78,2203.55,655.42,ground
33,5131.91,2199.11,656.82,ground
34,5186.15,2203.66,652.37,ground
35,5211.66,2204.71,648.25,ground
36,5028.07,2240.13,644.10,ground
37,5071.76,2242.96,646.80,ground
38,5094.52,2229.84,650.59,ground
39,5151.76,2243.49,657.56,ground
40,5182.21,2225.12,654.71,ground
41,5201.62,2232.85,652.16,ground
42,5041.45,2270.05,644.58,ground
43,5059.06,2283.95,645.22,ground
44,5094.08,2277.75,648.34,ground
45,5135.94,2280.24,654.93,ground
46,5186.54,2284.14,657.80,ground
47,5221.96,2275.13,652.20,ground
48,5024.85,2310.43,644.74,ground
49,5058.75,2317.39,645.25,ground
50,5102.79,2307.74,648.37,ground
51,5131.75,2317.65,652.26,ground
52,5183.83,2304.02,658.55,ground
53,5221.01,2310.53,655.28,ground
