0
0
1
0
4
6
14
16
28
33
31
30
58
62
97
100
104
99
0
0
1
0
