speed,kw
0.7,4
1,12
1.5,42
2,100
4,100
