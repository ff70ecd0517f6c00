name,hours
O1,25.81933871
P1,24.06588766
K1,23.93447213
N2,12.65834751
M2,12.4206012
S2,12
K2,11.96723606
M4,6.210300601
MS4,6.103339275
M6,4.140200401
