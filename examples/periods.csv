name,hours
M2,12.4206012
S2,12
N2,12.65834751
K1,23.93447213
O1,25.81933871
M4,6.210300601
MS4,6.103339275
M6,4.140200401
K2,11.96723606
P1,24.06588766
