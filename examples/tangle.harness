# A few `apart` lines cut the search short, with only 14 wires. Five are left loose, but only four
# if the `wire` lines are put in the order of their numbers.
connector C0 pins p
connector C1 pins p
connector C2 pins p
junction j0 j1 j2 j3 j4 j5 j6 j7 j9
channel c0 j1 j0 85
channel c1 j2 j1 100
channel c2 j3 j1 65
channel c4 j5 j4 30
channel c6 j7 j2 130
channel c8 j9 j4 10
channel c13 j9 j7 45
channel c15 j0 j4 70
channel c17 j6 j7 65
channel c18 j3 j4 30
channel c20 j5 j6 140
channel c21 C0 j7 95
channel c23 C0 j4 55
channel c24 C1 j6 120
channel c25 C1 j3 95
channel c27 C2 j1 25
wire w3 C0.p C1.p
wire w2 C1.p C2.p noisy
wire w16 C2.p C1.p noisy
wire w18 C2.p C0.p
wire w17 C2.p C1.p noisy
wire w11 C0.p C1.p
wire w19 C2.p C0.p
wire w1 C1.p C2.p noisy
wire w4 C0.p C1.p
wire w9 C0.p C1.p
wire w6 C0.p C1.p
wire w13 C0.p C1.p
wire w8 C0.p C1.p
wire w14 C0.p C1.p
apart w17 w1 from w8 w18
apart w9 w3 from w16 w4
apart w1 w9 from w13 w14
apart w6 w16 w8 from w2 w13
apart w11 w4 w17 from w19 w9
apart w11 from w6 w14
