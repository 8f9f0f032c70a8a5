// The owner's records.

// Returns a sample file. To keep them short, `samples` may have a comma in place of any line break.
pub fn sample_file(rate: F64, samples: Str) -> Text {
  "rate {rate}\n" + samples.replace(", ", "\n") + "\n"
}

// A P wave at 4 s, under a much larger microseism.
pub const microseism: Str = embed "../examples/microseism.txt"

// A P wave at 1.6 s, under a hum and a large offset.
pub const hum = sample_file(50.0, """
  -19839 15152 40066, -20202 15036 39828, -19943 14804 40120, -19852 15168 40040
  -20205 15014 39835, -19925 14821 40137, -19877 15186 40022, -20212 14982 39842
  -19895 14831 40149, -19896 15198 39998, -20211 14960 39853, -19876 14849 40160
  -19925 15200 39976, -20208 14930 39865, -19855 14866 40169, -19944 15205 39958
  -20197 14906 39878, -19836 14887 40170, -19971 15210 39936, -20194 14889 39902
  -19818 14915 40175, -20005 15205 39915, -20180 14865 39916, -19807 14937 40177
  -20031 15200 39891, -20161 14846 39938, -19799 14966 40172, -20056 15194 39877
  -20141 14826 39960, -19791 14990 40167, -20079 15182 39858, -20126 14816 39981
  -19786 15017 40161, -20099 15170 39853, -20099 14805 39999, -19789 15041 40147
  -20124 15155 39838, -20073 14796 40025, -19794 15067 40136, -20143 15135 39830
  -20054 14793 40047, -19801 15094 40117, -20164 15113 39828, -20023 14791 40064
  -19808 15119 40105, -20180 15089 39826, -19998 14796 40086, -19821 15136 40080
  -20192 15065 39826, -19978 14795 40105, -19838 15149 40065, -20203 15036 39825
  -19945 14805 40125, -19856 15173 40040, -20208 15010 39832, -19924 14819 40135
  -19878 15187 40018, -20213 14986 39842, -19900 14833 40151, -19896 15195 39998
  -20213 14958 39853, -19876 14847 40160, -19922 15206 39976, -20207 14932 39862
  -19854 14869 40173, -19949 15207 39956, -20198 14909 39882, -19836 14889 40172
  -19974 15214 39931, -20193 14888 39897, -19821 14911 40173, -20000 15208 39911
  -20174 14862 39914, -19809 14938 40176, -20024 15204 39896, -20163 14846 39932
  -19800 14965 40174, -20051 15195 39880, -20140 14827 39956, -19792 14991 40169
  -20080 15182 39866, -20147 14859 39974, -19824 15098 40149, -20148 15271 39836
  -20148 14906 39988, -19828 15133 40136, -20158 15221 39833, -20097 14836 40016
  -19799 15077 40132, -20137 15115 39833, -20034 14751 40049, -19772 15035 40125
  -20136 15048 39833, -20001 14731 40070, -19787 15066 40109, -20166 15056 39827
  -19994 14782 40083, -19825 15140 40083, -20200 15082 39820, -19983 14826 40105
  -19854 15189 40057, -20214 15069 39823, -19962 14836 40117, -19865 15191 40043
  -20213 15020 39831, -19917 14818 40135, -19871 15171 40027, -20205 14970 39842
  -19887 14814 40149, -19892 15179 40000, -20203 14943 39858, -19868 14834 40161
  -19920 15195 39978, -20206 14930 39866, -19860 14871 40167
  """)

// A weak P wave at 3 s, between a slow swell and noise.
pub const weak_wave = sample_file(50.0, """
  90 -20 24, 92 -25 19, 100 -33 18, 103 -35 21, 97 -33 5, 85 -32 10, 95 -32 10, 98 -30 13
  103 -38 8, 100 -40 4, 96 -36 1, 97 -38 3, 100 -34 12, 100 -37 5, 101 -36 0, 110 -36 -3
  108 -46 0, 103 -46 1, 105 -41 -10, 93 -38 -17, 102 -51 -14, 95 -38 -5, 96 -46 -12, 102 -45 -16
  94 -49 -4, 100 -47 -22, 95 -53 -22, 94 -47 -16, 106 -44 -24, 97 -50 -25, 94 -56 -17, 91 -45 -29
  100 -50 -34, 99 -48 -37, 97 -57 -32, 93 -50 -29, 89 -57 -37, 99 -51 -40, 87 -47 -36, 90 -57 -41
  84 -47 -44, 80 -55 -38, 82 -48 -46, 89 -55 -45, 82 -49 -54, 79 -46 -50, 81 -53 -54, 82 -54 -45
  77 -46 -54, 72 -40 -44, 83 -38 -44, 75 -46 -48, 80 -39 -59, 71 -49 -54, 72 -42 -53, 66 -45 -55
  65 -45 -54, 64 -38 -61, 63 -36 -61, 72 -40 -60, 63 -34 -61, 65 -34 -61, 62 -38 -65, 61 -37 -61
  61 -26 -72, 59 -27 -64, 63 -29 -71, 57 -29 -66, 50 -34 -69, 48 -27 -71, 54 -26 -64, 52 -25 -66
  60 -25 -68, 46 -18 -71, 52 -18 -75, 44 -22 -68, 43 -11 -75, 48 -11 -77, 51 -13 -72, 40 -6 -78
  39 0 -75, 40 1 -72, 43 -3 -79, 38 -6 -78, 42 1 -76, 45 2 -77, 36 12 -77, 34 6 -73, 30 11 -72
  30 12 -78, 28 16 -76, 36 18 -73, 31 23 -71, 31 24 -68, 34 32 -72, 30 30 -72, 26 22 -74
  29 35 -73, 29 33 -76, 35 42 -83, 25 39 -73, 33 42 -79, 21 44 -78, 27 54 -78, 27 52 -75
  32 48 -79, 34 70 -73, 24 58 -76, 26 55 -75, 18 64 -75, 24 73 -83, 31 70 -73, 26 75 -73
  29 76 -75, 21 79 -71, 26 81 -70, 24 86 -70, 27 89 -78, 31 81 -79, 28 88 -68, 30 95 -77
  37 95 -69, 32 100 -75, 29 96 -71, 38 106 -73, 34 104 -68, 37 105 -67, 42 113 -75, 39 120 -68
  36 119 -68, 44 119 -66, 37 119 -65, 41 122 -71, 40 128 -64, 46 128 -61, 40 129 -69, 41 133 -62
  43 137 -65, 49 142 -64, 47 140 -64, 43 141 -65, 50 145 -61, 56 144 -65, 59 147 -64, 58 153 -64
  63 157 -60, 69 148 -64, 69 150 -59, 56 165 -60, 71 165 -56, 68 162 -56, 86 171 -65, 90 176 -76
  109 179 -68, 109 182 -65, 109 173 -67, 100 181 -63, 96 183 -67, 85 166 -61, 76 174 -50
  77 177 -49, 70 174 -49, 73 174 -48, 78 180 -45, 83 189 -46, 92 186 -51, 94 189 -54, 107 192 -57
  116 191 -53, 115 195 -61, 115 191 -59, 125 186 -58, 122 198 -60, 120 198 -57, 128 196 -57
  117 196 -53, 119 190 -53, 122 195 -49, 120 195 -48, 126 195 -47, 123 196 -51, 124 195 -55
  132 189 -47, 138 188 -48, 140 197 -46
  """)

// A P wave at 1.008 s, in meters a second and with an offset.
pub const in_meters = sample_file(62.5, """
  3999999e-9 -2499998e-9 1200000e-9, 3999999e-9 -2500007e-9 1200000e-9
  4000001e-9 -2500006e-9 1200005e-9, 4000005e-9 -2499999e-9 1200006e-9
  4000001e-9 -2499999e-9 1200001e-9, 4000001e-9 -2500000e-9 1199996e-9
  3999999e-9 -2500004e-9 1200001e-9, 4000000e-9 -2499998e-9 1200003e-9
  3999996e-9 -2500004e-9 1200004e-9, 3999993e-9 -2500007e-9 1199994e-9
  3999999e-9 -2499996e-9 1200003e-9, 3999994e-9 -2500002e-9 1199998e-9
  4000000e-9 -2499999e-9 1200003e-9, 3999997e-9 -2500000e-9 1200001e-9
  4000007e-9 -2499996e-9 1200007e-9, 4000003e-9 -2499999e-9 1200001e-9
  3999997e-9 -2499998e-9 1199996e-9, 4000000e-9 -2500001e-9 1200001e-9
  4000000e-9 -2499995e-9 1200004e-9, 3999998e-9 -2500004e-9 1200011e-9
  3999999e-9 -2500000e-9 1199999e-9, 3999999e-9 -2499997e-9 1200000e-9
  3999998e-9 -2499995e-9 1200003e-9, 4000002e-9 -2499994e-9 1200004e-9
  4000003e-9 -2500003e-9 1200000e-9, 4000002e-9 -2500003e-9 1200001e-9
  3999996e-9 -2499998e-9 1200003e-9, 4000000e-9 -2499999e-9 1200005e-9
  3999999e-9 -2499996e-9 1199999e-9, 4000000e-9 -2500000e-9 1200000e-9
  3999996e-9 -2499996e-9 1200000e-9, 4000001e-9 -2500001e-9 1200000e-9
  3999999e-9 -2500002e-9 1200003e-9, 3999998e-9 -2500005e-9 1200001e-9
  4000001e-9 -2500003e-9 1199999e-9, 3999993e-9 -2499998e-9 1200003e-9
  3999999e-9 -2500002e-9 1200001e-9, 4000002e-9 -2499997e-9 1200003e-9
  3999998e-9 -2499999e-9 1199998e-9, 4000001e-9 -2500003e-9 1200004e-9
  3999999e-9 -2499999e-9 1199999e-9, 3999997e-9 -2499997e-9 1200000e-9
  4000000e-9 -2500002e-9 1200001e-9, 4000002e-9 -2500002e-9 1199997e-9
  4000002e-9 -2500002e-9 1200000e-9, 4000003e-9 -2500001e-9 1199996e-9
  4000000e-9 -2500001e-9 1199998e-9, 4000000e-9 -2500005e-9 1199997e-9
  4000000e-9 -2499998e-9 1199998e-9, 3999996e-9 -2500003e-9 1199999e-9
  4000001e-9 -2499999e-9 1199998e-9, 3999998e-9 -2499998e-9 1200003e-9
  3999997e-9 -2499999e-9 1200000e-9, 3999997e-9 -2499998e-9 1199994e-9
  4000009e-9 -2500007e-9 1200002e-9, 4000002e-9 -2500000e-9 1199997e-9
  4000002e-9 -2500003e-9 1200005e-9, 3999997e-9 -2499998e-9 1200002e-9
  4000000e-9 -2500002e-9 1199998e-9, 3999999e-9 -2500001e-9 1200000e-9
  4000004e-9 -2499995e-9 1200003e-9, 3999997e-9 -2500002e-9 1199997e-9
  4000004e-9 -2499998e-9 1199999e-9, 3999959e-9 -2500043e-9 1200042e-9
  3999879e-9 -2500106e-9 1200107e-9, 3999846e-9 -2500132e-9 1200146e-9
  3999847e-9 -2500136e-9 1200141e-9, 3999893e-9 -2500102e-9 1200109e-9
  3999951e-9 -2500039e-9 1200044e-9, 4000014e-9 -2499986e-9 1199985e-9
  4000069e-9 -2499935e-9 1199938e-9, 4000105e-9 -2499902e-9 1199902e-9
  4000106e-9 -2499901e-9 1199895e-9, 4000087e-9 -2499920e-9 1199915e-9
  4000047e-9 -2499951e-9 1199956e-9, 3999998e-9 -2499998e-9 1199998e-9
  3999956e-9 -2500041e-9 1200038e-9, 3999933e-9 -2500066e-9 1200068e-9
  3999921e-9 -2500069e-9 1200074e-9, 3999935e-9 -2500064e-9 1200064e-9
  3999960e-9 -2500040e-9 1200038e-9, 3999994e-9 -2500010e-9 1200006e-9
  4000026e-9 -2499982e-9 1199980e-9, 4000049e-9 -2499958e-9 1199959e-9
  4000052e-9 -2499951e-9 1199944e-9, 4000054e-9 -2499955e-9 1199954e-9
  4000038e-9 -2499972e-9 1199963e-9, 4000014e-9 -2499989e-9 1199985e-9
  3999993e-9 -2500011e-9 1200013e-9, 3999971e-9 -2500022e-9 1200025e-9
  3999958e-9 -2500037e-9 1200044e-9, 3999957e-9 -2500040e-9 1200038e-9
  3999973e-9 -2500024e-9 1200025e-9, 3999987e-9 -2500013e-9 1200012e-9
  4000005e-9 -2499994e-9 1199995e-9, 4000016e-9 -2499981e-9 1199977e-9
  4000031e-9 -2499976e-9 1199968e-9, 4000023e-9 -2499975e-9 1199970e-9
  4000024e-9 -2499979e-9 1199979e-9, 4000009e-9 -2499991e-9 1199989e-9
  4000002e-9 -2499999e-9 1200007e-9, 3999991e-9 -2500013e-9 1200015e-9
  3999981e-9 -2500016e-9 1200016e-9, 3999983e-9 -2500021e-9 1200018e-9
  3999980e-9 -2500018e-9 1200015e-9, 3999990e-9 -2500007e-9 1200008e-9
  4000001e-9 -2500002e-9 1200002e-9, 4000006e-9 -2500000e-9 1199995e-9
  4000012e-9 -2499994e-9 1199990e-9, 4000015e-9 -2499987e-9 1199984e-9
  """)

// A P wave at 1 s, as up, north and east.
pub const upright_quake = sample_file(40.0, """
  3 2 -4, -7 -2 1, 0 3 -2, 9 3 10, 1 -1 -4, 4 5 1, 2 -1 -2, -1 -9 -5, 0 1 5, 3 2 0, -11 0 -4
  2 -1 -2, -3 -1 -10, -8 6 2, -2 -2 -2, 16 3 0, -3 -12 1, 7 5 1, -3 -6 0, -2 -6 8, -5 -3 -12
  8 -1 0, 1 -4 -3, 1 -4 2, 6 4 7, 5 9 1, 2 -5 -1, -4 0 -5, 2 13 -4, 3 3 -4, -2 -3 2, -3 13 4
  6 11 7, -1 2 0, 1 5 -10, -8 -2 2, -3 -1 5, 3 -1 -2, -7 2 0, -5 2 -2, -2 -8 4, 409 -139 -215
  611 -210 -323, 564 -192 -300, 325 -109 -175, 2 -2 2, -284 94 131, -408 153 215, -368 123 189
  -213 74 110, -4 -5 -2, 187 -61 -96, 265 -96 -147, 246 -77 -127, 133 -40 -72, 9 -1 -7, -117 39 56
  -180 58 88, -159 56 82, -94 36 50, -6 1 9, 79 -31 -33, 128 -39 -72, 99 -27 -57, 64 -18 -31
  9 1 3, -49 19 40, -82 20 46, -76 25 32, -35 14 25, -3 0 -11, 38 -9 -17
  """)

// What comes before a gap, at 20 samples a second and with an offset.
pub const before_slow_gap = sample_file(20.0, """
  3997 -2502 1199, 4006 -2500 1206, 3996 -2503 1202, 4003 -2499 1194, 4002 -2507 1196
  3998 -2499 1205, 3993 -2500 1198, 3989 -2500 1203, 3997 -2494 1196, 4003 -2492 1205
  3994 -2507 1196, 3999 -2502 1204, 4000 -2492 1192, 4000 -2502 1198, 4002 -2497 1193
  3986 -2497 1205, 4006 -2495 1199, 4006 -2497 1199, 3998 -2501 1195, 4005 -2508 1201
  4008 -2498 1195, 4502 -2655 1525, 4508 -2645 1526, 4142 -2534 1292, 3778 -2438 1054
  3677 -2404 1000, 3843 -2451 1095, 4078 -2523 1248, 4185 -2563 1325, 4130 -2537 1282
  4000 -2489 1195, 3889 -2476 1136, 3904 -2471 1138, 3971 -2485 1186, 4050 -2505 1219
  4054 -2518 1234, 4038 -2504 1220, 3988 -2489 1200, 3959 -2485 1176, 3973 -2497 1175
  """)

// What comes before a gap, at 100 samples a second and with no offset.
pub const before_fast_gap = sample_file(100.0, """
  5 -1 2, 6 1 -9, 0 5 -3, 0 5 -5, 5 2 -2, 0 -3 -5, -5 -6 -6, 1 2 1, -1 0 -5, 5 -6 -1, -2 7 -2
  215 -69 135, 405 -114 252, 538 -160 351, 606 -171 390, 624 -188 412, 576 -177 374, 472 -131 302
  333 -102 223, 165 -57 98, -3 -5 -2, -148 49 -95, -282 81 -193, -392 116 -252, -439 132 -286
  -448 128 -288, -414 125 -257, -342 96 -221, -246 73 -167, -123 33 -79, 4 0 -2, 113 -32 76
  204 -59 137, 289 -81 168, 308 -86 199, 325 -98 206, 285 -91 195, 243 -71 160, 167 -47 119
  88 -26 61
  """)

// A P wave at 25 s, in a record whose first sample is a fill value.
pub const late_quake = sample_file(25.0, """
  1e20 1e20 1e20, 1 9 -1, 5 -11 -7, -2 9 5, -3 2 -13, -5 7 -7, -5 9 0, 4 8 4, -1 1 -2, 8 -8 0
  7 -3 -5, -2 4 2, 7 -3 -3, 1 -3 0, 2 7 6, 6 3 -7, 7 -5 6, 2 8 1, -1 -3 -1, -5 -6 -5, 0 -2 1
  0 5 4, 1 -2 10, -3 0 -5, 3 4 1, -1 -1 -4, -5 1 -1, 3 -13 0, -3 1 4, -2 -4 -8, -1 -1 -3, -2 2 -2
  7 3 2, 1 -3 0, -1 3 9, -2 5 1, -2 0 4, 3 10 -1, -6 3 2, -2 -8 6, 2 9 -1, -9 4 -2, -1 0 -1
  1 -4 -3, 6 2 -4, -7 -3 -7, 1 -9 -2, -2 14 4, 1 -8 -7, 2 0 -1, 1 0 5, 0 9 -2, -3 2 1, -4 -4 -6
  6 2 7, -12 -4 -2, 1 -9 2, 4 1 0, 0 -3 -1, -7 4 3, 0 2 6, -1 -4 -3, -4 -3 4, 3 7 2, -5 -5 -3
  -3 -1 1, -2 -5 -8, 5 11 2, 3 -4 5, -6 5 3, 1 0 -2, 0 -3 6, 10 -3 -7, 2 10 -2, -3 8 2, 8 0 1
  4 -1 -1, 3 -6 -1, 1 1 -5, 2 2 0, -4 5 -4, 1 0 -3, 0 1 6, 4 -5 6, 7 -4 7, 10 -4 -2, 3 -5 0
  4 -1 5, -6 8 -9, -4 6 -1, 10 0 -1, -1 5 -3, -2 -1 -7, -1 4 3, -5 4 2, 0 -6 7, -1 2 -6, 5 3 11
  -3 -1 11, -7 -2 -1, 3 4 -9, 0 -5 -3, 1 4 7, -5 -3 -2, 1 0 -2, -10 -7 2, 0 -5 -2, 9 -5 -3, -3 7 2
  0 1 -3, -1 2 -2, -5 1 5, 2 3 -1, -2 5 5, -2 5 4, -1 4 5, -2 1 1, -2 0 -1, 3 -1 1, -1 1 3, -6 3 5
  -5 1 0, 2 -7 5, 2 -3 -3, -4 4 -2, 2 -1 -1, 3 2 3, -5 -5 8, 7 3 -6, -5 0 -8, 0 0 5, -5 5 -9
  1 -3 6, 0 -5 -4, 3 -7 10, -2 -12 1, 15 -13 -5, 5 2 -9, -5 -1 6, 0 1 3, 2 11 -7, 1 -3 -9, 1 2 6
  -1 5 -9, 1 6 6, -2 -9 8, -3 1 -10, 10 -3 2, -2 2 9, 1 -8 -2, -14 -2 3, -6 5 7, 1 2 6, 1 -1 8
  -2 -2 1, -7 1 3, 7 3 3, -2 5 -4, 13 -2 -1, 2 -4 2, -6 4 2, 1 -4 9, 1 0 4, 3 -7 -8, 9 13 1
  -3 7 -4, 2 9 -10, 6 -5 -10, -4 -6 4, 7 -2 3, 3 4 1, -6 -5 1, -10 -3 -13, 0 5 5, -1 6 -1
  -3 -5 -4, 10 2 4, 2 2 6, -3 -3 -2, 3 5 3, -10 -6 4, 2 -5 4, -4 -2 2, -11 -6 -4, 5 -9 11, 4 -1 2
  5 5 1, -4 1 7, -7 3 9, 4 -3 -1, 5 3 5, 1 2 2, 0 -10 3, -8 2 9, -1 0 1, 2 0 4, -2 5 -1, 0 -5 -1
  -3 0 9, 0 -7 -1, 2 3 3, 1 1 1, -2 -6 -2, 5 10 2, -5 8 -4, -2 -7 -3, 4 8 -1, 1 7 -2, 4 -1 -4
  0 4 1, -6 5 6, 5 -3 -3, -6 3 -8, -6 4 3, 6 7 4, -7 2 5, -4 1 4, -8 9 -4, 2 0 -2, 5 4 1, 2 2 -1
  -2 5 -3, -5 4 -6, 1 -2 -2, -2 -4 -4, -2 -3 -4, 0 -3 -8, -12 -8 -7, 0 -2 -7, 4 -4 7, 4 -7 8
  4 -4 2, -6 3 -10, 2 -8 0, 5 0 -7, 9 -1 -1, -3 1 -2, -2 0 -5, -5 3 -5, -2 -2 0, -10 4 -4
  -7 -4 -18, -5 -2 -5, 3 8 1, 1 4 3, 7 2 1, 2 3 -6, 3 -9 -4, -2 4 4, 7 8 1, 5 -1 2, 5 -14 -3
  9 1 -1, -5 0 3, 4 0 -1, -10 -3 0, 0 3 -4, -4 1 -5, -5 -3 -1, 5 5 6, -7 -5 6, 7 -7 6, 6 -8 3
  3 1 1, -7 5 -1, 6 -1 -1, 4 -2 -1, 5 7 -3, -6 4 -2, -4 -7 0, 0 10 5, 5 3 5, 3 -1 1, 8 -5 2
  4 -8 6, -3 3 6, 2 5 5, -1 -2 5, -6 3 1, -3 -2 0, 6 10 1, 1 -4 2, 5 -7 -9, 18 8 -4, -2 1 0
  6 -4 -3, -1 3 -5, -1 5 -1, 4 -7 0, -9 -8 2, -2 3 -7, 4 -1 2, 1 12 1, 0 -6 5, -1 -2 -5, 3 3 10
  -4 1 -10, -3 3 -4, 0 -3 4, 1 1 -6, -2 0 -5, -7 1 0, 1 -3 12, 1 7 8, 1 3 -1, -2 4 5, -2 -3 6
  0 7 -5, -5 2 -1, 4 5 -1, 8 2 1, 3 -2 0, 9 2 1, -4 -5 2, -4 -3 2, 8 8 -8, 3 5 9, -7 3 -2, 6 -2 -6
  -2 3 3, -5 7 7, -7 -4 -1, 9 0 3, -6 6 0, -5 -2 -6, -2 4 2, -1 0 -5, -5 -2 2, 2 8 0, -2 2 -1
  4 9 1, 0 -2 4, 2 -6 2, -3 1 0, -4 5 -6, -6 -4 0, 1 8 2, -4 -1 5, -3 2 -4, 3 5 11, 3 -7 -7
  -7 6 3, -6 5 2, -2 -9 0, 3 -1 5, 8 -7 1, -4 0 -3, 3 2 -2, -6 3 6, 0 3 -5, 2 -1 -6, 6 -3 2
  2 -2 -5, 10 -1 0, -5 -1 -7, -3 -3 -1, -2 -9 -2, -3 0 -6, 0 -4 -12, -1 1 2, 3 -7 3, 4 -6 -2
  -1 11 8, 1 -1 -9, -6 5 0, 0 2 6, -7 -5 6, -1 7 7, -9 -9 0, -2 6 5, -8 0 -2, 0 4 2, 1 -1 0
  -1 0 2, 2 -5 -2, -6 7 1, -2 -2 5, 2 -5 -4, -7 6 -5, 6 -2 5, 7 -9 6, -13 -1 -2, -3 5 2, -5 2 1
  0 -5 7, 2 2 -4, -3 -8 12, 1 6 -5, -7 -8 11, 0 0 -7, -3 -4 2, 10 3 2, 0 -6 8, -6 -2 -3, -4 -6 -4
  0 0 -10, -8 6 1, -3 6 1, -4 -1 2, 4 6 -2, -3 -6 7, -9 -7 -3, 3 2 0, -3 5 -3, 7 0 3, -4 -1 3
  -8 4 -7, 0 3 5, 4 -5 -2, 0 4 -1, 8 2 4, 5 2 -1, 0 -1 -5, 6 -6 -8, 0 0 6, 5 -3 -1, 1 4 2, -7 5 0
  -5 -5 -2, -2 4 -4, 6 -1 -1, -2 -3 -7, -3 0 16, 1 -4 1, -2 -5 5, 0 3 6, 10 2 4, 1 -2 -12
  -2 -10 -8, 0 3 2, -3 -2 -3, -1 -6 -11, -5 1 -6, 2 -9 7, -2 -11 -9, -4 1 -4, -1 -7 4, -5 8 5
  11 1 12, -2 -3 11, -5 1 11, -4 -1 1, 4 -3 6, -8 -2 -6, -3 0 9, 0 6 2, 5 -1 11, -9 1 8, -5 4 2
  -9 3 1, -3 1 -5, -7 -1 9, -5 5 -3, 1 -3 2, -4 1 0, 5 4 -6, 0 0 -17, 2 -11 4, 0 0 -1, -6 3 -10
  -1 -1 -3, -7 2 -4, -5 5 1, -3 -3 -1, 2 -9 0, -2 5 7, -4 2 3, 2 -2 -4, 8 -1 -8, 4 6 7, -2 5 2
  7 -2 -4, 9 10 -4, -4 2 2, 0 11 3, 2 -4 1, -1 -2 -3, -1 0 -4, -6 1 -2, 1 5 -3, 5 7 -12, -1 6 12
  -2 -6 -6, -11 5 -6, 8 -3 5, -5 -9 0, 3 -9 -3, 9 2 -5, 3 -2 3, -1 0 -1, -1 -2 -2, -2 2 0, 7 -3 -2
  -7 1 0, -4 -1 0, -6 6 1, 7 5 -9, 2 -4 -8, -5 4 2, 6 3 0, 0 5 -1, 5 -4 -12, -1 5 -3, -4 0 -6
  2 0 5, -4 -2 -5, -3 3 -8, -6 7 6, 3 3 3, -2 3 -3, -1 5 -4, -2 -4 2, 6 3 3, -3 9 0, 1 -6 2
  3 -2 -4, -1 -5 -9, -11 -9 3, 5 3 0, 4 3 1, 5 0 -2, 1 3 0, -5 -11 0, -2 0 -6, -3 -1 3, 1 -12 8
  -1 6 11, -1 -2 -2, 6 4 5, -1 1 2, 0 -11 3, -2 9 7, 7 6 0, 3 -3 -4, 3 8 -2, -4 3 4, -6 -5 -6
  -5 7 -1, -2 -6 7, 8 -7 0, 0 10 0, 9 -2 1, -5 -6 10, -14 8 -6, 2 -2 11, 2 3 5, -1 6 -4, -8 7 -1
  2 -3 -5, 5 11 -2, -1 -2 7, 0 13 -1, 4 -4 6, -13 -8 -1, -10 -8 -7, -3 4 5, -5 11 -1, 3 -3 -1
  1 2 7, -4 0 4, 3 0 -2, 0 0 -2, -7 6 1, 7 -1 2, 1 -5 -3, -12 0 -5, 1 3 5, 4 4 -6, 2 0 -3, 7 -6 -9
  -10 5 9, -1 5 8, 0 -3 1, 0 -12 -9, -6 4 -1, 3 3 -3, 1 2 4, 0 -5 4, -1 0 5, 3 -1 2, -2 4 5
  4 -3 -1, 2 4 7, 3 11 -6, 2 -4 5, -13 2 -13, -2 1 2, 6 -2 -4, 2 3 1, -11 1 0, -2 -4 -2, 1 2 2
  6 1 5, 7 2 -10, -6 -2 3, 2 8 -9, 4 8 -1, 1 -1 0, -7 -5 -11, -2 -3 -3, -3 -6 4, -2 -6 5, -1 0 4
  4 -1 1, -7 -2 8, -6 0 1, 4 0 2, 4 -5 0, 1 -1 -6, 2 9 -3, 0 -4 8, -2 -1 -2, -3 5 -1, -6 -5 0
  -1 -2 4, -1 5 1, 0 -1 9, 5 3 3, -1 0 1, -1 -1 3, 3 -8 2, -8 -1 1, 0 -2 -7, -3 0 5, 0 -1 3
  6 -5 4, 545 -161 341, 509 -147 337, 63 -13 49, -339 90 -214, -361 108 -233, -80 16 -59
  195 -54 132, 250 -76 153, 80 -27 55, -119 27 -68, -169 48 -107, -69 30 -42, 61 -21 39
  109 -41 68, 62 -15 43, -24 7 -28, -72 29 -59, -51 10 -32, 9 -11 8, 57 -19 31, 38 -16 26, 2 4 0
  -30 9 -20, -27 0 -23
  """)

// A P wave at 1 s, from a sensor that's nearly upside down.
pub const overturned = sample_file(40.0, """
  7 -6 -9, -2 -5 -2, 0 -4 -4, -2 -1 7, -3 -3 2, 2 3 0, -4 3 3, -2 0 -2, 6 -4 1, -1 -7 1, -2 2 1
  0 9 3, 1 -4 4, 0 -1 -1, -6 8 -5, -7 6 2, -6 1 3, -4 -1 0, -5 10 3, 0 2 7, 5 0 0, 2 2 -4, 2 0 -4
  0 -1 -6, -1 2 1, 5 3 -8, 9 3 3, 4 -2 1, -4 0 0, -4 1 11, 6 3 -2, 4 3 7, -1 -2 -1, -2 0 -4, 3 1 0
  1 6 -3, -2 1 -2, 2 1 1, 3 4 8, 3 9 -7, -4 -3 -4, 467 141 314, 613 185 412, 395 118 274, 0 -2 3
  -344 -107 -230, -445 -132 -295, -286 -95 -196, -1 3 1, 244 73 166, 315 98 210, 212 64 133, -1 -3 3
  -174 -51 -118, -226 -79 -158, -139 -36 -93, -1 3 3, 120 42 88, 162 54 114, 99 33 72, 9 2 -3
  -91 -21 -59, -112 -33 -80, -81 -28 -53, -6 0 2, 62 19 44, 81 26 61, 52 19 39, 3 -1 -1, -46 -19 -35
  """)
