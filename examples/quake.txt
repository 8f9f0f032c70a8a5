# A synthetic P wave at 2 s, from back azimuth 57.3 at incidence 32.
# The sensor's azimuth is 140, and its tilt is 12. The columns are Z, H1 and H2.
rate 100
-11.6 3.1 2.7
4.4 10.1 7.9
-3.4 -10.6 10.4
2.9 -3.4 8.6
-3.2 -10.1 -3.2
4.9 -1.9 2.5
-7.6 -0.3 -6.1
-9.9 8.5 11.9
-7.7 -10.0 -2.1
-0.2 -6.5 -4.5
-6.7 11.4 11.8
-6.9 -11.1 -4.1
-3.4 -6.1 8.0
1.0 5.9 3.1
8.0 -10.7 3.1
-4.0 -4.2 -4.8
6.8 2.5 4.4
-3.3 11.3 -6.3
-6.5 0.2 -7.9
1.2 11.2 6.3
5.6 4.0 0.6
4.3 10.2 -5.0
-0.6 10.0 -9.2
-0.3 10.4 3.7
3.5 -4.6 7.2
-1.6 -3.2 0.5
2.1 -7.1 11.7
-9.2 -8.1 -0.0
10.5 -10.0 -4.1
-2.2 9.6 -8.7
4.5 9.9 0.2
-2.3 -7.5 7.3
-5.1 5.8 9.7
-11.9 -9.2 -0.8
-7.7 -0.7 2.2
5.9 -0.6 12.0
-4.1 -1.9 0.4
6.9 -8.6 0.6
1.7 7.5 8.4
-6.1 5.2 -3.0
-1.5 2.2 -10.1
6.5 -0.5 7.3
-9.2 -4.8 4.2
3.7 10.3 5.4
5.5 -9.9 -10.9
10.1 11.4 -10.8
-6.5 11.6 -8.4
2.7 -4.6 -4.7
-8.2 1.7 -0.8
-10.8 -10.6 -6.7
2.2 -8.6 -0.9
9.8 -9.1 0.7
8.3 -9.8 -10.7
7.9 -3.0 5.5
-8.6 11.7 0.4
4.6 0.2 9.0
1.3 4.9 10.1
-7.0 8.1 6.6
-10.9 1.0 10.7
8.8 -1.2 9.8
-0.3 7.5 5.5
0.1 9.3 -4.6
0.8 -2.8 -11.9
11.1 -6.0 1.7
12.0 -7.3 -9.7
11.3 -1.9 1.5
0.5 3.9 1.5
-3.1 10.7 2.4
0.6 -1.3 -3.3
6.2 3.9 -6.3
-11.9 7.2 11.0
-7.2 11.9 2.6
-10.6 -8.5 -1.0
4.8 11.6 -8.4
-8.3 -8.4 -9.4
-9.9 -2.7 0.3
-0.1 -11.6 -8.5
-10.4 2.0 -8.4
8.5 -1.5 9.2
-9.9 11.8 -6.8
7.4 -4.2 4.5
-10.1 -7.8 6.0
-7.0 -3.4 12.0
-3.8 -7.1 6.8
2.0 -4.6 11.4
5.4 -2.0 -0.0
-10.4 -1.8 11.6
7.0 3.6 4.4
3.3 -8.6 -0.5
8.6 -4.6 -8.5
-11.3 4.2 -6.4
4.8 -11.4 5.7
5.0 9.5 -4.2
10.3 -7.9 10.5
7.8 -11.5 4.8
2.0 2.3 -11.1
-6.1 0.9 -10.2
5.3 1.2 -5.3
0.1 -11.5 5.9
1.7 7.4 12.0
-5.2 -7.0 -9.2
11.1 -2.3 2.0
-8.5 -8.1 1.5
-10.9 5.5 -1.2
6.7 8.5 -6.4
11.0 10.9 5.8
6.1 4.3 -0.2
4.9 10.7 1.1
-4.4 -3.2 8.8
-9.2 -8.3 -4.1
4.2 -1.2 3.5
7.1 3.4 -8.8
-9.0 3.3 -0.8
4.8 5.0 5.6
6.0 9.3 11.9
-11.7 8.0 5.1
7.3 -4.8 -5.9
1.6 0.4 3.2
3.4 8.4 -5.1
10.0 -10.9 5.5
8.8 -4.7 7.8
-4.4 -11.5 -0.5
-1.8 -3.2 -8.9
5.7 6.9 7.4
-5.7 6.3 8.1
11.7 6.3 -10.4
1.6 5.2 8.1
-8.6 1.7 -10.1
11.5 2.9 6.4
11.8 1.6 11.8
-9.0 0.4 3.2
8.5 -3.3 10.9
0.1 5.6 11.7
-0.5 10.9 3.6
9.6 7.0 8.8
-8.5 9.5 8.7
5.5 5.1 10.7
-2.5 11.7 5.0
-4.1 -10.8 -7.8
9.0 -10.3 -10.5
1.7 0.2 4.0
-11.6 -11.2 4.4
2.5 9.0 -10.6
-8.4 5.3 -5.0
0.1 -2.1 -1.7
-3.4 0.1 0.1
-4.9 0.6 9.7
8.9 -11.8 -11.7
-8.7 -4.3 11.8
3.2 -9.0 8.0
3.1 -5.6 3.6
7.6 -0.3 8.0
7.4 -11.5 8.3
-8.9 -10.8 -10.3
6.6 6.5 -0.6
9.7 -3.4 11.4
-5.1 6.8 -1.9
5.2 -4.3 4.8
9.6 -0.5 -6.2
-2.7 6.1 11.8
2.7 11.3 -10.3
9.0 8.0 3.6
-5.3 -10.4 -11.4
11.9 -2.2 5.6
10.8 5.7 11.4
5.2 -3.1 -4.3
-2.5 8.8 8.9
11.1 4.1 4.6
3.7 -4.0 -4.8
7.9 1.5 8.7
-5.7 10.6 -1.6
8.6 5.5 -3.0
-9.2 -6.4 1.7
8.1 -7.5 -3.2
5.5 -0.5 0.9
5.9 -9.3 11.9
9.6 2.8 -6.6
-2.7 -9.7 7.8
6.1 7.2 1.7
-11.0 9.3 -0.3
-2.6 -7.0 9.0
-10.2 -6.6 -5.0
-3.4 -9.0 -4.6
11.1 6.8 -0.6
3.0 5.6 1.4
10.6 1.8 -1.6
-6.5 -3.1 -2.0
1.0 0.3 -3.4
6.5 2.8 4.6
-9.1 4.8 2.5
-10.0 -3.8 -1.3
11.5 -7.2 10.5
-11.5 -7.7 10.9
1.1 -1.8 -4.2
8.7 4.7 11.2
4.7 -7.2 3.2
10.4 -3.2 -4.1
-3.2 8.0 -10.1
11.3 -7.1 0.0
6.3 7.8 2.0
9.7 11.0 6.5
250.3 -80.8 159.1
439.8 -119.8 288.8
582.5 -179.2 389.1
663.7 -193.3 422.5
678.4 -193.3 430.2
621.3 -177.0 396.3
507.3 -159.1 319.2
352.5 -112.2 228.7
167.4 -64.2 102.7
-1.9 1.0 8.7
-155.8 124.1 -83.8
-283.8 200.9 -173.3
-367.2 193.1 -246.1
-433.3 156.8 -291.1
-452.7 76.1 -306.6
-424.6 10.5 -268.4
-363.3 10.5 -226.2
-250.1 50.0 -152.2
-110.4 70.7 -60.8
24.7 79.7 5.3
132.3 39.7 72.1
195.8 -37.9 129.1
249.8 -117.8 160.7
281.5 -151.8 173.4
281.8 -152.7 178.2
270.3 -111.9 173.0
239.8 -48.5 147.1
171.5 24.2 103.6
93.8 37.1 64.4
17.6 31.9 7.2
-81.2 22.7 -55.2
-132.1 -18.1 -92.3
-194.2 2.8 -110.4
-204.8 21.1 -129.4
-200.1 60.1 -139.0
-176.3 84.7 -110.4
-145.4 109.1 -100.2
-86.6 65.6 -67.6
-50.2 21.1 -28.0
-0.0 -19.3 -12.1
39.0 -54.1 32.8
70.9 -57.5 52.9
105.7 -38.6 81.0
136.1 -12.1 94.3
138.6 8.5 84.0
122.8 -9.3 75.8
100.2 -18.0 67.4
56.8 -29.0 37.4
24.2 -41.4 21.3
-1.1 -43.3 -13.2
-31.2 -10.0 -21.5
-62.3 19.6 -44.8
-63.4 58.1 -50.1
-93.8 56.6 -54.8
-87.5 36.9 -51.1
-91.6 19.4 -48.6
-64.1 1.4 -48.1
-64.2 -26.6 -32.6
-16.8 -7.0 -16.5
6.9 -0.8 -11.9
26.6 19.7 16.3
40.0 18.8 32.2
49.3 14.8 46.5
68.3 -13.6 46.5
64.1 -22.5 30.1
46.8 -34.9 26.1
42.0 -31.8 35.9
29.6 -13.0 28.1
23.2 6.0 2.5
2.1 16.2 2.9
-14.6 17.1 -14.0
-29.8 8.9 -27.0
-32.1 1.4 -15.3
-44.5 -13.0 -30.3
-35.8 -5.3 -25.9
-40.9 -7.9 -34.7
-29.6 14.5 -24.9
-17.3 9.4 -19.2
-15.6 19.9 0.4
8.2 14.0 0.5
1.8 -9.3 5.3
15.5 -25.5 10.5
27.9 -10.7 15.6
28.0 -29.0 12.0
15.4 -2.7 25.0
30.0 8.4 17.6
31.8 2.3 10.8
4.3 12.3 3.3
4.5 -6.5 0.6
-2.5 -6.3 -1.8
1.1 -11.1 4.0
-15.8 -13.3 -10.3
-20.2 13.2 -11.4
-16.1 12.3 -11.3
-12.1 26.0 -14.1
-15.2 5.6 -17.2
-10.4 6.7 -8.1
-13.3 -1.7 -13.6
-3.0 3.8 -16.1
