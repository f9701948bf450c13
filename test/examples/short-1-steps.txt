Cross Sums
No. 1, short ride, about 10 minutes

+-----+-----+-----+-----+-----+-----+-----+-----+
|#####|10\##|18\##|#####|#####|34\##| 6\##| 4\##|
+-----+-----+-----+-----+-----+-----+-----+-----+
|##\12|     |     |#####|18\ 8|     |     |     |
+-----+-----+-----+-----+-----+-----+-----+-----+
|##\ 5|     |     |33\16|     |     |     |     |
+-----+-----+-----+-----+-----+-----+-----+-----+
|#####|##\27|     |     |     |     |23\##|#####|
+-----+-----+-----+-----+-----+-----+-----+-----+
|#####|##\34|     |     |     |     |     |#####|
+-----+-----+-----+-----+-----+-----+-----+-----+
|#####|16\##| 9\12|     |     |     |     | 7\##|
+-----+-----+-----+-----+-----+-----+-----+-----+
|##\28|     |     |     |     |##\14|     |     |
+-----+-----+-----+-----+-----+-----+-----+-----+
|##\14|     |     |     |#####|##\ 8|     |     |
+-----+-----+-----+-----+-----+-----+-----+-----+

1. Row 1, column 5: 8 across leaves 1 2 3 4 5; 34 down leaves 4 6 7 8 9; write 4.
2. Row 1, column 6: 8 across leaves 1 3; 6 down leaves 1 2 4 5; write 1.
3. Row 1, column 7: 8 across leaves 3; 4 down leaves 1 3; write 3.
4. Row 5, column 5: 12 across leaves 1 2 3 4 5 6; 34 down leaves 6 7 8 9; write 6.
5. Row 5, column 3: 12 across leaves 1 2 3; 33 down leaves 3 4 5 6 7 8 9; write 3.
6. Row 2, column 6: 16 across leaves 1 2 3 4 5 6 7 8 9; 6 down leaves 5; write 5.
7. Row 2, column 7: 16 across leaves 1 2 3 4 6 7 8; 4 down leaves 1; write 1.
No more steps in ink. Cells left: 28.
