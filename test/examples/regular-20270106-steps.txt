Cross Sums
No. 20270106, regular ride, about 20 minutes

+-----+-----+-----+-----+-----+-----+-----+-----+-----+-----+
|#####|#####|#####|23\##|34\##|10\##|#####|16\##|27\##|11\##|
+-----+-----+-----+-----+-----+-----+-----+-----+-----+-----+
|#####|#####|##\20|     |     |     |##\ 7|     |     |     |
+-----+-----+-----+-----+-----+-----+-----+-----+-----+-----+
|#####|#####|##\13|     |     |     |##\21|     |     |     |
+-----+-----+-----+-----+-----+-----+-----+-----+-----+-----+
|#####|11\##|38\10|     |     |     |24\ 5|     |     |23\##|
+-----+-----+-----+-----+-----+-----+-----+-----+-----+-----+
|##\ 6|     |     |33\34|     |     |     |     |     |     |
+-----+-----+-----+-----+-----+-----+-----+-----+-----+-----+
|##\23|     |     |     |     |10\16|     |     |     |     |
+-----+-----+-----+-----+-----+-----+-----+-----+-----+-----+
|##\38|     |     |     |     |     |     | 6\ 7|     |     |
+-----+-----+-----+-----+-----+-----+-----+-----+-----+-----+
|#####|14\13|     |     |##\11|     |     |     |#####|#####|
+-----+-----+-----+-----+-----+-----+-----+-----+-----+-----+
|##\15|     |     |     |##\ 7|     |     |     |#####|#####|
+-----+-----+-----+-----+-----+-----+-----+-----+-----+-----+
|##\24|     |     |     |##\10|     |     |     |#####|#####|
+-----+-----+-----+-----+-----+-----+-----+-----+-----+-----+

1. Row 6, column 5: 38 across leaves 3 5 6 7 8 9; 10 down leaves 1 2 3 4; write 3.
2. Row 4, column 2: 6 across leaves 1 2 4 5; 38 down leaves 3 5 6 7 8 9; write 5.
3. Row 6, column 9: 7 across leaves 1 2 3 4 5 6; 23 down leaves 6 8 9; write 6.
4. Row 3, column 3: 10 across leaves 1 2 3 4 5 6 7; 23 down leaves 6 8 9; write 6.
5. Row 4, column 1: 6 across leaves 1; 11 down leaves 1 2 3 4 5 6 7 8; write 1.
6. Row 6, column 8: 7 across leaves 1; 27 down leaves 1 2 3 4 5 6 7 8 9; write 1.
No more steps in ink. Cells left: 52.
