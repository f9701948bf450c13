Cross Sums
No. 3, long ride, about 30 minutes

+-----+-----+-----+-----+-----+-----+-----+-----+-----+-----+-----+-----+
|#####|34\##|39\##|19\##| 3\##|#####|#####|#####|16\##|12\##|#####|#####|
+-----+-----+-----+-----+-----+-----+-----+-----+-----+-----+-----+-----+
|##\11|     |     |     |     |#####|11\##|23\11|     |     |#####|#####|
+-----+-----+-----+-----+-----+-----+-----+-----+-----+-----+-----+-----+
|##\23|     |     |     |     | 5\28|     |     |     |     |#####|#####|
+-----+-----+-----+-----+-----+-----+-----+-----+-----+-----+-----+-----+
|##\13|     |     |     | 9\20|     |     |     |11\##|#####|#####|#####|
+-----+-----+-----+-----+-----+-----+-----+-----+-----+-----+-----+-----+
|##\16|     |     | 3\ 7|     |     |17\10|     |     |#####|42\##|28\##|
+-----+-----+-----+-----+-----+-----+-----+-----+-----+-----+-----+-----+
|##\13|     |     |     |     |28\ 6|     |     |     |11\16|     |     |
+-----+-----+-----+-----+-----+-----+-----+-----+-----+-----+-----+-----+
|##\ 8|     |     |     |10\17|     |     |     |13\14|     |     |     |
+-----+-----+-----+-----+-----+-----+-----+-----+-----+-----+-----+-----+
|##\17|     |     |##\11|     |     |     | 7\30|     |     |     |     |
+-----+-----+-----+-----+-----+-----+-----+-----+-----+-----+-----+-----+
|#####|#####|#####|##\15|     |     | 8\ 5|     |     | 6\ 8|     |     |
+-----+-----+-----+-----+-----+-----+-----+-----+-----+-----+-----+-----+
|#####|#####|#####| 3\##|15\14|     |     |     |14\ 8|     |     |     |
+-----+-----+-----+-----+-----+-----+-----+-----+-----+-----+-----+-----+
|#####|#####|##\21|     |     |     |     |##\11|     |     |     |     |
+-----+-----+-----+-----+-----+-----+-----+-----+-----+-----+-----+-----+
|#####|#####|##\11|     |     |#####|#####|##\23|     |     |     |     |
+-----+-----+-----+-----+-----+-----+-----+-----+-----+-----+-----+-----+

1. Row 5, column 11: 16 across leaves 7 9; 28 down leaves 1 2 3 4 5 6 7; write 7.
2. Row 5, column 10: 16 across leaves 9; 42 down leaves 3 4 5 6 7 8 9; write 9.
3. Row 7, column 11: 30 across leaves 6 7 8 9; 28 down leaves 1 2 3 4 5 6; write 6.
4. Row 10, column 8: 11 across leaves 1 2 3 5; 14 down leaves 5 6 8 9; write 5.
5. Row 10, column 10: 11 across leaves 1 2 3; 42 down leaves 3 4 5 6 7 8; write 3.
6. Row 8, column 8: 5 across leaves 1 2 3 4; 13 down leaves 4 5 6 7 8 9; write 4.
7. Row 7, column 8: 30 across leaves 7 8 9; 13 down leaves 9; write 9.
8. Row 8, column 7: 5 across leaves 1; 7 down leaves 1 2 3 4 5 6; write 1.
9. Row 11, column 3: 11 across leaves 2 3 4 5 6 7 8 9; 3 down leaves 1 2; write 2.
10. Row 11, column 4: 11 across leaves 9; 15 down leaves 6 7 8 9; write 9.
11. Row 9, column 7: 14 across leaves 1 2 3 4 5 6 7 8 9; 7 down leaves 6; write 6.
12. Row 11, column 8: 23 across leaves 1 2 3 4 5 6 7 8 9; 14 down leaves 9; write 9.
13. Row 10, column 3: 21 across leaves 1 2 3 4 5 6 7 8 9; 3 down leaves 1; write 1.
14. Row 10, column 4: 21 across leaves 3 4 5 6 7 8 9; 15 down leaves 6; write 6.
15. Row 10, column 6: 21 across leaves 5 9; 8 down leaves 1 2 3 5 6 7; write 5.
16. Row 9, column 6: 14 across leaves 1 3 5 7; 8 down leaves 3; write 3.
17. Row 9, column 5: 14 across leaves 5; 28 down leaves 1 2 3 4 5 6 7 8 9; write 5.
18. Row 10, column 5: 21 across leaves 9; 28 down leaves 1 2 3 4 6 7 8 9; write 9.
No more steps in ink. Cells left: 61.
