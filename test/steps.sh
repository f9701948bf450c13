#!/bin/sh
# Compares whole pages with the owner's examples of worked solutions.
set -eu

# Runs the program with these options, and compares what it prints with standard input.
expect_page() {
  "$PROGRAM" "$@" > out < /dev/null
  diff - out
}

expect_page --ride short --seed 1 --steps << 'END'
Cross Sums
No. 1, short ride, about 10 minutes

+-----+-----+-----+-----+-----+-----+-----+-----+
|#####|10\##|18\##|#####|#####|34\##| 6\##| 4\##|
+-----+-----+-----+-----+-----+-----+-----+-----+
|##\12|     |     |#####|18\ 8|     |     |     |
+-----+-----+-----+-----+-----+-----+-----+-----+
|##\ 5|     |     |33\16|     |     |     |     |
+-----+-----+-----+-----+-----+-----+-----+-----+
|#####|##\27|     |     |     |     |23\##|#####|
+-----+-----+-----+-----+-----+-----+-----+-----+
|#####|##\34|     |     |     |     |     |#####|
+-----+-----+-----+-----+-----+-----+-----+-----+
|#####|16\##| 9\12|     |     |     |     | 7\##|
+-----+-----+-----+-----+-----+-----+-----+-----+
|##\28|     |     |     |     |##\14|     |     |
+-----+-----+-----+-----+-----+-----+-----+-----+
|##\14|     |     |     |#####|##\ 8|     |     |
+-----+-----+-----+-----+-----+-----+-----+-----+

1. Row 1, column 5: 8 across leaves 1 2 3 4 5; 34 down leaves 4 6 7 8 9; write 4.
2. Row 1, column 6: 8 across leaves 1 3; 6 down leaves 1 2 4 5; write 1.
3. Row 1, column 7: 8 across leaves 3; 4 down leaves 1 3; write 3.
4. Row 5, column 5: 12 across leaves 1 2 3 4 5 6; 34 down leaves 6 7 8 9; write 6.
5. Row 5, column 3: 12 across leaves 1 2 3; 33 down leaves 3 4 5 6 7 8 9; write 3.
6. Row 2, column 6: 16 across leaves 1 2 3 4 5 6 7 8 9; 6 down leaves 5; write 5.
7. Row 2, column 7: 16 across leaves 1 2 3 4 6 7 8; 4 down leaves 1; write 1.
No more steps in ink. Cells left: 28.
END

expect_page --ride short --seed 573 --steps << 'END'
Cross Sums
No. 573, short ride, about 10 minutes

+-----+-----+-----+-----+-----+-----+-----+-----+
|#####|#####|#####|27\##|24\##|#####|27\##|23\##|
+-----+-----+-----+-----+-----+-----+-----+-----+
|#####|#####|##\16|     |     |##\13|     |     |
+-----+-----+-----+-----+-----+-----+-----+-----+
|#####|#####|##\ 8|     |     |22\16|     |     |
+-----+-----+-----+-----+-----+-----+-----+-----+
|#####|30\##|10\34|     |     |     |     |     |
+-----+-----+-----+-----+-----+-----+-----+-----+
|##\21|     |     |     |19\ 7|     |     |     |
+-----+-----+-----+-----+-----+-----+-----+-----+
|##\24|     |     |     |     |     |#####|#####|
+-----+-----+-----+-----+-----+-----+-----+-----+
|##\ 9|     |     |##\11|     |     |#####|#####|
+-----+-----+-----+-----+-----+-----+-----+-----+
|##\ 7|     |     |##\16|     |     |#####|#####|
+-----+-----+-----+-----+-----+-----+-----+-----+

1. Row 2, column 4: 8 across leaves 1 2 3 5 6 7; 24 down leaves 7 8 9; write 7.
2. Row 1, column 4: 16 across leaves 7 9; 24 down leaves 8 9; write 9.
3. Row 3, column 4: 34 across leaves 4 6 7 8 9; 24 down leaves 8; write 8.
4. Row 7, column 1: 7 across leaves 1 2 3 4 5 6; 30 down leaves 6 7 8 9; write 6.
5. Row 7, column 2: 7 across leaves 1; 10 down leaves 1 2 3 4; write 1.
6. Row 4, column 2: 21 across leaves 4 5 6 7 8 9; 10 down leaves 2 3 4; write 4.
7. Row 4, column 6: 7 across leaves 1 2 4; 27 down leaves 3 4 5 6 7 8 9; write 4.
8. Row 2, column 6: 16 across leaves 7 9; 27 down leaves 6 8 9; write 9.
9. Row 3, column 6: 34 across leaves 4 6 7 9; 27 down leaves 6 8; write 6.
10. Row 1, column 6: 13 across leaves 4 5 6 7 8 9; 27 down leaves 8; write 8.
11. Row 1, column 7: 13 across leaves 5; 23 down leaves 1 2 3 4 5 6 7 8 9; write 5.
12. Row 2, column 7: 16 across leaves 7; 23 down leaves 1 2 3 4 6 7 8 9; write 7.
13. Row 4, column 7: 7 across leaves 1 2; 23 down leaves 2 3 8 9; write 2.
14. Row 3, column 7: 34 across leaves 4 7 9; 23 down leaves 9; write 9.
15. Row 4, column 5: 7 across leaves 1; 22 down leaves 1 2 3 4 5 6 7 8 9; write 1.
16. Row 1, column 3: 16 across leaves 7; 27 down leaves 1 2 3 4 5 6 7 8 9; write 7.
17. Row 2, column 3: 8 across leaves 1; 27 down leaves 1 2 3 4 5 6 8 9; write 1.
18. Row 3, column 3: 34 across leaves 4 7; 27 down leaves 2 4 5 6 8 9; write 4.
19. Row 4, column 3: 21 across leaves 8 9; 27 down leaves 6 9; write 9.
20. Row 4, column 1: 21 across leaves 8; 30 down leaves 7 8 9; write 8.
21. Row 6, column 1: 9 across leaves 1 2 3 4 5 6 7 8; 30 down leaves 7 9; write 7.
22. Row 6, column 2: 9 across leaves 2; 10 down leaves 2 3; write 2.
23. Row 3, column 5: 34 across leaves 7; 22 down leaves 2 3 4 5 6 7 8 9; write 7.
24. Row 7, column 5: 16 across leaves 7 9; 22 down leaves 2 3 4 5 6 8 9; write 9.
25. Row 7, column 4: 16 across leaves 7; 19 down leaves 2 3 4 5 6 7 8 9; write 7.
26. Row 5, column 1: 24 across leaves 1 2 3 4 5 6 7 8 9; 30 down leaves 9; write 9.
27. Row 5, column 2: 24 across leaves 1 2 3 4 5 6 7 8; 10 down leaves 3; write 3.
28. Row 5, column 3: 24 across leaves 1 2 4 5 6 7; 27 down leaves 6; write 6.
29. Row 5, column 5: 24 across leaves 1 2 4 5; 22 down leaves 2 3; write 2.
30. Row 5, column 4: 24 across leaves 4; 19 down leaves 3 4 8 9; write 4.
31. Row 6, column 4: 11 across leaves 2 3 4 5 6 7 8 9; 19 down leaves 8; write 8.
32. Row 6, column 5: 11 across leaves 3; 22 down leaves 3; write 3.
Solved in ink.
END

expect_page --seed 20270106 --steps --svg p.svg --key k.svg << 'END'
Cross Sums
No. 20270106, regular ride, about 20 minutes

+-----+-----+-----+-----+-----+-----+-----+-----+-----+-----+
|#####|#####|#####|23\##|34\##|10\##|#####|16\##|27\##|11\##|
+-----+-----+-----+-----+-----+-----+-----+-----+-----+-----+
|#####|#####|##\20|     |     |     |##\ 7|     |     |     |
+-----+-----+-----+-----+-----+-----+-----+-----+-----+-----+
|#####|#####|##\13|     |     |     |##\21|     |     |     |
+-----+-----+-----+-----+-----+-----+-----+-----+-----+-----+
|#####|11\##|38\10|     |     |     |24\ 5|     |     |23\##|
+-----+-----+-----+-----+-----+-----+-----+-----+-----+-----+
|##\ 6|     |     |33\34|     |     |     |     |     |     |
+-----+-----+-----+-----+-----+-----+-----+-----+-----+-----+
|##\23|     |     |     |     |10\16|     |     |     |     |
+-----+-----+-----+-----+-----+-----+-----+-----+-----+-----+
|##\38|     |     |     |     |     |     | 6\ 7|     |     |
+-----+-----+-----+-----+-----+-----+-----+-----+-----+-----+
|#####|14\13|     |     |##\11|     |     |     |#####|#####|
+-----+-----+-----+-----+-----+-----+-----+-----+-----+-----+
|##\15|     |     |     |##\ 7|     |     |     |#####|#####|
+-----+-----+-----+-----+-----+-----+-----+-----+-----+-----+
|##\24|     |     |     |##\10|     |     |     |#####|#####|
+-----+-----+-----+-----+-----+-----+-----+-----+-----+-----+

1. Row 6, column 5: 38 across leaves 3 5 6 7 8 9; 10 down leaves 1 2 3 4; write 3.
2. Row 4, column 2: 6 across leaves 1 2 4 5; 38 down leaves 3 5 6 7 8 9; write 5.
3. Row 6, column 9: 7 across leaves 1 2 3 4 5 6; 23 down leaves 6 8 9; write 6.
4. Row 3, column 3: 10 across leaves 1 2 3 4 5 6 7; 23 down leaves 6 8 9; write 6.
5. Row 4, column 1: 6 across leaves 1; 11 down leaves 1 2 3 4 5 6 7 8; write 1.
6. Row 6, column 8: 7 across leaves 1; 27 down leaves 1 2 3 4 5 6 7 8 9; write 1.
No more steps in ink. Cells left: 52.
END

"$PROGRAM" --seed 20270106 --svg plain-p.svg --key plain-k.svg > out
cmp p.svg plain-p.svg
cmp k.svg plain-k.svg

expect_page --level standard --ride long --seed 3 --steps << 'END'
Cross Sums
No. 3, long ride, about 30 minutes

+-----+-----+-----+-----+-----+-----+-----+-----+-----+-----+-----+-----+
|#####|34\##|39\##|19\##| 3\##|#####|#####|#####|16\##|12\##|#####|#####|
+-----+-----+-----+-----+-----+-----+-----+-----+-----+-----+-----+-----+
|##\11|     |     |     |     |#####|11\##|23\11|     |     |#####|#####|
+-----+-----+-----+-----+-----+-----+-----+-----+-----+-----+-----+-----+
|##\23|     |     |     |     | 5\28|     |     |     |     |#####|#####|
+-----+-----+-----+-----+-----+-----+-----+-----+-----+-----+-----+-----+
|##\13|     |     |     | 9\20|     |     |     |11\##|#####|#####|#####|
+-----+-----+-----+-----+-----+-----+-----+-----+-----+-----+-----+-----+
|##\16|     |     | 3\ 7|     |     |17\10|     |     |#####|42\##|28\##|
+-----+-----+-----+-----+-----+-----+-----+-----+-----+-----+-----+-----+
|##\13|     |     |     |     |28\ 6|     |     |     |11\16|     |     |
+-----+-----+-----+-----+-----+-----+-----+-----+-----+-----+-----+-----+
|##\ 8|     |     |     |10\17|     |     |     |13\14|     |     |     |
+-----+-----+-----+-----+-----+-----+-----+-----+-----+-----+-----+-----+
|##\17|     |     |##\11|     |     |     | 7\30|     |     |     |     |
+-----+-----+-----+-----+-----+-----+-----+-----+-----+-----+-----+-----+
|#####|#####|#####|##\15|     |     | 8\ 5|     |     | 6\ 8|     |     |
+-----+-----+-----+-----+-----+-----+-----+-----+-----+-----+-----+-----+
|#####|#####|#####| 3\##|15\14|     |     |     |14\ 8|     |     |     |
+-----+-----+-----+-----+-----+-----+-----+-----+-----+-----+-----+-----+
|#####|#####|##\21|     |     |     |     |##\11|     |     |     |     |
+-----+-----+-----+-----+-----+-----+-----+-----+-----+-----+-----+-----+
|#####|#####|##\11|     |     |#####|#####|##\23|     |     |     |     |
+-----+-----+-----+-----+-----+-----+-----+-----+-----+-----+-----+-----+

1. Row 5, column 11: 16 across leaves 7 9; 28 down leaves 1 2 3 4 5 6 7; write 7.
2. Row 5, column 10: 16 across leaves 9; 42 down leaves 3 4 5 6 7 8 9; write 9.
3. Row 7, column 11: 30 across leaves 6 7 8 9; 28 down leaves 1 2 3 4 5 6; write 6.
4. Row 10, column 8: 11 across leaves 1 2 3 5; 14 down leaves 5 6 8 9; write 5.
5. Row 10, column 10: 11 across leaves 1 2 3; 42 down leaves 3 4 5 6 7 8; write 3.
6. Row 8, column 8: 5 across leaves 1 2 3 4; 13 down leaves 4 5 6 7 8 9; write 4.
7. Row 7, column 8: 30 across leaves 7 8 9; 13 down leaves 9; write 9.
8. Row 8, column 7: 5 across leaves 1; 7 down leaves 1 2 3 4 5 6; write 1.
9. Row 11, column 3: 11 across leaves 2 3 4 5 6 7 8 9; 3 down leaves 1 2; write 2.
10. Row 11, column 4: 11 across leaves 9; 15 down leaves 6 7 8 9; write 9.
11. Row 9, column 7: 14 across leaves 1 2 3 4 5 6 7 8 9; 7 down leaves 6; write 6.
12. Row 11, column 8: 23 across leaves 1 2 3 4 5 6 7 8 9; 14 down leaves 9; write 9.
13. Row 10, column 3: 21 across leaves 1 2 3 4 5 6 7 8 9; 3 down leaves 1; write 1.
14. Row 10, column 4: 21 across leaves 3 4 5 6 7 8 9; 15 down leaves 6; write 6.
15. Row 10, column 6: 21 across leaves 5 9; 8 down leaves 1 2 3 5 6 7; write 5.
16. Row 9, column 6: 14 across leaves 1 3 5 7; 8 down leaves 3; write 3.
17. Row 9, column 5: 14 across leaves 5; 28 down leaves 1 2 3 4 5 6 7 8 9; write 5.
18. Row 10, column 5: 21 across leaves 9; 28 down leaves 1 2 3 4 6 7 8 9; write 9.
No more steps in ink. Cells left: 61.
END

expect_page --level standard --ride short --seed 20270106 << 'END'
Cross Sums
No. 20270106, short ride, about 10 minutes

+-----+-----+-----+-----+-----+-----+-----+-----+
|#####|17\##|25\##|#####|#####|#####|10\##| 9\##|
+-----+-----+-----+-----+-----+-----+-----+-----+
|##\ 9|     |     |#####|28\##|12\ 4|     |     |
+-----+-----+-----+-----+-----+-----+-----+-----+
|##\17|     |     |14\28|     |     |     |     |
+-----+-----+-----+-----+-----+-----+-----+-----+
|#####|##\13|     |     |     |     |17\##|#####|
+-----+-----+-----+-----+-----+-----+-----+-----+
|#####|##\33|     |     |     |     |     |#####|
+-----+-----+-----+-----+-----+-----+-----+-----+
|#####|16\##|14\10|     |     |     |     |14\##|
+-----+-----+-----+-----+-----+-----+-----+-----+
|##\24|     |     |     |     |##\ 8|     |     |
+-----+-----+-----+-----+-----+-----+-----+-----+
|##\14|     |     |#####|#####|##\16|     |     |
+-----+-----+-----+-----+-----+-----+-----+-----+
END
