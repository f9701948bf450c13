Cross Sums
No. 20270108, gentle, short ride, about 10 minutes

+-----+-----+-----+-----+-----+-----+-----+-----+
|#####| 6\##|35\##|23\##|16\##|23\##|#####|#####|
+-----+-----+-----+-----+-----+-----+-----+-----+
|##\34|     |     |     |     |     |#####|#####|
+-----+-----+-----+-----+-----+-----+-----+-----+
|##\30|     |     |     |     |     |20\##|17\##|
+-----+-----+-----+-----+-----+-----+-----+-----+
|#####| 4\17|     |     |##\19|     |     |     |
+-----+-----+-----+-----+-----+-----+-----+-----+
|##\ 8|     |     |17\##|#####|14\ 9|     |     |
+-----+-----+-----+-----+-----+-----+-----+-----+
|##\19|     |     |     | 9\ 4|     |     | 4\##|
+-----+-----+-----+-----+-----+-----+-----+-----+
|#####|#####|##\15|     |     |     |     |     |
+-----+-----+-----+-----+-----+-----+-----+-----+
|#####|#####|##\33|     |     |     |     |     |
+-----+-----+-----+-----+-----+-----+-----+-----+

1. Row 1, column 1: 34 across leaves 4 6 7 8 9; 6 down leaves 1 2 4 5; write 4.
2. Row 7, column 7: 33 across leaves 3 4 5 6 7 8 9; 4 down leaves 1 3; write 3.
3. Row 6, column 7: 15 across leaves 1 2 3 4 5; 4 down leaves 1; write 1.
4. Row 4, column 7: 9 across leaves 1 2 3 4 5 6 7 8; 17 down leaves 8 9; write 8.
5. Row 3, column 7: 19 across leaves 2 3 4 5 6 7 8 9; 17 down leaves 9; write 9.
6. Row 5, column 1: 19 across leaves 2 3 4 5 6 7 8 9; 4 down leaves 1 3; write 3.
7. Row 4, column 1: 8 across leaves 1 2 3 5 6 7; 4 down leaves 1; write 1.
8. Row 4, column 2: 8 across leaves 7; 35 down leaves 5 6 7 8 9; write 7.
9. Row 5, column 2: 19 across leaves 7 9; 35 down leaves 5 6 8 9; write 9.
10. Row 3, column 2: 17 across leaves 8 9; 35 down leaves 5 6 8; write 8.
11. Row 3, column 3: 17 across leaves 9; 23 down leaves 6 8 9; write 9.
12. Row 1, column 2: 34 across leaves 6 7 8 9; 35 down leaves 5 6; write 6.
13. Row 1, column 3: 34 across leaves 7 8 9; 23 down leaves 6 8; write 8.
14. Row 1, column 5: 34 across leaves 7 9; 23 down leaves 6 8 9; write 9.
15. Row 1, column 4: 34 across leaves 7; 16 down leaves 7 9; write 7.
16. Row 2, column 1: 30 across leaves 1 2 3 4 5 6 7 8 9; 6 down leaves 2; write 2.
17. Row 2, column 4: 30 across leaves 4 5 6 7 8 9; 16 down leaves 9; write 9.
18. Row 2, column 3: 30 across leaves 4 5 6 7 8; 23 down leaves 6; write 6.
19. Row 2, column 5: 30 across leaves 5 8; 23 down leaves 6 8; write 8.
20. Row 2, column 2: 30 across leaves 5; 35 down leaves 5; write 5.
21. Row 3, column 5: 19 across leaves 2 3 4 6 7 8; 23 down leaves 6; write 6.
22. Row 4, column 6: 9 across leaves 1; 20 down leaves 1 2 3 4 5 6 7 8 9; write 1.
23. Row 5, column 6: 4 across leaves 1 3; 20 down leaves 2 3 4 5 6 7 8 9; write 3.
24. Row 3, column 6: 19 across leaves 4; 20 down leaves 2 4 5 6 7 8 9; write 4.
25. Row 6, column 6: 15 across leaves 2 3 4 5; 20 down leaves 5 7; write 5.
26. Row 7, column 6: 33 across leaves 6 7 8 9; 20 down leaves 7; write 7.
27. Row 5, column 3: 19 across leaves 7; 17 down leaves 1 2 3 4 5 6 7 8 9; write 7.
28. Row 5, column 5: 4 across leaves 1; 14 down leaves 1 2 3 4 5 6 7 8 9; write 1.
29. Row 6, column 5: 15 across leaves 2 3 4; 14 down leaves 4 5 6 7 8 9; write 4.
30. Row 7, column 5: 33 across leaves 6 8 9; 14 down leaves 9; write 9.
31. Row 6, column 3: 15 across leaves 2 3; 17 down leaves 1 2 4 6 8 9; write 2.
32. Row 7, column 3: 33 across leaves 6 8; 17 down leaves 8; write 8.
33. Row 6, column 4: 15 across leaves 3; 9 down leaves 1 2 3 4 5 6 7 8; write 3.
34. Row 7, column 4: 33 across leaves 6; 9 down leaves 6; write 6.
Solved in ink.

Yesterday's answer, No. 20270107
# # 8 1 # 1 3
# # 7 2 9 8 6
2 4 1 # 7 3 #
1 3 # # # 5 2
# 9 2 # 1 2 4
4 2 1 5 3 # #
9 8 # 8 4 # #
