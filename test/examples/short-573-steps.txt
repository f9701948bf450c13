Cross Sums
No. 573, short ride, about 10 minutes

+-----+-----+-----+-----+-----+-----+-----+-----+
|#####|#####|#####|27\##|24\##|#####|27\##|23\##|
+-----+-----+-----+-----+-----+-----+-----+-----+
|#####|#####|##\16|     |     |##\13|     |     |
+-----+-----+-----+-----+-----+-----+-----+-----+
|#####|#####|##\ 8|     |     |22\16|     |     |
+-----+-----+-----+-----+-----+-----+-----+-----+
|#####|30\##|10\34|     |     |     |     |     |
+-----+-----+-----+-----+-----+-----+-----+-----+
|##\21|     |     |     |19\ 7|     |     |     |
+-----+-----+-----+-----+-----+-----+-----+-----+
|##\24|     |     |     |     |     |#####|#####|
+-----+-----+-----+-----+-----+-----+-----+-----+
|##\ 9|     |     |##\11|     |     |#####|#####|
+-----+-----+-----+-----+-----+-----+-----+-----+
|##\ 7|     |     |##\16|     |     |#####|#####|
+-----+-----+-----+-----+-----+-----+-----+-----+

1. Row 2, column 4: 8 across leaves 1 2 3 5 6 7; 24 down leaves 7 8 9; write 7.
2. Row 1, column 4: 16 across leaves 7 9; 24 down leaves 8 9; write 9.
3. Row 3, column 4: 34 across leaves 4 6 7 8 9; 24 down leaves 8; write 8.
4. Row 7, column 1: 7 across leaves 1 2 3 4 5 6; 30 down leaves 6 7 8 9; write 6.
5. Row 7, column 2: 7 across leaves 1; 10 down leaves 1 2 3 4; write 1.
6. Row 4, column 2: 21 across leaves 4 5 6 7 8 9; 10 down leaves 2 3 4; write 4.
7. Row 4, column 6: 7 across leaves 1 2 4; 27 down leaves 3 4 5 6 7 8 9; write 4.
8. Row 2, column 6: 16 across leaves 7 9; 27 down leaves 6 8 9; write 9.
9. Row 3, column 6: 34 across leaves 4 6 7 9; 27 down leaves 6 8; write 6.
10. Row 1, column 6: 13 across leaves 4 5 6 7 8 9; 27 down leaves 8; write 8.
11. Row 1, column 7: 13 across leaves 5; 23 down leaves 1 2 3 4 5 6 7 8 9; write 5.
12. Row 2, column 7: 16 across leaves 7; 23 down leaves 1 2 3 4 6 7 8 9; write 7.
13. Row 4, column 7: 7 across leaves 1 2; 23 down leaves 2 3 8 9; write 2.
14. Row 3, column 7: 34 across leaves 4 7 9; 23 down leaves 9; write 9.
15. Row 4, column 5: 7 across leaves 1; 22 down leaves 1 2 3 4 5 6 7 8 9; write 1.
16. Row 1, column 3: 16 across leaves 7; 27 down leaves 1 2 3 4 5 6 7 8 9; write 7.
17. Row 2, column 3: 8 across leaves 1; 27 down leaves 1 2 3 4 5 6 8 9; write 1.
18. Row 3, column 3: 34 across leaves 4 7; 27 down leaves 2 4 5 6 8 9; write 4.
19. Row 4, column 3: 21 across leaves 8 9; 27 down leaves 6 9; write 9.
20. Row 4, column 1: 21 across leaves 8; 30 down leaves 7 8 9; write 8.
21. Row 6, column 1: 9 across leaves 1 2 3 4 5 6 7 8; 30 down leaves 7 9; write 7.
22. Row 6, column 2: 9 across leaves 2; 10 down leaves 2 3; write 2.
23. Row 3, column 5: 34 across leaves 7; 22 down leaves 2 3 4 5 6 7 8 9; write 7.
24. Row 7, column 5: 16 across leaves 7 9; 22 down leaves 2 3 4 5 6 8 9; write 9.
25. Row 7, column 4: 16 across leaves 7; 19 down leaves 2 3 4 5 6 7 8 9; write 7.
26. Row 5, column 1: 24 across leaves 1 2 3 4 5 6 7 8 9; 30 down leaves 9; write 9.
27. Row 5, column 2: 24 across leaves 1 2 3 4 5 6 7 8; 10 down leaves 3; write 3.
28. Row 5, column 3: 24 across leaves 1 2 4 5 6 7; 27 down leaves 6; write 6.
29. Row 5, column 5: 24 across leaves 1 2 4 5; 22 down leaves 2 3; write 2.
30. Row 5, column 4: 24 across leaves 4; 19 down leaves 3 4 8 9; write 4.
31. Row 6, column 4: 11 across leaves 2 3 4 5 6 7 8 9; 19 down leaves 8; write 8.
32. Row 6, column 5: 11 across leaves 3; 22 down leaves 3; write 3.
Solved in ink.
