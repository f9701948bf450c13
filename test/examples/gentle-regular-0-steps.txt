Cross Sums
No. 0, gentle, regular ride, about 20 minutes

+-----+-----+-----+-----+-----+-----+-----+-----+-----+-----+
|#####| 7\##|12\##|#####|#####|18\##|30\##|#####|20\##| 4\##|
+-----+-----+-----+-----+-----+-----+-----+-----+-----+-----+
|##\ 4|     |     |23\##|##\17|     |     |##\12|     |     |
+-----+-----+-----+-----+-----+-----+-----+-----+-----+-----+
|##\16|     |     |     | 5\14|     |     |31\ 9|     |     |
+-----+-----+-----+-----+-----+-----+-----+-----+-----+-----+
|#####|10\##|17\22|     |     |     |     |     |     |#####|
+-----+-----+-----+-----+-----+-----+-----+-----+-----+-----+
|##\16|     |     |     |     |##\14|     |     |17\##|16\##|
+-----+-----+-----+-----+-----+-----+-----+-----+-----+-----+
|##\24|     |     |     |14\##|#####| 6\23|     |     |     |
+-----+-----+-----+-----+-----+-----+-----+-----+-----+-----+
|#####|#####|15\ 4|     |     |15\29|     |     |     |     |
+-----+-----+-----+-----+-----+-----+-----+-----+-----+-----+
|#####|11\24|     |     |     |     |     |     | 4\##| 8\##|
+-----+-----+-----+-----+-----+-----+-----+-----+-----+-----+
|##\15|     |     |##\ 4|     |     |##\16|     |     |     |
+-----+-----+-----+-----+-----+-----+-----+-----+-----+-----+
|##\ 3|     |     |##\14|     |     |#####|##\ 3|     |     |
+-----+-----+-----+-----+-----+-----+-----+-----+-----+-----+

1. Row 9, column 8: 3 across leaves 1 2; 4 down leaves 1 3; write 1.
2. Row 5, column 9: 23 across leaves 6 8 9; 16 down leaves 7 9; write 9.
3. Row 5, column 8: 23 across leaves 6 8; 17 down leaves 8 9; write 8.
4. Row 6, column 8: 29 across leaves 5 7 8 9; 17 down leaves 9; write 9.
5. Row 6, column 9: 29 across leaves 5 7 8; 16 down leaves 7; write 7.
6. Row 3, column 6: 22 across leaves 1 2 3 4 5 7; 30 down leaves 6 7 8 9; write 7.
7. Row 6, column 6: 29 across leaves 5 8; 6 down leaves 1 2 4 5; write 5.
8. Row 1, column 2: 4 across leaves 1 3; 12 down leaves 3 4 5 7 8 9; write 3.
9. Row 1, column 1: 4 across leaves 1; 7 down leaves 1 2 3 4 5 6; write 1.
10. Row 1, column 9: 12 across leaves 3 4 5 7 8 9; 4 down leaves 1 3; write 3.
11. Row 9, column 9: 3 across leaves 2; 8 down leaves 1 2 3 5 6 7; write 2.
12. Row 7, column 6: 24 across leaves 1 2 3 4 5 6 7 8 9; 6 down leaves 1; write 1.
13. Row 2, column 9: 9 across leaves 1 2 3 4 5 6 7 8; 4 down leaves 1; write 1.
14. Row 9, column 1: 3 across leaves 1 2; 11 down leaves 2 3 4 5 6 7 8 9; write 2.
15. Row 8, column 1: 15 across leaves 6 7 8 9; 11 down leaves 9; write 9.
16. Row 1, column 8: 12 across leaves 9; 20 down leaves 3 4 5 6 7 8 9; write 9.
17. Row 2, column 8: 9 across leaves 8; 20 down leaves 3 4 5 6 7 8; write 8.
18. Row 3, column 8: 22 across leaves 1 2 3 4 5; 20 down leaves 3; write 3.
19. Row 2, column 1: 16 across leaves 1 2 3 4 5 6 7 8 9; 7 down leaves 6; write 6.
20. Row 2, column 2: 16 across leaves 1 2 3 7 8 9; 12 down leaves 9; write 9.
21. Row 2, column 3: 16 across leaves 1; 23 down leaves 1 2 3 4 5 6 7 8; write 1.
22. Row 6, column 3: 4 across leaves 1 3; 23 down leaves 2 3 4 5 6 7 8; write 3.
23. Row 6, column 4: 4 across leaves 1; 14 down leaves 1 2 3 4 5 6 7 8; write 1.
24. Row 8, column 4: 4 across leaves 1 3; 14 down leaves 2 3 4 5 6 7 8; write 3.
25. Row 8, column 2: 15 across leaves 6; 15 down leaves 1 2 3 4 5 6 7 8 9; write 6.
26. Row 9, column 2: 3 across leaves 1; 15 down leaves 1 2 4 5 7 8; write 1.
27. Row 7, column 2: 24 across leaves 2 3 4 5 6 7 8 9; 15 down leaves 8; write 8.
28. Row 8, column 5: 4 across leaves 1; 15 down leaves 1 2 3 4 5 6 7 8 9; write 1.
29. Row 7, column 5: 24 across leaves 2 3 4 6; 15 down leaves 5 6 8 9; write 6.
30. Row 9, column 5: 14 across leaves 5 6 8 9; 15 down leaves 8; write 8.
31. Row 9, column 4: 14 across leaves 6; 14 down leaves 2 4 6 8; write 6.
32. Row 7, column 4: 24 across leaves 2 3 4; 14 down leaves 4; write 4.
33. Row 7, column 3: 24 across leaves 2 3; 23 down leaves 2 4 5 6 7 8; write 2.
34. Row 8, column 8: 16 across leaves 1 2 3 4 5 6 7 8 9; 4 down leaves 3; write 3.
35. Row 8, column 9: 16 across leaves 4 5 6 7 8 9; 8 down leaves 6; write 6.
36. Row 5, column 7: 23 across leaves 6; 31 down leaves 1 2 3 4 5 6 7 8 9; write 6.
37. Row 8, column 7: 16 across leaves 7; 31 down leaves 1 2 3 4 5 7 8 9; write 7.
38. Row 6, column 7: 29 across leaves 8; 31 down leaves 1 2 3 4 5 8 9; write 8.
39. Row 7, column 7: 24 across leaves 3; 31 down leaves 1 2 3 4 5; write 3.
40. Row 4, column 7: 14 across leaves 5 6 8 9; 31 down leaves 2 5; write 5.
41. Row 4, column 6: 14 across leaves 9; 30 down leaves 6 8 9; write 9.
42. Row 1, column 6: 17 across leaves 8 9; 30 down leaves 6 8; write 8.
43. Row 3, column 7: 22 across leaves 1 2 4 5; 31 down leaves 2; write 2.
44. Row 2, column 6: 14 across leaves 5 6 8 9; 30 down leaves 6; write 6.
45. Row 1, column 5: 17 across leaves 9; 18 down leaves 1 2 3 4 5 6 7 8 9; write 9.
46. Row 2, column 5: 14 across leaves 8; 18 down leaves 1 2 3 4 5 6 7 8; write 8.
47. Row 3, column 5: 22 across leaves 1 4 5; 18 down leaves 1; write 1.
48. Row 3, column 4: 22 across leaves 4 5; 5 down leaves 1 2 3 4; write 4.
49. Row 3, column 3: 22 across leaves 5; 23 down leaves 4 5 6 7 8; write 5.
50. Row 5, column 3: 24 across leaves 7 8 9; 23 down leaves 4 8; write 8.
51. Row 5, column 2: 24 across leaves 7 9; 17 down leaves 8 9; write 9.
52. Row 5, column 1: 24 across leaves 7; 10 down leaves 1 2 3 4 6 7 8 9; write 7.
53. Row 4, column 1: 16 across leaves 1 2 3 4 5 6 7 8 9; 10 down leaves 3; write 3.
54. Row 4, column 2: 16 across leaves 1 2 4 5 6 7 8; 17 down leaves 8; write 8.
55. Row 4, column 4: 16 across leaves 1 4; 5 down leaves 1; write 1.
56. Row 4, column 3: 16 across leaves 4; 23 down leaves 4; write 4.
Solved in ink.
