Cross Sums
No. 20270101, regular ride, about 20 minutes

+-----+-----+-----+-----+-----+-----+-----+-----+-----+-----+
|#####|24\##|16\##| 3\##| 7\##|14\##|15\##|#####|#####|#####|
+-----+-----+-----+-----+-----+-----+-----+-----+-----+-----+
|##\37|     |     |     |     |     |     |#####|#####|#####|
+-----+-----+-----+-----+-----+-----+-----+-----+-----+-----+
|##\24|     |     |     |     |     |     |15\##|15\##| 5\##|
+-----+-----+-----+-----+-----+-----+-----+-----+-----+-----+
|##\14|     |     |14\##| 4\##|22\14|     |     |     |     |
+-----+-----+-----+-----+-----+-----+-----+-----+-----+-----+
|#####|#####|##\ 8|     |     |     | 6\20|     |     |     |
+-----+-----+-----+-----+-----+-----+-----+-----+-----+-----+
|#####| 9\##|10\20|     |     |     |     |     |#####|#####|
+-----+-----+-----+-----+-----+-----+-----+-----+-----+-----+
|##\ 6|     |     |     |15\12|     |     |     |20\##|19\##|
+-----+-----+-----+-----+-----+-----+-----+-----+-----+-----+
|##\28|     |     |     |     | 8\##| 5\##|14\ 6|     |     |
+-----+-----+-----+-----+-----+-----+-----+-----+-----+-----+
|#####|#####|#####|##\32|     |     |     |     |     |     |
+-----+-----+-----+-----+-----+-----+-----+-----+-----+-----+
|#####|#####|#####|##\39|     |     |     |     |     |     |
+-----+-----+-----+-----+-----+-----+-----+-----+-----+-----+

Yesterday's answer, No. 20261231
# 2 1 4 3 # 6 2 5
# 3 5 9 8 # 9 5 8
# # # # 9 1 8 3 6
1 5 9 6 2 3 # 7 9
2 1 7 4 # 2 1 4 3
8 9 # 8 3 5 6 1 7
5 3 7 1 2 # # # #
6 8 9 # 1 2 4 3 #
4 2 1 # 5 6 8 1 #
