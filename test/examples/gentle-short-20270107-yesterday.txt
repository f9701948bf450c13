Cross Sums
No. 20270107, gentle, short ride, about 10 minutes

+-----+-----+-----+-----+-----+-----+-----+-----+
|#####|#####|#####|16\##| 3\##|#####|19\##| 9\##|
+-----+-----+-----+-----+-----+-----+-----+-----+
|#####|#####|##\ 9|     |     |16\ 4|     |     |
+-----+-----+-----+-----+-----+-----+-----+-----+
|#####| 3\##|26\32|     |     |     |     |     |
+-----+-----+-----+-----+-----+-----+-----+-----+
|##\ 7|     |     |     |##\10|     |     | 6\##|
+-----+-----+-----+-----+-----+-----+-----+-----+
|##\ 4|     |     | 3\##|#####| 8\ 7|     |     |
+-----+-----+-----+-----+-----+-----+-----+-----+
|#####|13\11|     |     |13\ 7|     |     |     |
+-----+-----+-----+-----+-----+-----+-----+-----+
|##\15|     |     |     |     |     |#####|#####|
+-----+-----+-----+-----+-----+-----+-----+-----+
|##\17|     |     |##\12|     |     |#####|#####|
+-----+-----+-----+-----+-----+-----+-----+-----+

Yesterday's answer, No. 20270106
# # 3 9 # 6 1
# # 4 6 9 8 7
8 3 9 # 7 9 #
7 1 # # # 7 9
# 2 7 # 1 4 3
8 5 9 7 4 # #
3 4 # 1 2 # #
