Cross Sums
No. 20270107, short ride, about 10 minutes

+-----+-----+-----+-----+-----+-----+-----+-----+
|#####|#####|#####|#####|11\##|32\##|11\##| 4\##|
+-----+-----+-----+-----+-----+-----+-----+-----+
|#####|#####|#####|##\10|     |     |     |     |
+-----+-----+-----+-----+-----+-----+-----+-----+
|#####| 8\##| 3\##|15\26|     |     |     |     |
+-----+-----+-----+-----+-----+-----+-----+-----+
|##\20|     |     |     |     |     |11\##| 8\##|
+-----+-----+-----+-----+-----+-----+-----+-----+
|##\ 9|     |     |     |20\ 8|     |     |     |
+-----+-----+-----+-----+-----+-----+-----+-----+
|#####|13\##| 8\32|     |     |     |     |     |
+-----+-----+-----+-----+-----+-----+-----+-----+
|##\11|     |     |     |     |#####|#####|#####|
+-----+-----+-----+-----+-----+-----+-----+-----+
|##\28|     |     |     |     |#####|#####|#####|
+-----+-----+-----+-----+-----+-----+-----+-----+

Yesterday's answer, No. 20270106
8 1 # # # 1 3
9 8 # 8 5 9 6
# 7 1 3 2 # #
# 9 8 7 4 5 #
# # 3 4 1 2 #
7 9 2 6 # 3 5
9 5 # # # 7 9
