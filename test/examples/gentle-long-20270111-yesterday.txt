Cross Sums
No. 20270111, gentle, long ride, about 30 minutes

+-----+-----+-----+-----+-----+-----+-----+-----+-----+-----+-----+-----+
|#####|#####|#####|20\##| 9\##|15\##|#####|25\##|10\##|#####|26\##|14\##|
+-----+-----+-----+-----+-----+-----+-----+-----+-----+-----+-----+-----+
|#####|#####|##\14|     |     |     |##\15|     |     |##\10|     |     |
+-----+-----+-----+-----+-----+-----+-----+-----+-----+-----+-----+-----+
|#####|#####|##\ 7|     |     |     |42\ 6|     |     |29\ 3|     |     |
+-----+-----+-----+-----+-----+-----+-----+-----+-----+-----+-----+-----+
|#####|#####|##\34|     |     |     |     |     | 4\23|     |     |     |
+-----+-----+-----+-----+-----+-----+-----+-----+-----+-----+-----+-----+
|#####| 5\##|11\##|#####|##\36|     |     |     |     |     |     |     |
+-----+-----+-----+-----+-----+-----+-----+-----+-----+-----+-----+-----+
|##\ 3|     |     |15\##|#####|36\11|     |     |     |     |14\##|16\##|
+-----+-----+-----+-----+-----+-----+-----+-----+-----+-----+-----+-----+
|##\15|     |     |     |16\ 7|     |     |     |##\24|     |     |     |
+-----+-----+-----+-----+-----+-----+-----+-----+-----+-----+-----+-----+
|#####|14\##|18\29|     |     |     |     |19\##|#####|##\14|     |     |
+-----+-----+-----+-----+-----+-----+-----+-----+-----+-----+-----+-----+
|##\39|     |     |     |     |     |     |     | 7\##|15\##|#####|#####|
+-----+-----+-----+-----+-----+-----+-----+-----+-----+-----+-----+-----+
|##\11|     |     |     | 6\15|     |     |     |     |     |#####|#####|
+-----+-----+-----+-----+-----+-----+-----+-----+-----+-----+-----+-----+
|##\ 3|     |     |##\ 9|     |     |##\20|     |     |     |#####|#####|
+-----+-----+-----+-----+-----+-----+-----+-----+-----+-----+-----+-----+
|##\17|     |     |##\14|     |     |##\ 7|     |     |     |#####|#####|
+-----+-----+-----+-----+-----+-----+-----+-----+-----+-----+-----+-----+

Yesterday's answer, No. 20270108
1 7 # 8 9 # 8 9 # # #
7 9 # 1 6 # 3 1 # 9 4
# 8 9 # 1 5 7 6 2 4 3
# 4 8 # # 3 9 # 5 1 2
# # 3 1 4 2 # # 7 5 1
# # 1 2 3 8 4 7 6 # #
8 6 2 # # 7 5 9 8 # #
9 8 6 # 3 1 # # 4 2 #
7 9 5 6 2 4 8 # 9 4 #
5 2 # 8 6 # 7 9 # 5 8
# # # 9 7 # 9 8 # 1 3
