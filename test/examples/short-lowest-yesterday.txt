Cross Sums
No. -9223372036854775808, short ride, about 10 minutes

+-----+-----+-----+-----+-----+-----+-----+-----+
|#####|#####|#####|23\##| 8\##| 4\##|32\##|#####|
+-----+-----+-----+-----+-----+-----+-----+-----+
|#####|#####|##\17|     |     |     |     |24\##|
+-----+-----+-----+-----+-----+-----+-----+-----+
|#####|13\##|16\32|     |     |     |     |     |
+-----+-----+-----+-----+-----+-----+-----+-----+
|##\10|     |     |     |#####|11\ 4|     |     |
+-----+-----+-----+-----+-----+-----+-----+-----+
|##\ 6|     |     |     |##\16|     |     |     |
+-----+-----+-----+-----+-----+-----+-----+-----+
|##\ 4|     |     |11\##| 6\19|     |     |     |
+-----+-----+-----+-----+-----+-----+-----+-----+
|##\29|     |     |     |     |     |#####|#####|
+-----+-----+-----+-----+-----+-----+-----+-----+
|#####|##\11|     |     |     |     |#####|#####|
+-----+-----+-----+-----+-----+-----+-----+-----+

Yesterday's answer, No. 9223372036854775807
3 6 8 1 2 # #
2 7 9 3 6 # #
1 4 # # 3 6 2
4 9 # # # 8 5
7 8 9 # # 3 1
# # 2 5 3 1 4
# # 4 9 8 7 6
