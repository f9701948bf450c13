Cross Sums
No. 20270106, short ride, about 10 minutes

+-----+-----+-----+-----+-----+-----+-----+-----+
|#####|17\##|25\##|#####|#####|#####|10\##| 9\##|
+-----+-----+-----+-----+-----+-----+-----+-----+
|##\ 9|     |     |#####|28\##|12\ 4|     |     |
+-----+-----+-----+-----+-----+-----+-----+-----+
|##\17|     |     |14\28|     |     |     |     |
+-----+-----+-----+-----+-----+-----+-----+-----+
|#####|##\13|     |     |     |     |17\##|#####|
+-----+-----+-----+-----+-----+-----+-----+-----+
|#####|##\33|     |     |     |     |     |#####|
+-----+-----+-----+-----+-----+-----+-----+-----+
|#####|16\##|14\10|     |     |     |     |14\##|
+-----+-----+-----+-----+-----+-----+-----+-----+
|##\24|     |     |     |     |##\ 8|     |     |
+-----+-----+-----+-----+-----+-----+-----+-----+
|##\14|     |     |#####|#####|##\16|     |     |
+-----+-----+-----+-----+-----+-----+-----+-----+

Yesterday's answer, No. 20270107
# # # 3 4 2 1
# # # 6 8 9 3
5 1 3 2 9 # #
3 2 4 # 5 2 1
# # 2 8 6 9 7
5 2 1 3 # # #
8 6 5 9 # # #
