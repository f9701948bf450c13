Cross Sums
No. 20270106, short ride, about 10 minutes

+-----+-----+-----+-----+-----+-----+-----+-----+
|#####|17\##|25\##|#####|#####|#####|10\##| 9\##|
+-----+-----+-----+-----+-----+-----+-----+-----+
|##\ 9|     |     |#####|28\##|12\ 4|     |     |
+-----+-----+-----+-----+-----+-----+-----+-----+
|##\17|     |     |14\28|     |     |     |     |
+-----+-----+-----+-----+-----+-----+-----+-----+
|#####|##\13|     |     |     |     |17\##|#####|
+-----+-----+-----+-----+-----+-----+-----+-----+
|#####|##\33|     |     |     |     |     |#####|
+-----+-----+-----+-----+-----+-----+-----+-----+
|#####|16\##|14\10|     |     |     |     |14\##|
+-----+-----+-----+-----+-----+-----+-----+-----+
|##\24|     |     |     |     |##\ 8|     |     |
+-----+-----+-----+-----+-----+-----+-----+-----+
|##\14|     |     |#####|#####|##\16|     |     |
+-----+-----+-----+-----+-----+-----+-----+-----+
