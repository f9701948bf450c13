Cross Sums
No. 20270111, short ride, about 10 minutes

+-----+-----+-----+-----+-----+-----+-----+-----+
|#####|24\##|30\##| 6\##|13\##|21\##|#####|#####|
+-----+-----+-----+-----+-----+-----+-----+-----+
|##\35|     |     |     |     |     |#####|#####|
+-----+-----+-----+-----+-----+-----+-----+-----+
|##\30|     |     |     |     |     |15\##|28\##|
+-----+-----+-----+-----+-----+-----+-----+-----+
|##\ 3|     |     |29\##|##\20|     |     |     |
+-----+-----+-----+-----+-----+-----+-----+-----+
|##\20|     |     |     |##\ 6|     |     |     |
+-----+-----+-----+-----+-----+-----+-----+-----+
|##\12|     |     |     | 9\##|13\ 3|     |     |
+-----+-----+-----+-----+-----+-----+-----+-----+
|#####|#####|##\35|     |     |     |     |     |
+-----+-----+-----+-----+-----+-----+-----+-----+
|#####|#####|##\24|     |     |     |     |     |
+-----+-----+-----+-----+-----+-----+-----+-----+
