Cross Sums
No. 20270107, regular ride, about 20 minutes

+-----+-----+-----+-----+-----+-----+-----+-----+-----+-----+
|#####|11\##|28\##|16\##| 9\##| 7\##|#####|20\##|29\##|13\##|
+-----+-----+-----+-----+-----+-----+-----+-----+-----+-----+
|##\33|     |     |     |     |     |##\18|     |     |     |
+-----+-----+-----+-----+-----+-----+-----+-----+-----+-----+
|##\17|     |     |     |     |     |21\23|     |     |     |
+-----+-----+-----+-----+-----+-----+-----+-----+-----+-----+
|#####|##\ 6|     |     |#####|20\16|     |     |     |     |
+-----+-----+-----+-----+-----+-----+-----+-----+-----+-----+
|#####|##\11|     |     |19\10|     |     |16\12|     |     |
+-----+-----+-----+-----+-----+-----+-----+-----+-----+-----+
|#####|23\##|30\28|     |     |     |     |     |27\##|#####|
+-----+-----+-----+-----+-----+-----+-----+-----+-----+-----+
|##\ 7|     |     | 7\12|     |     |##\14|     |     |#####|
+-----+-----+-----+-----+-----+-----+-----+-----+-----+-----+
|##\27|     |     |     |     | 8\##|14\12|     |     | 9\##|
+-----+-----+-----+-----+-----+-----+-----+-----+-----+-----+
|##\16|     |     |     |##\30|     |     |     |     |     |
+-----+-----+-----+-----+-----+-----+-----+-----+-----+-----+
|##\18|     |     |     |##\17|     |     |     |     |     |
+-----+-----+-----+-----+-----+-----+-----+-----+-----+-----+
