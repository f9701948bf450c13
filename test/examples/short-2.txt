Cross Sums
No. 2, short ride, about 10 minutes

+-----+-----+-----+-----+-----+-----+-----+-----+
|#####| 7\##|20\##|#####|#####|12\##| 6\##| 5\##|
+-----+-----+-----+-----+-----+-----+-----+-----+
|##\ 7|     |     |#####|29\17|     |     |     |
+-----+-----+-----+-----+-----+-----+-----+-----+
|##\12|     |     | 3\10|     |     |     |     |
+-----+-----+-----+-----+-----+-----+-----+-----+
|##\14|     |     |     |     |12\##|24\##|#####|
+-----+-----+-----+-----+-----+-----+-----+-----+
|#####|##\18|     |     |     |     |     | 6\##|
+-----+-----+-----+-----+-----+-----+-----+-----+
|#####| 4\##| 5\##|17\27|     |     |     |     |
+-----+-----+-----+-----+-----+-----+-----+-----+
|##\14|     |     |     |     |##\ 7|     |     |
+-----+-----+-----+-----+-----+-----+-----+-----+
|##\13|     |     |     |#####|##\11|     |     |
+-----+-----+-----+-----+-----+-----+-----+-----+
