#!/bin/sh
# Compares yesterday's answers with the owner's examples.
set -eu

# Expects the page that these options give by themselves, and then an empty line and standard input.
expect_answer() {
  yesterday=$1
  shift
  { "$PROGRAM" "$@" < /dev/null; echo; cat; } > expected
  "$PROGRAM" --yesterday "$yesterday" "$@" > out < /dev/null
  diff expected out
}

expect_answer 20270106 --ride short --seed 20270107 << 'END'
Yesterday's answer, No. 20270106
8 1 # # # 1 3
9 8 # 8 5 9 6
# 7 1 3 2 # #
# 9 8 7 4 5 #
# # 3 4 1 2 #
7 9 2 6 # 3 5
9 5 # # # 7 9
END

expect_answer 20270107 --level gentle --ride short --seed 20270108 --steps << 'END'
Yesterday's answer, No. 20270107
# # 8 1 # 1 3
# # 7 2 9 8 6
2 4 1 # 7 3 #
1 3 # # # 5 2
# 9 2 # 1 2 4
4 2 1 5 3 # #
9 8 # 8 4 # #
END

expect_answer 20261231 --seed 20270101 --svg p.svg --key k.svg << 'END'
Yesterday's answer, No. 20261231
# 2 1 4 3 # 6 2 5
# 3 5 9 8 # 9 5 8
# # # # 9 1 8 3 6
1 5 9 6 2 3 # 7 9
2 1 7 4 # 2 1 4 3
8 9 # 8 3 5 6 1 7
5 3 7 1 2 # # # #
6 8 9 # 1 2 4 3 #
4 2 1 # 5 6 8 1 #
END

expect_answer 20270108 --level gentle --ride long --seed 20270111 << 'END'
Yesterday's answer, No. 20270108
1 7 # 8 9 # 8 9 # # #
7 9 # 1 6 # 3 1 # 9 4
# 8 9 # 1 5 7 6 2 4 3
# 4 8 # # 3 9 # 5 1 2
# # 3 1 4 2 # # 7 5 1
# # 1 2 3 8 4 7 6 # #
8 6 2 # # 7 5 9 8 # #
9 8 6 # 3 1 # # 4 2 #
7 9 5 6 2 4 8 # 9 4 #
5 2 # 8 6 # 7 9 # 5 8
# # # 9 7 # 9 8 # 1 3
END

expect_answer 999999 --ride short --seed 1 --steps << 'END'
Yesterday's answer, No. 999999
9 7 8 6 # # #
1 9 7 2 # # #
# # 4 1 2 9 5
9 2 6 # 1 7 6
8 7 9 5 6 # #
# # # 1 5 8 3
# # # 2 3 6 1
END

# A later number is allowed.
expect_answer 20270107 --ride short --seed 20270106 << 'END'
Yesterday's answer, No. 20270107
# # # 3 4 2 1
# # # 6 8 9 3
5 1 3 2 9 # #
3 2 4 # 5 2 1
# # 2 8 6 9 7
5 2 1 3 # # #
8 6 5 9 # # #
END

# So is one whose blocks are the same as today's.
expect_answer 20270106 --level gentle --ride short --seed 20270107 << 'END'
Yesterday's answer, No. 20270106
# # 3 9 # 6 1
# # 4 6 9 8 7
8 3 9 # 7 9 #
7 1 # # # 7 9
# 2 7 # 1 4 3
8 5 9 7 4 # #
3 4 # 1 2 # #
END

# A picture that's printed has the answer too, and no text after it.
"$PROGRAM" --seed 20270101 --yesterday 20261231 --svg /dev/stdout > out
"$PROGRAM" --seed 20270101 --yesterday 20261231 --svg p.svg > /dev/null
cmp p.svg out

# The largest puzzles, with the longest numbers.
for level in gentle standard; do
  "$PROGRAM" --level $level --ride long --seed 9223372036854775807 --steps --svg p.svg --key k.svg \
    --yesterday -9223372036854775808 > out
  [ "$(tail -n 12 out | head -n 1)" = "Yesterday's answer, No. -9223372036854775808" ]
done
