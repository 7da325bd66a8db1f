#!/bin/sh
# Runs the built program on far more formulas than a controller could hold.
set -eu

# 20,000 filter stages, each with a product, a division and a clamp, and 200 outputs.
awk 'BEGIN {
  print "word 16 input s0 in [-1, 1] input v in [3, 25]"
  for (i = 1; i <= 20000; i++) {
    stage = "s" i " = clamp(0.9 * s" (i - 1) " + 1 / (v + " i "), -1, 1)"
    print (i % 100 ? "let " stage : "output " stage " within 0.01")
  }
}' > stages.ctl
"$PROGRAM" stages.ctl > stages.c
test "$(grep -c 'error at most' stages.c)" = 200

# 20,000 stages that each amplify the error. A bound that kept growing would fill the memory.
awk 'BEGIN {
  print "word 16 input s0 in [-1, 1]"
  for (i = 1; i <= 20000; i++) print "let s" i " = clamp(1000 * s" (i - 1) ", -1, 1)"
  print "output y = s20000 within 2"
}' | "$PROGRAM" > gains.c
grep -q 'y: error at most 2,' gains.c

# 40,000 clamps, whose limits have a sum that grows by a term each time. Only the last is crossed.
awk 'BEGIN {
  print "word 32 input s0 in [-1, 1]"
  for (i = 1; i <= 20000; i++) {
    print "input x" i " in [-1, 1] let s" i " = s" (i - 1) " + x" i " / 3"
    print "let c" i " = clamp(s0, s" i " - 1, 2 * s" i " + 1) + clamp(s0, 0.5, s" i ")"
  }
  print "output y = clamp(s0, s20000 + 1, s19999) within 1"
}' | "$PROGRAM" 2>&1 | grep -q "40002:12: this clamp's low limit is always above"

# 5,000 filters with state. Each has a weight that isn't an exact decimal, and needs a limit.
awk 'BEGIN {
  print "word 16 input x in [0, 160] let weight = 1 / 7"
  for (i = 1; i <= 5000; i++) {
    print "input s" i " in [0, 160] bits 32"
    print "output n" i " = (1 - weight) * s" i " + weight * x within 0.02 feeds s" i
  }
}' | "$PROGRAM" > filters.c
test "$(grep -c '^// output .* 32  *23  \[0, 1342177280\]$' filters.c)" = 5000

# 100 lookups that each reach all of a curve's 1,000 points, which aren't exact decimals.
awk 'BEGIN {
  printf "word 16 input x in [-40, 150] curve c = (0, 0)"
  for (i = 1; i < 1000; i++) printf ", (%d / 7, %.6f / 3)", i, sin(i / 50)
  for (i = 1; i <= 100; i++) print "\noutput y" i " = c(x + " i " / 3) within 0.001"
}' | "$PROGRAM" > curve.c
test "$(grep -c '(x1_c, y1_c, 0, 999, ' curve.c)" = 100
test "$(grep -c 'static const' curve.c)" = 2

# One line with 100,000 terms.
awk 'BEGIN {
  printf "word 32 input x in [0, 1] output y = x"
  for (i = 1; i < 100000; i++) printf " + x"
  print " within 0.001"
}' | "$PROGRAM" > sum.c
grep -q 'output  y  *\[0, 100000\]' sum.c

# Output that can't be written is a failure.
code=0
echo 'word 8 output y = 1 within 0' | "$PROGRAM" > /dev/full 2> err || code=$?
test "$code" = 2
grep -q 'output was lost' err
