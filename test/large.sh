#!/bin/sh
# Runs long designs and the longest possible stitch through the built program, $PROGRAM.
set -eu

# Checks the printed stream in the file out: no stitch is over $1 or under $2, and every thread is
# cut and has a lock at each end, which comes back to its first hole.
check_output() {
  awk -v longest="$1" -v shortest="$2" '
    function fail(why) { print "line " NR ": " why; exit 1 }
    $1 == "stitch" {
      if (n > 0 && ($2 - x) ^ 2 + ($3 - y) ^ 2 > longest ^ 2) fail("the stitch is too long")
      if (n > 0 && ($2 - x) ^ 2 + ($3 - y) ^ 2 < shortest ^ 2) fail("the stitch is tiny")
      x = $2; y = $3; n++
      if (n <= 5) first[n] = $0
      last[n % 5] = $0
    }
    $1 == "cut" {
      if (n < 5 || (first[1] != first[3] && first[1] != first[5])) fail("no lock at the start")
      if (last[n % 5] != last[(n - 2) % 5] && last[n % 5] != last[(n - 4) % 5]) fail("no lock")
      n = 0
    }
    END { if ($1 != "cut" && n > 0) fail("the thread is left uncut") }
  ' out
}

awk 'BEGIN {
  for (i = 0; i < 500000; i++) {
    if (i % 5000 == 0) print "color shade " i
    stride = i % 23 == 0 ? 40 : 1
    x = (x + stride * (i * i % 7 - 2)) % 500
    y = (y + stride * (i * i % 11 - 4)) % 500
    print (i % 97 == 0 ? "jump" : "stitch"), x, y
  }
  print "jump 900 900"
}' > design
"$PROGRAM" design > out
check_output 70 4
[ "$(grep color out)" = "$(grep color design)" ]
[ "$(tail -n 1 out)" = "jump 900 900" ]

# The same design, with each cut written as jumps to the hole before it.
awk '
  $1 == "cut" { for (i = 0; i < 9; i++) print "jump", x, y; next }
  { print; x = $2; y = $3 }
' out > expected
"$PROGRAM" design --cut-jumps 9 > out
cmp expected out

# A machine that's set to 1 cuts at any jump that follows a stitch.
"$PROGRAM" design --cut-jumps 1 > jumps
awk '$1 == "jump" && last == "stitch" { print "cut" } { print; last = $1 }' jumps > out
check_output 70 4

printf 'stitch -1000000 -1000000\nstitch 1000000 1000000\n' > design
"$PROGRAM" design --min-stitch 1 --max-stitch 4 --lock-stitch 2 > out
check_output 4 1
grep -qx 'stitch 1000000 1000000' out

# One run of satin, in which the gap takes in three rows of each direction, and so two of them go.
awk 'BEGIN { for (i = 0; i < 600002; i++) print "stitch", i, i % 2 * 20 }' > design
"$PROGRAM" design --row-gap 6 > out 2> count
check_output 70 4
[ "$(cat count)" = "thinned: rows=400000 holes=400000" ]

# A million rows that share one spot.
awk 'BEGIN { for (i = 0; i < 1000002; i++) print "stitch", int(i / 2) % 3, i % 2 * 20 }' > design
"$PROGRAM" design --row-gap 5 > out 2> count
check_output 70 4
[ "$(cat count)" = "thinned: rows=999998 holes=999998" ]

# One row across the whole grid. The count comes after the last move.
awk 'BEGIN { for (x = -1000000; x <= 1000000; x += 4) print "stitch", x, 0 }' > design
"$PROGRAM" design > expected
echo "thinned: rows=0 holes=0" >> expected
"$PROGRAM" design --row-gap 100 > out 2>&1
cmp expected out

# The longest possible rows.
awk 'BEGIN {
  for (i = 0; i < 3; i++) print "stitch", i - 1000000, -1000000 "\nstitch", 999998 + i, 1000000
}' > design
"$PROGRAM" design --row-gap 2 > out 2> count
check_output 70 4
[ "$(cat count)" = "thinned: rows=2 holes=2" ]
