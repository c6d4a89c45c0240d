#!/bin/sh
# Runs README.md's examples through the built program, $PROGRAM, in an empty folder.
set -eu

cat > crest.txt <<END
color navy
jump 0 0
stitch 1 0
stitch 98 0
stitch 100 0
stitch 100 21
jump 200 0
stitch 200 21
END
"$PROGRAM" crest.txt > clean.txt

diff - clean.txt <<END
color navy
jump 0 0
stitch 0 0
stitch 6 0
stitch 13 0
stitch 6 0
stitch 0 0
stitch 50 0
stitch 100 0
stitch 100 21
stitch 100 14
stitch 100 7
stitch 100 14
stitch 100 21
cut
jump 200 0
stitch 200 0
stitch 200 7
stitch 200 14
stitch 200 7
stitch 200 0
stitch 200 21
stitch 200 14
stitch 200 7
stitch 200 14
stitch 200 21
cut
END

"$PROGRAM" --row-gap 5 > out 2> count <<END
stitch 0 0
stitch 1 20
stitch 2 0
stitch 2 20
stitch 3 0
stitch 4 20
stitch 5 0
stitch 6 20
END

diff - out <<END
jump 0 0
stitch 0 0
stitch 0 5
stitch 1 10
stitch 0 5
stitch 0 0
stitch 1 20
stitch 5 0
stitch 6 20
stitch 6 15
stitch 6 10
stitch 6 15
stitch 6 20
cut
END
[ "$(cat count)" = "thinned: rows=4 holes=4" ]

"$PROGRAM" --cut-jumps 3 > out <<END
stitch 0 0
stitch 21 0
jump 200 0
END

diff - out <<END
jump 0 0
stitch 0 0
stitch 7 0
stitch 14 0
stitch 7 0
stitch 0 0
stitch 21 0
stitch 14 0
stitch 7 0
stitch 14 0
stitch 21 0
jump 21 0
jump 21 0
jump 21 0
jump 200 0
END
