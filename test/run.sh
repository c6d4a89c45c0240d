#!/bin/sh
# Runs README.md's example through the built program, $PROGRAM, in an empty folder.
set -eu

"$PROGRAM" > out <<END
color navy
jump 0 0
stitch 1 0
stitch 98 0
stitch 100 0
stitch 100 21
jump 200 0
stitch 200 21
END

diff - out <<END
color navy
jump 0 0
stitch 0 0
stitch 6 0
stitch 13 0
stitch 6 0
stitch 0 0
stitch 50 0
stitch 100 0
stitch 100 21
stitch 100 14
stitch 100 7
stitch 100 14
stitch 100 21
cut
jump 200 0
stitch 200 0
stitch 200 7
stitch 200 14
stitch 200 7
stitch 200 0
stitch 200 21
stitch 200 14
stitch 200 7
stitch 200 14
stitch 200 21
cut
END
