# restitch

Cleans up the stitch stream of an embroidered crest that has been resized. It merges tiny stitches
but keeps corners, divides long stitches, and moves holes a little aside where they crowd together.
It cuts the thread at long jumps, color changes and the end, with locking stitches on both sides of
each cut. It can also thin out satins and fills that shrinking has packed too tight. It holds only a
short run at a time, so a design can be any length.

## Running it

`stet build` writes the program to tmp/main. It reads a file, or else standard input.

    tmp/main <<END
    color navy
    jump 0 0
    stitch 1 0
    stitch 98 0
    stitch 100 0
    stitch 100 21
    jump 200 0
    stitch 200 21
    END

Here the two tiny stitches go and the corner at `100 0` stays. The long stitch is divided at `50 0`,
and the jump gains a cut and two locks. test/run.sh has the whole output.

Input and output have one move on each line. Positions are absolute, in whole grid units, from
-1000000 to 1000000. Blank lines, and lines that start with `#`, are skipped. Lines end with LF or
CR LF, and any other kind of line break inside one is refused.

| Line | Meaning |
|-|-|
| `stitch X Y` | Sew from where the needle is to X Y |
| `jump X Y` | Go to X Y without sewing |
| `color NAME` | Change the thread. The name is the rest of the line |
| `cut` | Cut the thread |

Lengths are straight-line distances in grid units. The defaults suit a unit of 0.1 mm.

| Option | Default | Meaning |
|-|-:|-|
| `--min-stitch N` | 4 | Shorter stitches are merged |
| `--max-stitch N` | 70 | Longer stitches are divided. At least twice the minimum, plus 2 |
| `--lock-stitch N` | 7 | The longest locking stitch. At most `--max-stitch` |
| `--max-jump N` | 30 | Longer jumps are cut, and so are those over `--max-stitch` |
| `--crowd-radius N` | 2 | Holes this close share a spot |
| `--crowd-holes N` | 3 | How many holes a spot takes before the next is moved aside |
| `--max-nudge N` | 3 | How far a hole may be moved aside, up to 100. 0 turns that off |
| `--row-gap N` | 0 | Rows this close are thinned out, up to 100. 0 turns that off |
| `--cut-jumps N` | 0 | A cut is this many jumps in a row, up to 9. 0 writes `cut` |

It exits with 1 for a bad line, with 2 for a bad option or unreadable input, and with 101 if it can't
write. After any of those, the output is incomplete and shouldn't be sewn.

## Corners and ends

A run is the sewing between jumps or cuts. Merging keeps its exact end, unless that's closer than
`--min-stitch` to a sharp corner just before it, or the whole run is that close to its start. Then
the sewing stops there, and a jump makes up the difference.

A bend near the end could be a corner or just rounding. It counts as a sharp corner if it's 2 or more
from the end, and turns by a right angle or more as seen from the last kept hole and every hole since.
Any other bend gives way to the end, unless that would make a tiny stitch. That rule has these limits:

- A right angle that close to the end may be lost, if rounding has blunted it.
- A ring may be left open if its radius is under 5, or under 1.25 times `--min-stitch`. So may one
  with so few stitches that it really does end with a right angle.
- A step back of under `--min-stitch` may be kept as a sharp corner, unless it's triple stitch. A
  corner or an end that's closer than `--min-stitch` to its tip then merges into it.

An outline in triple stitch, with each stitch sewn forward, back and forward, keeps the corners and
the end that it keeps when sewn once. Where its stitches are tiny, the merged ones are sewn just once.

## Thinning

A crest that's shrunk to 40% keeps all its rows, so it has 2.5 times the thread for its area.
`--row-gap N` drops rows of a satin or a fill in pairs, so long as the next two rows are still within
N of the row before the pair. Try 5 for a design that was made with the usual 0.4 mm spacing.

    tmp/main --row-gap 5 <<END
    stitch 0 0
    stitch 1 20
    stitch 2 0
    stitch 2 20
    stitch 3 0
    stitch 4 20
    stitch 5 0
    stitch 6 20
    END

Apart from its locks, this sews just `0 0`, `1 20`, `5 0` and `6 20`. If thinning is on and the
program succeeds, it ends by counting the dropped rows and their stitches, on standard error:

    thinned: rows=4 holes=4

NOTES.md has the exact rule. It has these limits:

- Curved rows aren't thinned, and nor are rows of over 100 stitches, or those that make a point or a
  notch in an edge. However many rows go, the edge still passes within 2 of each dropped end.
- Rows are never moved, so slight shrinking may thin nothing.
- It takes five straight rows together, with no cut, color change or jump between them. A jump that's
  merged away doesn't count.

## Machines with no cut command

Many machines cut the thread when they meet a certain number of jumps in a row, often 3. Give
`--cut-jumps` the number that's set on the machine's panel. In place of each `cut` line, it writes
that many jumps to the hole that the needle has just made.

    tmp/main --cut-jumps 3 <<END
    stitch 0 0
    stitch 21 0
    jump 200 0
    END

After the lock at `21 0`, this ends with three jumps for the cut, and then the design's own:

    jump 21 0
    jump 21 0
    jump 21 0
    jump 200 0

The input may have its cuts written either way. With `--cut-jumps N` from 2 to 9, N jumps in a row
are read as if a `cut` line followed them. Jumps that go nowhere count. Any other move restarts the
count, but blank lines and comments don't.

A machine that's set to 1 cuts at every jump. So with `--cut-jumps 1`, a short jump gains a cut and
its locks too, whatever `--max-jump` is. A tiny jump is still merged away.

## What's proved

These hold for the printed moves whenever the program succeeds, for every design and all options.
src/rules.stet says exactly what they mean. A hole is where the needle pierces the cloth, and a thread
is all the sewing from one cut to the next.

- No stitch is longer than `--max-stitch`. That includes locks, and the thread of an uncut jump.
- No stitch or uncut jump is shorter than `--min-stitch`, except for a lock's stitch that's within 2
  of `--lock-stitch`. A thread never pierces the same hole twice in a row.
- Both ends of every stitch of the design get a hole, in their own color, that's closer than
  `--min-stitch` plus `--max-nudge`. With thinning on, that leaves out the holes that it drops, and
  any of their color that are closer than `--min-stitch` to those.
- Every thread starts with a lock, and ends with a lock and a cut. A lock is two or four stitches,
  none over `--lock-stitch`, that come back to their first hole.
- The thread is cut before any printed jump that would take it further than `--max-jump` from its
  last hole.
- After each color change, cut and long jump of the design, and at its end, the thread has been cut
  and the needle is exactly where the design's is. A jump is long if it ends further than
  `--max-jump` from the design's last stitch. With `--cut-jumps` from 2 to 9, that many jumps in a
  row count as a cut.
- The colors come out in the same order, with none lost or added.
- With `--cut-jumps` above 0, no move is a `cut`. The rules above then hold on a machine that cuts at
  that many jumps in a row, counting those that go nowhere. It only ever cuts a thread at its last
  hole, once it's locked.

None of those rules out extra stitches, such as ones sewn along a jump, or says which holes are
joined. That's only tested.

It's also proved that each move that's read is passed on to be cleaned, and that the program never
exits with 0 once it has refused a line.

Each of the next three is proved of one stage alone, so a later stage may still move a hole. That the
stages pass each other the right holes is only tested.

- Thinning takes the holes that merging leaves in one run. It moves none, keeps the first and last,
  and only loses those of the rows that it drops and counts. Both ends of a dropped row are within
  `--row-gap` of the line through two holes that the run keeps, and within three times that of one of
  the two. Each row end that it drops is within 2 of the segment between the kept ends on either side
  of it, on its edge. Where a row ends, and that it's straight, are only tested.
- Dividing a stitch spaces its holes evenly along it, to within half a unit in X and in Y.
- Easing moves a hole by no more than `--max-nudge`, and only to a less crowded place. It leaves the
  hole in the least crowded place in reach that keeps its stitches from being too long or too short.
  Crowding counts the last 128 holes that were made. A spot can still end up crowded, since there may
  be no free place, and locks aren't moved.

## What's only tested

- That corners are kept. With `--min-stitch` at 3, 4 and 7, merging keeps the exact tip of right and
  sharper angles at every degree of slope. Where rounding blurs a tip (see NOTES.md), it keeps that
  or the hole beside it. Outlines that double back keep all such corners, in order, and their ends,
  if each side is at least one and a half times `--min-stitch`. Easing may then move a crowded corner.
- That straight lines and rings reach their exact end, at every degree of slope and with stitches of
  0.7 to 5. Easing may then move a crowded end.
- That triple stitch keeps every hole that merging keeps of the same run sewn once, and is left alone
  if nothing in it is tiny.
- That the right holes are joined. On generated designs and options, with thinning off, the sewing
  apart from its locks keeps within `--min-stitch` plus `--max-nudge` of the design's lines, give or
  take rounding, and has no more breaks than the design. With nothing to merge or ease, it's on those
  lines and in order. With thinning on, it's sewn just as a design of only its kept rows would be.
- Where rows end, which of them are dropped, and that the two kept holes beside a dropped row are the
  ends of one kept row. Generated satins and fills are compared with a slow model of the rule.
- That thinning stops at cuts, color changes and jumps, and holds at most 501 holes at a time,
  besides the places of the ends that it has just dropped. Also that the runs' counts are added up
  and printed.
- That a lock lies on the stitch beside it.
- That a crowded hole goes to the nearest of its best places.
- That the thread isn't cut where it needn't be.
- That `--cut-jumps` writes no spare jumps, and changes nothing but how cuts are read and written.
  With 1, a design also gains one cut for each jump that would have kept its thread.
- That the options and the text are read correctly and to the end, that each move is cleaned just
  once and in order, and how a move is spelled in the output.
