# restitch

When an embroidered crest is resized, its stitches are resized too. Some become so short that they
snap the thread or break the needle, and others so long that they snag. restitch is a command that
reads such a design as text, and writes a cleaned one:

- It merges tiny stitches, but keeps corners.
- It divides long stitches.
- It eases crowded spots, by moving a hole to the nearest free place, or else the least crowded.
- It cuts the thread at long jumps, color changes and the end. On both sides of each cut it sews a
  lock, which is a few small stitches that stop the thread from unraveling.
- If you ask, it thins out satins and fills that shrinking has packed too tight.

A hole is where the needle pierces the cloth. Only a short stretch is held in memory at a time, so a
design can be any length.

## Cleaning a design

Run `stet build` to write the program to tmp/main. It reads the file that you name, or else standard
input, and prints the cleaned design. This makes a small design, and cleans it into another file:

    cat > crest.txt <<END
    color navy
    jump 0 0
    stitch 1 0
    stitch 98 0
    stitch 100 0
    stitch 100 21
    jump 200 0
    stitch 200 21
    END
    tmp/main crest.txt > clean.txt

clean.txt then holds this:

    color navy
    jump 0 0
    stitch 0 0
    stitch 6 0
    stitch 13 0
    stitch 6 0
    stitch 0 0
    stitch 50 0
    stitch 100 0
    stitch 100 21
    stitch 100 14
    stitch 100 7
    stitch 100 14
    stitch 100 21
    cut
    jump 200 0
    stitch 200 0
    stitch 200 7
    stitch 200 14
    stitch 200 7
    stitch 200 0
    stitch 200 21
    stitch 200 14
    stitch 200 7
    stitch 200 14
    stitch 200 21
    cut

The two tiny stitches have gone, and the corner at `100 0` has stayed. The long stitch is divided at
`50 0`, and the long jump has gained a cut. The stitches that go out and back are the locks.

Know these limits before you sew:

- **Clean a design only once.** A design's own locks aren't recognized. Tiny ones are merged away,
  but larger ones stay beside the new ones, so they pile up with each cleaning.
- **Never write the output over the input file.** With `tmp/main crest.txt > crest.txt`, the shell
  empties the file before it's read. The design is lost, and there's no error.
- **A satin that's narrower than `--min-stitch` becomes a sparse zigzag,** since its stitches are
  merged. A lower minimum keeps it, such as `--min-stitch 3` for a satin that's 3 wide.
- **`--cut-jumps` needs a machine that counts jumps that go nowhere.** One that skips them won't make
  the cuts.

## Lines and options

Input and output have one move on each line. Positions are absolute, in whole grid units, from
-1000000 to 1000000. Blank lines, and lines that start with `#`, are skipped. Lines end with LF or
CR LF, and any other kind of line break inside one is refused.

| Line | Meaning |
|-|-|
| `stitch X Y` | Sew from where the needle is to X Y |
| `jump X Y` | Go to X Y without sewing |
| `color NAME` | Change the thread. The name is the rest of the line |
| `cut` | Cut the thread |

Lengths are straight-line distances in grid units. The defaults suit a unit of 0.1 mm.

| Option | Default | Meaning |
|-|-:|-|
| `--min-stitch N` | 4 | Shorter stitches are merged |
| `--max-stitch N` | 70 | Longer stitches are divided. At least twice the minimum, plus 2 |
| `--lock-stitch N` | 7 | The longest locking stitch. At most `--max-stitch` |
| `--max-jump N` | 30 | Longer jumps are cut, and so are those over `--max-stitch` |
| `--crowd-radius N` | 2 | Holes this close share a spot |
| `--crowd-holes N` | 3 | How many holes a spot takes before the next is moved aside |
| `--max-nudge N` | 3 | How far a hole may be moved aside, up to 100. 0 turns that off |
| `--row-gap N` | 0 | Rows this close are thinned out, up to 100. 0 turns that off |
| `--cut-jumps N` | 0 | A cut is this many jumps in a row, up to 9. 0 writes `cut` |

The program exits with 1 for a bad line, with 2 for a bad option or unreadable input, and with 101 if
it can't write. After any of those, the output is incomplete and shouldn't be sewn.

## Thinning

A crest that's shrunk to 40% keeps all its rows, so it has 2.5 times the thread for its area.
`--row-gap N` drops rows of a satin or a fill in pairs, so long as the next two rows are still within
N of the row before the pair. Try 5 for a design that was made with the usual 0.4 mm spacing.

    tmp/main --row-gap 5 <<END
    stitch 0 0
    stitch 1 20
    stitch 2 0
    stitch 2 20
    stitch 3 0
    stitch 4 20
    stitch 5 0
    stitch 6 20
    END

Apart from its locks, this sews just `0 0`, `1 20`, `5 0` and `6 20`. If thinning is on and the
program succeeds, it ends by counting the dropped rows and their stitches, on standard error:

    thinned: rows=4 holes=4

NOTES.md gives the exact rule. Thinning has these limits:

- Curved rows aren't thinned, and nor are rows of over 100 stitches, or those that make a point or a
  notch in an edge. However many rows go, the edge still passes within 2 of each dropped end.
- Rows are never moved, so slight shrinking may thin nothing.
- It takes five straight rows together, with no cut, color change or jump between them. A jump that's
  merged away doesn't count.

## Machines with no cut command

Many machines cut the thread when they meet a certain number of jumps in a row, often 3. Give
`--cut-jumps` the number that's set on the machine's panel. In place of each `cut` line, it writes
that many jumps to the hole that the needle has just made. A jump that follows is still written, and
isn't one of them.

    tmp/main --cut-jumps 3 <<END
    stitch 0 0
    stitch 21 0
    jump 200 0
    END

After the lock at `21 0`, this ends with three jumps for the cut, and then the design's own:

    jump 21 0
    jump 21 0
    jump 21 0
    jump 200 0

The input may have its cuts written either way. With `--cut-jumps N` from 2 to 9, N jumps in a row
are read as if a `cut` line followed them. Jumps that go nowhere count. Any other move restarts the
count, but blank lines and comments don't.

A machine that's set to 1 cuts at every jump. So with `--cut-jumps 1`, a short jump gains a cut and
its locks too, whatever `--max-jump` is. A tiny jump is still merged away, and isn't cut.

## Corners and ends

A run is the sewing between jumps or cuts. Merging keeps a run's corners and its exact end, though
easing may then move one that's crowded. These are the exceptions for corners:

- A corner that's closer than `--min-stitch` to the last corner that was kept merges into that one.
  A first corner that's as close to the start of its run merges into the start.
- A corner whose side is under one and a half times `--min-stitch` may merge into a hole near it. So
  may both turns of a short step back along the same line.
- The tip of a step back of under `--min-stitch` may be kept as a sharp corner. A corner or an end
  that's closer than `--min-stitch` to that tip then merges into it.
- Where rounding blurs a corner's tip, the hole beside it may be kept instead. That happens at blunt
  corners, with stitches of a unit or less, and with a `--min-stitch` of 2.
- A knot of tiny stitches becomes one hole. But if it reaches `--min-stitch` from that hole, or goes
  to and fro over one and a half times that, its turns count as corners. It then keeps more holes
  the longer it goes on.

A run stops short if its end is closer than `--min-stitch` to a sharp corner just before it, or if
the whole run is that close to its start. A jump then makes up the difference.

A bend near the end could be a corner or just rounding. It counts as a sharp corner if it's 2 or more
from the end, and turns by a right angle or more as seen from the last kept hole and every hole since.
Any other bend gives way to the end, unless that would make a tiny stitch. That rule has two limits:

- A right angle that close to the end may be lost, if rounding has blunted it.
- A ring may be left open if its radius is under 5, or under 1.25 times `--min-stitch`. So may one
  with so few stitches that it really does end with a right angle.

In triple stitch, each stitch is sewn forward, back and forward. Those steps back cost it no
corner, so an outline keeps the corners and the end that it keeps when sewn once. Tiny stitches are
merged, and then sewn just once. The others keep their extra passes, though one that's under twice
`--min-stitch` may lose them in a knot of tiny stitches.

## What's proved

The compiler proves that these rules hold for the printed moves whenever the program succeeds, for
every design and all options. src/rules.stet says exactly what they mean. A thread is all the sewing
from one cut to the next.

- No stitch is longer than `--max-stitch`. That includes locks, and the thread of an uncut jump.
- No stitch or uncut jump is shorter than `--min-stitch`, except for a lock's stitch that's within 2
  of `--lock-stitch`. A thread never pierces the same hole twice in a row.
- Both ends of every stitch of the design get a hole, in their own color, that's closer than
  `--min-stitch` plus `--max-nudge`. With thinning on, that leaves out the holes that it drops, and
  any of their color that are closer than `--min-stitch` to those.
- Every thread starts with a lock, and ends with a lock and a cut. A lock is two or four stitches,
  none over `--lock-stitch`, that come back to their first hole.
- The thread is cut before any printed jump that would take it further than `--max-jump` from its
  last hole.
- After each color change, cut and long jump of the design, and at its end, the thread has been cut
  and the needle is exactly where the design's is. A jump is long if it ends further than
  `--max-jump` from the design's last stitch. With `--cut-jumps` from 2 to 9, that many jumps in a
  row count as a cut.
- The colors come out in the same order, with none lost or added.
- With `--cut-jumps` above 0, no move is a `cut`. The rules above then hold on a machine that cuts at
  that many jumps in a row, counting those that go nowhere. It only ever cuts a thread at its last
  hole, once it's locked.

None of those rules out extra stitches, such as ones sewn along a jump, or says which holes are
joined. That's only tested.

It's also proved that each move that's read is passed on to be cleaned, and that the program never
exits with 0 once it has refused a line.

Each of the next three is proved of one stage alone, so a later stage may still move a hole. That the
stages pass each other the right holes is only tested.

- Thinning takes the holes that merging leaves in one run. It moves none, keeps the first and last,
  and only loses those of the rows that it drops and counts. Both ends of a dropped row are within
  `--row-gap` of the line through two holes that the run keeps, and within three times that of one of
  the two. Each row end that it drops is within 2 of the segment between the kept ends on either side
  of it, on its edge. Where a row ends, and that it's straight, are only tested.
- Dividing a stitch spaces its holes evenly along it, to within half a unit in X and in Y.
- Easing moves a hole by no more than `--max-nudge`, and only to a less crowded place. It leaves the
  hole in the least crowded place in reach that keeps its stitches from being too long or too short.
  Crowding counts the last 128 holes that were made. A spot can still end up crowded, since there may
  be no free place, and locks aren't moved.

## What's only tested

These are checked on examples and on generated designs, so some design could still break one.

- Corners are kept. With `--min-stitch` at 3, 4 and 7, merging keeps the exact tip of right and
  sharper angles at every degree of slope. Where rounding blurs a tip, it keeps that or the hole
  beside it. Outlines that double back keep all such corners, in order, and their ends, if each side
  is at least one and a half times `--min-stitch`.
- Merging takes straight lines and rings to their exact end, at every degree of slope and with
  stitches of 0.7 to 5.
- Triple stitch keeps every hole that merging keeps of the same run sewn once, and is left alone if
  nothing in it is tiny.
- The right holes are joined. With thinning off, the sewing apart from its locks keeps within
  `--min-stitch` plus `--max-nudge` of the design's lines, give or take rounding, and has no more
  breaks than the design. With nothing to merge or ease, it's on those lines and in order. With
  thinning on, it's sewn just as a design of only its kept rows would be.
- Thinning ends rows in the right places and drops the right ones, and the two kept holes beside a
  dropped row are the ends of one kept row. Generated satins and fills are compared with a slow model
  of the rule.
- Thinning stops at cuts, color changes and jumps. It holds at most 501 holes at a time, besides the
  places of the ends that it has just dropped. The runs' counts are added up and printed.
- A lock lies on the stitch beside it.
- A crowded hole goes to the nearest of its best places.
- The thread isn't cut where it needn't be.
- `--cut-jumps` writes no spare jumps, and changes nothing but how cuts are read and written. With 1,
  a design also gains one cut for each jump that would have kept its thread.
- The options and the text are read correctly and to the end. Each move is cleaned just once and in
  order, and is spelled correctly in the output.

`stet prove --thorough` checks the proofs, and `stet test --thorough --scripts` runs the tests.
