# Notes

## Open questions
None.

## Rules that must always hold
1. No sewn stitch is longer than the maximum.
2. Every cut has locking stitches before it, and again when sewing resumes.
3. Thread is never dragged along a long jump, or into the next color.
4. The colors come out in the order they went in, with none lost or added.
5. The crest doesn't drift: every position is on the grid, and the needle ends where the design does.
6. The crest keeps its shape: corners stay, and the sewing keeps close to the design's lines. Each
   hole of the design has one in its own color closer than `--min-stitch` plus `--max-nudge`. This
   gives way only for the rows that thinning drops, what merged into them, and the new stitch that
   takes their place.
7. No stitch, or thread of an uncut jump, is under the minimum. The exception is a lock's stitch, which
   obeys `--lock-stitch` first. It may be under the minimum if it's within 2 of that, but even a lock
   never pierces the same hole twice in a row.
8. Thinning never bares a patch. Both ends of every dropped row are within `--row-gap` of the line
   through the ends of a kept row in the same run, and within three times that of one of those ends.
   It moves no hole, and keeps each run's first and last. Every row end that it drops is within 2 of
   the segment between the kept ends on either side of it, on its edge.
9. Only a short stretch of the design is held at a time, however long a row or a run is.
10. With `--cut-jumps` above 0, the output has no `cut` line. A machine that's set to that number makes
    every cut that the crest needs, and none without its locks. From 2 up, the crest needs each cut
    that the design writes as that many jumps in a row.

## Other rules
- A run starts with a hole where the jump landed, or where the last thread was cut. If a design's
  first move is a stitch, sewing starts there, and not at 0 0.
- Jumps in a row are measured from the last hole, so short ones that add up to a long one are cut.
  Those that stay short become one jump. If that hole has merged into another, the jump has to be
  short from there too.
- An uncut jump shorter than `--min-stitch` is merged as a tiny stitch would be.
- A `cut` with no thread to cut is dropped, and so is a design's jump that goes nowhere. A color is
  kept even if it repeats or sews nothing.
- A lock goes two steps along the neighboring stitch and back, or one step if that stitch is short
  or two would be tiny. If there's no stitch to follow, it goes sideways, and may show.
- A run that shrinks to one hole is still sewn, with both of its locks.
- Crowding counts holes across cuts and colors, and counts those of locks. A thread's second hole is
  placed before its first lock, so it doesn't count that lock.
- If the first or last hole of a thread is moved or merged, a small jump makes up the difference.
- Dividing, easing and locks never see a hole that thinning drops.
- A row ends at a run's first and last holes, and wherever the needle turns by more than a right
  angle. It's plain if its ends differ, it has at most 100 stitches, and each of its holes is within
  2 of the segment between its ends. Both are decided before anything is dropped. "Within" includes
  the distance itself, with no rounding.
- Of five consecutive plain rows, with ends A to F, the second and third are dropped if all of these
  hold, where N is `--row-gap`:
  - C, D, E and F are within N of the endless line through A and B.
  - C and E are within 3N of A, and D and F are within 3N of B.
  - C is within 2 of the segment AE, and D is within 2 of the segment BF.
  - So is every end that's already been dropped between A and E, or B and F, on their edge, even while
    looking from an earlier first row. A run's row ends alternate between its two edges.
  - A stitch from B to the first hole after D isn't shorter than `--min-stitch`.
- After a drop, the fourth row starts at B, and thinning looks again from the same first row.
  Otherwise it keeps that row and looks from the next, until fewer than five remain.
- A drop can leave a row that ends where it starts. Nothing is dropped beside such a row.
