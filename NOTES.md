# Notes

## Open questions
- **What text do the maker's other tools read and write?** SPEC.md gives no format. This program has
  its own (see README.md), with absolute positions, so that rounding has nowhere to build up.
- **Which lengths suit the machine and the cloth?** SPEC.md gives none, so each is an option. The
  defaults take a grid unit to be 0.1 mm, and haven't been tried on a real machine.
- **Which wins when a tiny stitch joins two corners?** Here the merging does, since such stitches
  break needles. A corner closer than `--min-stitch` to the corner before it, or a first corner
  that close to the start of its run, merges with that. So does the end of a run, which then stops
  that much short. Lower that option for very fine lettering.
- **May a lock be tiny?** SPEC.md only calls it small. Here it isn't, unless `--lock-stitch` is under
  the minimum plus 2 (rule 7). Such options could be refused instead, but aren't, so raise
  `--lock-stitch` along with `--min-stitch`.
- **Should a dot be sewn at all?** A run that shrinks to one hole still gets both locks, so it's nine
  holes in a sideways dash of 8 units, four of them in one place. It could be dropped, or share a lock.
- **May locks crowd a spot?** They lie on their stitch so as not to show, and so aren't eased:
  `stitch 0 0`, `stitch 14 0` pierces 7 0 four times. They could be moved aside instead.
- **May easing move a corner?** SPEC.md only says that merging keeps corners. Here a crowded one moves
  by up to `--max-nudge`, as where an outline goes round twice. It could stay, and be crowded.

## Rules that must always hold
1. No sewn stitch is longer than the maximum.
2. Every cut has locking stitches before it, and again when sewing resumes.
3. Thread is never dragged along a long jump, or into the next color.
4. The colors come out in the order they went in, with none lost or added.
5. The crest doesn't drift: every position is on the grid, and the needle ends where the design does.
6. The crest keeps its shape: corners stay, and the sewing keeps close to the design's lines. Each
   hole of the design has one in its own color closer than `--min-stitch` plus `--max-nudge`.
7. No stitch, or thread of an uncut jump, is under the minimum. The exception is a lock's stitch that
   is within 2 of `--lock-stitch`. Even those never pierce the same hole twice in a row.

## Other rules
- A run is the sewing between jumps or cuts. It starts with a hole where the jump landed, or where
  the last thread was cut.
- If a design's first move is a stitch, sewing starts there, and not at 0 0.
- A knot of tiny stitches becomes one hole. If it reaches `--min-stitch` from that hole, its turns
  count as corners, so it keeps more holes the longer it goes on.
- Where rounding blurs a corner's tip, the hole beside it may be kept instead. That happens at blunt
  corners, with stitches of a unit or less, and with a `--min-stitch` of 2. A corner whose side is
  under one and a half times `--min-stitch` may merge into a hole near it, and so may both turns of
  a short step back along the same line.
- Jumps in a row are measured from the last hole, so short ones that add up to a long one are cut.
  Those that stay short become one jump.
- An uncut jump shorter than `--min-stitch` is merged as a tiny stitch would be.
- A `cut` with no thread to cut is dropped, and so is a jump that goes nowhere. A color is kept even
  if it repeats or sews nothing.
- A lock goes two steps along the neighboring stitch and back, or one step if that stitch is short
  or two would be tiny. If there's no stitch to follow, it goes sideways, and may show.
- A design's own locks aren't recognized. Tiny ones are merged away, and larger ones stay beside the
  new ones, so a design should be cleaned only once.
- Crowding counts the last 128 holes, across cuts and colors. Locks count, but aren't moved.
  A thread's second hole is placed before its first lock, so it doesn't count that lock.
- A crowded hole, even a corner or the end of a run, goes to the nearest free place, or else the least
  crowded. It stays if no place is better, or if moving it would make a stitch too long or tiny.
- If the first or last hole of a thread is moved or merged, a small jump makes up the difference.
