# Reviews

## 2027-01-08, at b08e261

One small bug, in merging. Nothing was found wrong with `--cut-jumps`, thinning, or reading and printing.

### What was tried
- `--cut-jumps` at 1, 2 and 3 to 9, on 2,500 random designs and options, some at the grid's edge,
  against a separate model of the machine and against the output with the option off.
- Thinning and its count on about 6,000 satins and fills, against a model written from NOTES.md.
- Corners, on about 2 million shrunken outlines and knots, with even and uneven stitches.
- Odd text and options: a byte-order mark, CRs, bad UTF-8, colors named `cut` and `#ff0000`, no input.
- A link, a folder, a file cut short or replaced in use, a full disk, and piping it into itself.
- 3 million moves, and knots of up to 2 million. Each took under 1 s and about 13 MB.

### Bug: merging loses a sharp corner, or a run's end, just after the line doubles back
It's rare, and the error is under `--min-stitch`, so no proved rule is broken. It took a step back of
about 6 to 8 units, on a slope. Under 1 in 1,000 outlines that were made to double back showed it.
Each input is one `stitch X Y` line for each pair, with the default options.

1. Input: `0 0, -1 -3, -1 -6, -2 -9, -1 -7, 1 -6, 2 -4, 0 -6, -2 -8, -3 -11, -5 -13`
   - Right: holes at both corners of this N, `-2 -9` and `2 -4`. Rule 6 of NOTES.md says that corners
     stay, and no exception fits. The sides are 9.2, 6.4 and 11.4 long, all over one and a half times
     the minimum, and the step back leaves the first side at 26 degrees, so it isn't along that line.
   - Got: apart from locks, just `0 0, -1 -6, -5 -13`. Both corners are gone, and the barb with them.
2. Input: `0 0, 2 3, 4 6, 6 9, 8 12, 10 15, 8 12, 6 9, 8 12, 11 14, 13 17, 16 14, 19 12, 22 9`
   - Right: a hole at `13 17`. It's a right angle with sides of 10.6 and 12, and isn't a turn of the
     step back. The design's corner before it is `6 9`, though the earlier `10 15` is only 3.6 away.
   - Got: `0 0, 4 6, 10 15, 16 14, 22 9`, which cuts the corner off by 2.5.
3. Input: `0 0, 2 -3, 5 -6, 8 -4, 10 -1, 13 1, 11 -2, 9 -4, 11 -1, 14 1, 16 4`
   - Right: the sewing ends at `16 4`. NOTES.md only lets a run stop short if its end is closer than
     `--min-stitch` to the corner before it, and no corner is that close.
   - Got: it locks and cuts at `14 1`, which is 3.6 short, and then jumps to `16 4`.

### Gaps for the owner to decide
Each was tried, and none breaks a written rule.
- **A cut that's written as jumps is lost on input, with no warning.** The ticket asks for this. With
  `--cut-jumps 3`, `stitch 0 0`, `stitch 21 0`, three of `jump 21 0`, `jump 46 0`, `stitch 67 0` leaves
  2.5 mm of thread across the gap. That hits any design that was already edited for such a machine.
- **Cleaning twice does harm, and only NOTES.md says so.** The locks pile up, easing pushes one off
  its line, and with `--cut-jumps` a cut before a short jump is lost as above.
- **`--cut-jumps 1` adds many holes.** Four dots that are 10 apart take 36, against 12 with the option
  off, since each gains two sideways locks. See the open question in NOTES.md.
- **A machine that skips jumps that go nowhere wouldn't make the cuts.** The ticket and the proofs
  take it that they count. No real machine was tried.
- **A design that's cut short passes for a whole one.** `stitch 100 200`, cut to `stitch 100 2` with no
  line break, is sewn to `100 2`, with exit code 0.
- **Crowding forgets after 128 holes.** A star of eight arms, with 130 stitches each, pierces its
  middle eight times.
- **A large `--max-nudge` is slow.** With `--crowd-radius 5`, a tight satin of 30,000 stitches takes
  1 s at 10, 8 s at 30 and 45 s at 100.

The owner has already settled these, and they're as NOTES.md says: a dot takes nine holes, locks can
crowd a spot, and easing can move a corner.

## 2027-01-08, again, at 7666186

This looked where the review above didn't. One more bug, also in merging. Nothing was found wrong with
easing, locks or dividing.

### What was tried
- Easing, the locks' places and the number of cuts, on 5,000 random designs with short jumps and mixed
  options. Each of their 200,000 holes was compared with a model of easing.
- Where a run ends, on 30,000 rings and 240,000 straight lines, rounded to the grid as shrinking does.
- 140,000 corners, sewn once, there and back, with every hole doubled, and in triple and fivefold stitch.
- Very narrow, very wide and very tight satins, and how much thread thinning saves at any slope.
- Knots, fills and spirals of 200,000 stitches, with `--min-stitch` up to 60. The slowest took 1 s.
- Options at their limits or repeated, odd spellings of numbers, a slow pipe, and output sent to the
  input file.

### Bug: a small ring is left open, and a line with no corner can stop short
Unlike the bug above, it needs no doubling back, and it's common. With stitches of 2 or 3, it hit 20 to
40% of rings of radius 5 or 8, 10 to 20% at radius 12, 2 to 7% at 20, and up to 1 in 200 straight lines.
The error is under `--min-stitch`, so no proved rule is broken. Inputs are written as above.

1. Input, an O that's 2 mm across: `10 0, 10 3, 8 6, 6 8, 3 10, 0 10, -3 10, -6 8, -8 6, -10 3, -10 0,
   -10 -3, -8 -6, -6 -8, -3 -10, 0 -10, 3 -10, 6 -8, 8 -6, 10 -3, 10 0`
   - Right: the sewing ends at `10 0` and closes the ring, as `… 3 -10, 8 -6, 10 0` would. NOTES.md
     only lets a run stop short just after a corner, and a circle has none. Its last turn is 34 degrees.
   - Got: it locks and cuts at `10 -3`, and then jumps to `10 0`. The O has a gap of 0.3 mm.
2. Input, a straight line with stitches of 1.5: `0 0, 0 2, -1 3, -2 4, -2 6, -3 7, -3 9, -4 10, -5 11`
   - Right: the sewing ends at `-5 11`, for the same reason. Its only bends are from rounding.
   - Got: it locks and cuts at `-3 9`, which is 2.8 short.

### Gaps for the owner to decide
Each was tried, and NOTES.md allows it or doesn't say.
- **A triple-stitched outline loses corners that a plain one keeps.** The V `9 -3, 6 -2, 3 -1, 0 0, 3 2,
  5 3, 8 5` keeps its tip and its end. With each stitch sewn forward, back and forward, it becomes
  `9 -3, 3 -1, 5 3`, and loses both. With stitches of 3 to 4, that hit 4 to 8% of sharp corners. The
  exception for a short step back covers every corner of such an outline.
- **A satin that's narrower than `--min-stitch` becomes a sparse zigzag, with no warning.** The twelve
  stitches of `0 0, 1 3, 2 0, 3 3, … 12 0` become three: `0 0, 3 3, 6 0, 11 3`. A small letter's thin
  stroke could be that narrow. `--min-stitch 3` keeps it.
- **Thinning can wear a point away, a little with each drop.** With `--row-gap 5`, `0 0, 0 20, 1 -6,
  1 20, 2 -5, 2 20, 3 -4, 3 20, 4 -3, 4 20, 5 -2, 5 20` becomes `0 0, 0 20, 5 -2, 5 20`, with no sewing
  within 5 of the point at `1 -6`. That follows the exact rule, but README.md says that rows which make
  a point aren't thinned.
- **Dividing a wide satin leaves a seam.** In `0 0, 1 80, 2 0, 3 80, …`, every new hole is at Y = 40,
  one unit from the last. That's twice as dense as the edges, and doesn't count as crowded.
- **A jump under `--max-jump` can be cut, if the hole before it was merged.** `0 0, 20 0, 20 3`, then
  `jump 20 31` and a stitch, gains a cut and two locks, though the design's jump is only 28.
- **Cleaning in place loses the design, with exit code 0.** In `tmp/main crest > crest` the shell
  empties the file first, and the program takes an empty design without a word.
