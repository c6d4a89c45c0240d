# Reviews

## 2027-01-08, at b08e261

One small bug, in merging. Nothing was found wrong with `--cut-jumps`, thinning, or reading and printing.

### What was tried
- `--cut-jumps` at 1, 2 and 3 to 9, on 2,500 random designs and options, some at the grid's edge,
  against a separate model of the machine and against the output with the option off.
- Thinning and its count on about 6,000 satins and fills, against a model written from NOTES.md.
- Corners, on about 2 million shrunken outlines and knots, with even and uneven stitches.
- Odd text and options: a byte-order mark, CRs, bad UTF-8, colors named `cut` and `#ff0000`, no input.
- A link, a folder, a file cut short or replaced in use, a full disk, and piping it into itself.
- 3 million moves, and knots of up to 2 million. Each took under 1 s and about 13 MB.

### Bug: merging loses a sharp corner, or a run's end, just after the line doubles back
It's rare, and the error is under `--min-stitch`, so no proved rule is broken. It took a step back of
about 6 to 8 units, on a slope. Under 1 in 1,000 outlines that were made to double back showed it.
Each input is one `stitch X Y` line for each pair, with the default options.

1. Input: `0 0, -1 -3, -1 -6, -2 -9, -1 -7, 1 -6, 2 -4, 0 -6, -2 -8, -3 -11, -5 -13`
   - Right: holes at both corners of this N, `-2 -9` and `2 -4`. Rule 6 of NOTES.md says that corners
     stay, and no exception fits. The sides are 9.2, 6.4 and 11.4 long, all over one and a half times
     the minimum, and the step back leaves the first side at 26 degrees, so it isn't along that line.
   - Got: apart from locks, just `0 0, -1 -6, -5 -13`. Both corners are gone, and the barb with them.
2. Input: `0 0, 2 3, 4 6, 6 9, 8 12, 10 15, 8 12, 6 9, 8 12, 11 14, 13 17, 16 14, 19 12, 22 9`
   - Right: a hole at `13 17`. It's a right angle with sides of 10.6 and 12, and isn't a turn of the
     step back. The design's corner before it is `6 9`, though the earlier `10 15` is only 3.6 away.
   - Got: `0 0, 4 6, 10 15, 16 14, 22 9`, which cuts the corner off by 2.5.
3. Input: `0 0, 2 -3, 5 -6, 8 -4, 10 -1, 13 1, 11 -2, 9 -4, 11 -1, 14 1, 16 4`
   - Right: the sewing ends at `16 4`. NOTES.md only lets a run stop short if its end is closer than
     `--min-stitch` to the corner before it, and no corner is that close.
   - Got: it locks and cuts at `14 1`, which is 3.6 short, and then jumps to `16 4`.

### Gaps for the owner to decide
Each was tried, and none breaks a written rule.
- **A cut that's written as jumps is lost on input, with no warning.** The ticket asks for this. With
  `--cut-jumps 3`, `stitch 0 0`, `stitch 21 0`, three of `jump 21 0`, `jump 46 0`, `stitch 67 0` leaves
  2.5 mm of thread across the gap. That hits any design that was already edited for such a machine.
- **Cleaning twice does harm, and only NOTES.md says so.** The locks pile up, easing pushes one off
  its line, and with `--cut-jumps` a cut before a short jump is lost as above.
- **`--cut-jumps 1` adds many holes.** Four dots that are 10 apart take 36, against 12 with the option
  off, since each gains two sideways locks. See the open question in NOTES.md.
- **A machine that skips jumps that go nowhere wouldn't make the cuts.** The ticket and the proofs
  take it that they count. No real machine was tried.
- **A design that's cut short passes for a whole one.** `stitch 100 200`, cut to `stitch 100 2` with no
  line break, is sewn to `100 2`, with exit code 0.
- **Crowding forgets after 128 holes.** A star of eight arms, with 130 stitches each, pierces its
  middle eight times.
- **A large `--max-nudge` is slow.** With `--crowd-radius 5`, a tight satin of 30,000 stitches takes
  1 s at 10, 8 s at 30 and 45 s at 100.

The owner has already settled these, and they're as NOTES.md says: a dot takes nine holes, locks can
crowd a spot, and easing can move a corner.
