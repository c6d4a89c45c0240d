# Notes

## Open questions
- **What text do the maker's other tools read and write?** SPEC.md gives no format. This program has
  its own (see README.md), with absolute positions, so that rounding has nowhere to build up.
- **Which lengths suit the machine and the cloth?** SPEC.md gives none, so each is an option. The
  defaults take a grid unit to be 0.1 mm, and haven't been tried on a real machine.

## Rules that must always hold
1. No sewn stitch is longer than the maximum.
2. Every cut has locking stitches before it, and again when sewing resumes.
3. Thread is never dragged along a long jump, or into the next color.
4. The colors come out in the order they went in, with none lost or added.
5. The crest doesn't drift: every position is on the grid, and the needle ends where the design does.
6. The crest keeps its shape: corners stay, and the sewing keeps close to the design's lines.
