import ./grid { Length, max_coordinate }

pub type Minimum = Int where 1 <= it < max_coordinate

// A limit of 1 would rule out even the smallest diagonal stitch.
pub type StitchLimit = Int where 2 <= it < max_coordinate

pub type HoleCount = Int where it >= 1

// Every place in reach is tried, so the work for a crowded hole grows with the square of this.
pub type Nudge = Int where 0 <= it <= 100

// 0 turns thinning off.
pub type RowGap = Int where 0 <= it <= 100

// How many jumps in a row make the machine cut. 0 is for a machine that understands `cut`.
pub type CutJumps = Int where 0 <= it <= 9

// What the operator chooses, with lengths in grid units. main.stet's options describe each one.
pub data Limits {
  min_stitch: Minimum,
  max_stitch: StitchLimit,
  lock_stitch: StitchLimit,
  max_jump: Length,
  crowd_radius: Length,
  crowd_holes: HoleCount,
  max_nudge: Nudge,
  row_gap: RowGap,
  cut_jumps: CutJumps,
} where lock_stitch <= max_stitch and max_jump <= max_stitch and 2 * min_stitch + 2 <= max_stitch

// How far an uncut thread may go from one hole to the next.
pub fn Limits.reach(self, by_jump: Bool) -> Length {
  if not by_jump { return @max_stitch }

  // A machine that's set to 1 cuts at every jump, so even a short one needs its locks.
  if @cut_jumps == 1 { 0 } else { @max_jump }
}

pub const defaults = Limits {
  min_stitch: 4,
  max_stitch: 70,
  lock_stitch: 7,
  max_jump: 30,
  crowd_radius: 2,
  crowd_holes: 3,
  max_nudge: 3,
  row_gap: 0,
  cut_jumps: 0,
}
