// The filter: it takes a design's moves one at a time, and gives back the cleaned ones.
import ./divide { divide }
import ./grid { Point }
import ./limits { Limits }
import ./moves { Move }
import ./needle { Needle }

pub type Cleaner {
  needle: Needle,
  position: Point? = none,  // Where the design's last stitch or jump ended.
}

pub fn Cleaner.new(limits: Limits) -> Cleaner { Cleaner { needle: Needle(limits) } }

// Returns the moves that this one settles.
pub fn Cleaner.add(edit self, move: Move) -> List<Move> {
  match move {
    :stitch(to) => @stitch(to)
    :jump(to) => @jump(to)
    :cut => @cut()
    :color(name) => {
      @cut()
      @needle.change_color(name)
    }
  }

  @needle.take_moves()
}

// Returns the rest of the moves. The end of a design cuts its thread.
pub fn Cleaner.finish(edit self) -> List<Move> { @add(:cut) }

fn Cleaner.stitch(edit self, to: Point) {
  from = @position else to
  @start_run(from)
  if to != from {
    for end in divide(from, to, @needle.limits.max_stitch) { @needle.stitch(end) }
  }

  @position = to
}

fn Cleaner.start_run(edit self, at: Point) {
  match @needle.hole() {
    none => @needle.enter(at)
    some(hole) => if hole != at { @needle.stitch(at, by_jump: true) }
  }
}

// The needle waits at its hole while the jumps stay near it, since a later one may still need a
// lock there.
fn Cleaner.jump(edit self, to: Point) {
  is_short = @needle.hole() is some(hole) and hole.is_within(@needle.limits.max_jump, to)
  if not is_short {
    @cut()
    @needle.jump(to)
  }

  @position = to
}

// Cuts at the last hole, and then catches up with any short jumps since.
fn Cleaner.cut(edit self) {
  @needle.cut()
  if @position is some(at) { @needle.jump(at) }
}
