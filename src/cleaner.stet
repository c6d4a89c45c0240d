// The filter: it takes a design's moves one at a time, and gives back the cleaned ones.
import ./divide { divide }
import ./grid { Point }
import ./limits { Limits }
import ./moves { Move }
import ./needle { Needle }

pub type Cleaner {
  needle: Needle,
  position: Point? = none,  // Where the design's last stitch or jump ended.
}

pub fn Cleaner.new(limits: Limits) -> Cleaner { Cleaner { needle: Needle(limits) } }

// Returns the moves that this one settles.
pub fn Cleaner.add(edit self, move: Move) -> List<Move> {
  match move {
    :stitch(to) => @stitch(to)
    :jump(to) => @jump(to)
    :cut => @needle.cut()
    :color(name) => {
      @needle.cut()
      @needle.change_color(name)
    }
  }

  @needle.take_moves()
}

// Returns the rest of the moves. The end of a design cuts its thread.
pub fn Cleaner.finish(edit self) -> List<Move> { @add(:cut) }

fn Cleaner.stitch(edit self, to: Point) {
  from = @position else to
  if @needle.hole() is none { @needle.enter(from) }
  if to != from {
    for end in divide(from, to, @needle.limits.max_stitch) { @needle.stitch(end) }
  }

  @position = to
}

fn Cleaner.jump(edit self, to: Point) {
  @needle.cut()
  @needle.jump(to)
  @position = to
}
