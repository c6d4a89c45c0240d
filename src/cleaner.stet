// The filter: it takes a design's moves one at a time, and gives back the cleaned ones.
import ./divide { divide }
import ./grid { Point }
import ./limits { Limits }
import ./moves { Move }

pub type Cleaner {
  limits: Limits,
  position: Point? = none,  // Where the design's last stitch or jump ended.
}

pub fn Cleaner.new(limits: Limits) -> Cleaner { Cleaner { limits } }

// Returns the moves that this one settles.
pub fn Cleaner.add(edit self, move: Move) -> List<Move> {
  match move {
    :stitch(to) => {
      from = @position else to
      @position = to
      divide(from, to, @limits.max_stitch).map(end => Move.stitch(end))
    }
    :jump(to) => {
      @position = to
      [move]
    }
    :color(_) | :cut => [move]
  }
}
