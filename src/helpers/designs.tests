// Generated designs and options.
import ../grid { Point }
import ../limits { Limits }
import ../moves { Move }

// Generated designs mix tiny moves with long ones, so that clusters and short jumps are common.
pub type Twitch = Int where -5 <= it <= 5
pub type Small = Int where 0 <= it <= 6
pub type Offset = tiny(Twitch, Twitch) | long(i8, i8)
pub type Step = stitches(List<Offset>) | jump(Offset) | color(Bool) | cut

pub fn moved(from: Point, offset: Offset) -> Point {
  match offset {
    :tiny(x, y) => Point(from.x + x, from.y + y)
    :long(x, y) => Point(from.x + x, from.y + y)
  }
}

pub fn design_of(steps: [Step], start: Point = Point(0, 0)) -> List<Move> {
  var design = List<Move>(), at = start
  for step in steps {
    match step {
      :stitches(offsets) => for offset in offsets {
        at = moved(at, offset)
        design.push(:stitch(at))
      }
      :jump(offset) => {
        at = moved(at, offset)
        design.push(:jump(at))
      }
      :color(is_red) => design.push(:color(if is_red { "red" } else { "navy" }))
      :cut => design.push(:cut)
    }
  }

  design
}

pub fn stitches(holes: [Point]) -> List<Move> { holes.map(hole => Move.stitch(hole)) }

// A run of tiny stitches, or nearly tiny ones.
pub fn wander(steps: [(Twitch, Twitch)]) -> List<Point> {
  var at = Point(0, 0), run: List<Point> = [at]
  for (x, y) in steps {
    at = Point(at.x + x, at.y + y)
    run.push(at)
  }

  run
}

pub data Choices {
  min: Small,
  stitch: Small,
  lock: Small,
  jump: Small,
  radius: Small,
  holes: Small,
  nudge: Small,
}

pub fn Choices.limits(self) -> Limits {
  min_stitch = 1 + @min
  max_stitch = 2 * min_stitch + 2 + @stitch * @stitch
  Limits {
    min_stitch,
    max_stitch,
    lock_stitch: min(2 + @lock, max_stitch),
    max_jump: min(@jump * @jump, max_stitch),
    crowd_radius: @radius,
    crowd_holes: 1 + @holes,
    max_nudge: @nudge,
    row_gap: 0,
    cut_jumps: 0,
  }
}
