// Divides a long stitch into even pieces.
import ./grid { Coordinate, Point }
import ./limits { StitchLimit }

// Returns the end of each piece, in order. Each is worked out from the stitch's own two ends, and
// not from the piece before, so rounding never adds up.
pub fn divide(from: Point, to: Point, longest: StitchLimit) -> List<Point> {
  count = count_pieces(from, to, longest)
  var ends = List<Point>()
  for done in 0..count {
    ends.push(
      Point(part_way(from.x, to.x, done + 1, count), part_way(from.y, to.y, done + 1, count))
    )
  }

  ends
}

// Rounding to the grid can stretch a piece, so this judges a count by its widest and tallest
// pieces.
fn count_pieces(from: Point, to: Point, longest: StitchLimit) -> Int {
  var count = max(from.squared_distance(to).isqrt() / longest, 1)
  loop {
    width = (to.x - from.x).abs().ceil_div(count)
    height = (to.y - from.y).abs().ceil_div(count)
    if width * width + height * height <= longest * longest { return count }
    count += 1
  }
}

// Returns the grid line that's nearest to `part / whole` of the way.
fn part_way(from: Coordinate, to: Coordinate, part: Int, whole: Int) -> Coordinate {
  from + ((to - from) * part + whole / 2).floor_div(whole)
}
