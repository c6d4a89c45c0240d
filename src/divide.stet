// Divides a long stitch into even pieces.
import ./grid { Coordinate, Point, max_coordinate, spans_at_most }
import ./limits { StitchLimit }

// Each piece moves at least one step across the grid.
type PieceCount = Int where 1 <= it <= 2 * max_coordinate

// Returns the end of each piece, in order. Each is worked out from the stitch's own two ends, and
// not from the piece before, so rounding never adds up.
pub fn divide(from: Point, to: Point, longest: StitchLimit) -> List<Point> {
  claim result.size >= 1 and result[result.size - 1] == to
  claim spans_at_most(from, result[0], longest)
  claim every i in 1..result.size { spans_at_most(result[i - 1], result[i], longest) }
  claim every i in 0..result.size { is_piece_end(result[i], from, to, i + 1, result.size) }

  // No hole is pierced twice in a row.
  claim if from != to {
    result[0] != from and every i in 1..result.size { result[i - 1] != result[i] }
  }

  count = count_pieces(from, to, longest)
  var ends = List<Point>()
  for done in 0..count {
    invariant ends.size == done
    invariant every i in 0..done { is_piece_end(ends[i], from, to, i + 1, count) }

    ends.push(
      Point(part_way(from.x, to.x, done + 1, count), part_way(from.y, to.y, done + 1, count))
    )
  }

  proof piece_fits(from, to, from, ends[0], 0, count, longest)
  prove every i in 1..count {
    spans_at_most(ends[i - 1], ends[i], longest) and (from == to or ends[i - 1] != ends[i])
  } by {
    piece_fits(from, to, ends[i - 1], ends[i], i, count, longest)
  }

  ends
}

// Rounding to the grid can stretch a piece, so this judges a count by its widest and tallest
// pieces.
fn count_pieces(from: Point, to: Point, longest: StitchLimit) -> PieceCount {
  claim is_good_count(from, to, result, longest)

  length = from.squared_distance(to).isqrt()
  proof diagonal_is_short((to.x - from.x).abs(), (to.y - from.y).abs(), length)
  var count = max(length / longest, 1)
  loop {
    invariant 1 <= count <= max(grid_steps(from, to), 1)

    width = (to.x - from.x).abs().ceil_div(count)
    height = (to.y - from.y).abs().ceil_div(count)
    if width * width + height * height <= longest * longest { return count }
    count += 1
  }
}

// Returns the grid line that's nearest to `part / whole` of the way.
fn part_way(from: Coordinate, to: Coordinate, part: Int, whole: PieceCount) -> Coordinate {
  require 1 <= part <= whole
  claim is_nearest(result, from, to, part, whole)

  from + ((to - from) * part + whole / 2).floor_div(whole)
}

// `at` is within half a unit of `part / whole` of the way.
spec fn is_nearest(at: Int, from: Int, to: Int, part: Int, whole: Int) -> Bool {
  -whole < 2 * ((at - from) * whole - (to - from) * part) <= whole
}

pub spec fn is_piece_end(at: Point, from: Point, to: Point, part: Int, whole: Int) -> Bool {
  is_nearest(at.x, from.x, to.x, part, whole) and is_nearest(at.y, from.y, to.y, part, whole)
}

spec fn grid_steps(from: Point, to: Point) -> Int {
  max((to.x - from.x).abs(), (to.y - from.y).abs())
}

// There are enough pieces for each to be short, and few enough for each to move the needle.
spec fn is_good_count(from: Point, to: Point, count: Int, longest: Int) -> Bool {
  if not (1 <= count <= max(grid_steps(from, to), 1)) { return false }
  width = (to.x - from.x).abs().ceil_div(count)
  height = (to.y - from.y).abs().ceil_div(count)
  width * width + height * height <= longest * longest
}

proof fn diagonal_is_short(width: Int, height: Int, length: Int) {
  require width >= 0, height >= 0, length * length <= width * width + height * height
  claim length <= width + height
}

proof fn piece_fits(
  from: Point,
  to: Point,
  start: Point,
  end: Point,
  part: Int,
  count: Int,
  longest: Int,
) {
  require is_good_count(from, to, count, longest)
  require is_piece_end(start, from, to, part, count), is_piece_end(end, from, to, part + 1, count)
  claim spans_at_most(start, end, longest)
  claim from == to or start != end

  side_fits(from.x, to.x, start.x, end.x, part, count)
  side_fits(from.y, to.y, start.y, end.y, part, count)
}

proof fn side_fits(from: Int, to: Int, start: Int, end: Int, part: Int, count: Int) {
  require count >= 1
  require is_nearest(start, from, to, part, count), is_nearest(end, from, to, part + 1, count)

  spec widest = (to - from).abs().ceil_div(count)
  claim (end - start) * (end - start) <= widest * widest
  claim if count <= (to - from).abs() { start != end }

  prove -widest <= end - start <= widest
}
