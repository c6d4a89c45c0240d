// Divides a long stitch into even pieces.
import ./grid { Coordinate, Point, is_spaced, max_coordinate, spans_at_most, spans_under }
import ./limits { StitchLimit }
import ./squares { square_grows }

// Each piece moves at least one step across the grid.
type PieceCount = Int where 1 <= it <= 2 * max_coordinate

// Returns the end of each piece, in order. Each is worked out from the stitch's own two ends, and
// not from the piece before, so rounding never adds up.
pub fn divide(from: Point, to: Point, longest: StitchLimit) -> List<Point> {
  claim result.size >= 1 and result[result.size - 1] == to
  claim spans_at_most(from, result[0], longest)
  claim every i in 1..result.size { spans_at_most(result[i - 1], result[i], longest) }
  claim every i in 0..result.size { is_piece_end(result[i], from, to, i + 1, result.size) }

  // No hole is pierced twice in a row.
  claim if from != to {
    result[0] != from and every i in 1..result.size { result[i - 1] != result[i] }
  }

  // If it's divided at all, no piece is much under half of the limit.
  claim result.size == 1 or is_spaced(from, result, longest / 2 - 1)

  count = count_pieces(from, to, longest)
  var ends = List<Point>()
  for done in 0..count {
    invariant ends.size == done
    invariant every i in 0..done { is_piece_end(ends[i], from, to, i + 1, count) }

    ends.push(
      Point(part_way(from.x, to.x, done + 1, count), part_way(from.y, to.y, done + 1, count))
    )
  }

  proof piece_fits(from, to, from, ends[0], 0, count, longest)
  prove every i in 1..count {
    spans_at_most(ends[i - 1], ends[i], longest)
      and (from == to or ends[i - 1] != ends[i])
      and not spans_under(ends[i - 1], ends[i], longest / 2 - 1)
  } by {
    piece_fits(from, to, ends[i - 1], ends[i], i, count, longest)
  }

  ends
}

// Rounding to the grid can stretch a piece, so this judges a count by its widest and tallest
// pieces.
fn count_pieces(from: Point, to: Point, longest: StitchLimit) -> PieceCount {
  claim is_good_count(from, to, result, longest)

  (span_x, span_y) = ((to.x - from.x).abs(), (to.y - from.y).abs())
  length = from.squared_distance(to).isqrt()
  proof diagonal_is_short(span_x, span_y, length)
  var count = max(length / longest, 1)
  proof first_count_is_few(span_x, span_y, length, count, longest)
  loop {
    invariant 1 <= count <= max(grid_steps(from, to), 1)

    width = span_x.ceil_div(count)
    height = span_y.ceil_div(count)
    if width * width + height * height <= longest * longest { return count }
    proof next_count_is_few(span_x, span_y, count, longest)
    count += 1
  }
}

// Returns the grid line that's nearest to `part / whole` of the way.
fn part_way(from: Coordinate, to: Coordinate, part: Int, whole: PieceCount) -> Coordinate {
  require 1 <= part <= whole
  claim is_nearest(result, from, to, part, whole)

  from + ((to - from) * part + whole / 2).floor_div(whole)
}

// `at` is within half a unit of `part / whole` of the way.
spec fn is_nearest(at: Int, from: Int, to: Int, part: Int, whole: Int) -> Bool {
  -whole < 2 * ((at - from) * whole - (to - from) * part) <= whole
}

pub spec fn is_piece_end(at: Point, from: Point, to: Point, part: Int, whole: Int) -> Bool {
  is_nearest(at.x, from.x, to.x, part, whole) and is_nearest(at.y, from.y, to.y, part, whole)
}

spec fn grid_steps(from: Point, to: Point) -> Int {
  max((to.x - from.x).abs(), (to.y - from.y).abs())
}

// There are enough pieces for each to be short, and few enough for none to be tiny.
spec fn is_good_count(from: Point, to: Point, count: Int, longest: Int) -> Bool {
  if not (1 <= count <= max(grid_steps(from, to), 1)) { return false }
  width = (to.x - from.x).abs().ceil_div(count)
  height = (to.y - from.y).abs().ceil_div(count)
  width * width + height * height <= longest * longest
    and are_few((to.x - from.x).abs(), (to.y - from.y).abs(), count, longest)
}

// Even a piece that's rounded down both ways is nearly half of the limit.
spec fn are_few(span_x: Int, span_y: Int, count: Int, longest: Int) -> Bool {
  if count <= 1 { return true }
  (width, height, shortest) = (span_x / count, span_y / count, longest / 2 - 1)
  width * width + height * height >= shortest * shortest
}

proof fn first_count_is_few(span_x: Int, span_y: Int, length: Int, count: Int, longest: Int) {
  require span_x >= 0, span_y >= 0, length >= 0, longest >= 2
  require length * length <= span_x * span_x + span_y * span_y, count == max(length / longest, 1)
  claim are_few(span_x, span_y, count, longest)

  if count == 1 { return }
  (wider, taller) = (2 * (span_x / count) + 1, 2 * (span_y / count) + 1)
  square_grows(span_x, count * wider)
  square_grows(span_y, count * taller)
  square_grows(count * longest, length)
  half_is_long(span_x / count, span_y / count, longest)
}

// One more piece makes each at least half as long as it was, rounded down.
proof fn next_count_is_few(span_x: Int, span_y: Int, count: Int, longest: Int) {
  require span_x >= 0, span_y >= 0, count >= 1, longest >= 2

  spec width = span_x.ceil_div(count)
  spec height = span_y.ceil_div(count)

  require width * width + height * height > longest * longest

  claim are_few(span_x, span_y, count + 1, longest)

  square_grows(width, 2 * (span_x / (count + 1)) + 1)
  square_grows(height, 2 * (span_y / (count + 1)) + 1)
  half_is_long(span_x / (count + 1), span_y / (count + 1), longest)
}

proof fn half_is_long(width: Int, height: Int, longest: Int) {
  require width >= 0, height >= 0, longest >= 2
  require (2 * width + 1) * (2 * width + 1) + (2 * height + 1) * (2 * height + 1)
    >= longest * longest

  spec shortest = longest / 2 - 1
  claim width * width + height * height >= shortest * shortest
}

proof fn diagonal_is_short(width: Int, height: Int, length: Int) {
  require width >= 0, height >= 0, length * length <= width * width + height * height
  claim length <= width + height
}

proof fn piece_fits(
  from: Point,
  to: Point,
  start: Point,
  end: Point,
  part: Int,
  count: Int,
  longest: Int,
) {
  require is_good_count(from, to, count, longest)
  require is_piece_end(start, from, to, part, count), is_piece_end(end, from, to, part + 1, count)
  claim spans_at_most(start, end, longest)
  claim from == to or start != end
  claim count == 1 or not spans_under(start, end, longest / 2 - 1)

  side_fits(from.x, to.x, start.x, end.x, part, count)
  side_fits(from.y, to.y, start.y, end.y, part, count)
}

proof fn side_fits(from: Int, to: Int, start: Int, end: Int, part: Int, count: Int) {
  require count >= 1
  require is_nearest(start, from, to, part, count), is_nearest(end, from, to, part + 1, count)

  spec widest = (to - from).abs().ceil_div(count)
  spec narrowest = (to - from).abs() / count
  claim narrowest * narrowest <= (end - start) * (end - start) <= widest * widest
  claim if count <= (to - from).abs() { start != end }

  square_grows(narrowest, (end - start).abs())
}
