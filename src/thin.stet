// Thins out one run of sewing, by dropping pairs of rows that are packed too tight.
//
// A drop needs five plain rows together, so a row that isn't plain settles all of those before it.
// Only plain rows are held, and at most four of those, along with the row that's still open.
import ./grid { Point }
import ./limits { Minimum, RowGap }

const max_row_stitches = 100

// How far a hole may be from a row or an edge that still counts as straight.
const max_bend = 2

// How many rows were dropped, and how many stitches they had.
pub data Tally { rows: Int = 0, holes: Int = 0 }

pub fn Tally.add(edit self, other: Tally) {
  @rows = @rows.checked_add(other.rows) else panic("no design has that many rows")
  @holes = @holes.checked_add(other.holes) else panic("no design has that many holes")
}

pub type Thinner {
  pub readonly tally: Tally = Tally {},
  gap: RowGap,
  shortest: Minimum,
  held: List<Point>,          // The last hole that was kept, and then those that aren't settled.
  ends: List<Int> = [],       // Where in `held` each row ends, but for the open one.
  is_overlong: Bool = false,  // The open row has too many stitches, so its start isn't held.
}

// The caller sews `start`, which is always kept.
pub fn Thinner.new(start: Point, gap: RowGap, shortest: Minimum) -> Thinner {
  Thinner { gap, shortest, held: [start] }
}

// The last hole that was added.
pub fn Thinner.last(self) -> Point { @held[@held.size - 1] }

// Returns the holes to keep that these settle.
pub fn Thinner.add_all(edit self, holes: [Point]) -> List<Point> {
  var settled = List<Point>()
  for hole in holes { settled.append(@add(hole)) }
  settled
}

// Returns the rest of the holes to keep.
pub fn Thinner.finish(edit self) -> List<Point> {
  settled = @end_row()
  settled + @keep_all()
}

fn Thinner.add(edit self, hole: Point) -> List<Point> {
  var settled = List<Point>()
  if @held.last_items(2) is [before, last] and last.is_sharp_turn(before, hole) {
    settled = @end_row()
  } else if @open_row().size > max_row_stitches {
    @is_overlong = true
    settled = @keep_all()
  }

  @held.push(hole)
  settled
}

fn Thinner.open_row(self) -> [Point] { @held[(@ends.last() else 0)..] }

fn Thinner.end_row(edit self) -> List<Point> {
  was_overlong = replace(edit @is_overlong, false)
  if was_overlong or not is_straight(@open_row()) { return @keep_all() }

  f = @held.size - 1
  [b, c, d, e] = @ends else {
    @ends.push(f)
    return []
  }

  if not @can_drop(b, c, d, e, f) {
    settled = copy @held[1..b + 1]
    @held.remove_range(0, b)
    @ends = [c - b, d - b, e - b, f - b]
    return settled
  }

  @tally.add(Tally { rows: 2, holes: d - b })
  @held.remove_range(b + 1, d + 1)
  @ends = [b, e - (d - b), f - (d - b)]
  []
}

fn Thinner.keep_all(edit self) -> List<Point> {
  settled = copy @held[1..]
  @held.remove_range(0, settled.size)
  @ends.clear()
  settled
}

// Whether the second and third can go, of the five rows that end at these places in `held`.
fn Thinner.can_drop(self, b: Int, c: Int, d: Int, e: Int, f: Int) -> Bool {
  require 0 < b < c < d < e < f < @held.size

  are_packed([@held[0], @held[b], @held[c], @held[d], @held[e], @held[f]], @gap)
    and not @held[b].is_closer_than(@shortest, @held[d + 1])
}

fn is_straight(row: [Point]) -> Bool {
  require not row.is_empty()

  (start, end) = (row[0], row[row.size - 1])
  start != end and row.all(hole => hole.is_near_segment(max_bend, start, end))
}

fn are_packed(ends: [Point; 6], gap: RowGap) -> Bool {
  [a, b, c, d, e, f] = ends
  are_close = [c, d, e, f].all(end => end.is_near_line(gap, a, b))
  are_side_by_side =
    [c, e].all(end => end.is_within(3 * gap, a)) and [d, f].all(end => end.is_within(3 * gap, b))
  has_even_edges = c.is_near_segment(max_bend, a, e) and d.is_near_segment(max_bend, b, f)
  are_close and are_side_by_side and has_even_edges
}
