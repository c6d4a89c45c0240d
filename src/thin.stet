// Thins out one run of sewing, by dropping pairs of rows that are packed too tight.
//
// A drop needs five plain rows together, so a row that isn't plain settles all of those before it.
// Only plain rows are held, and at most four of those, along with the row that's still open.
//
// As in NOTES.md, an end is a hole where a row starts or stops, and those of the five rows are A to
// F. They alternate between two edges: edge A goes through A, C and E, and edge B through B, D and
// F. A drop takes out the second and third rows, and so C and D.
//
// A drop must keep each edge near the ends that it has lost already. Those are remembered once for
// each place, and all lie along a stretch of at most three times the gap, so there are never many.
import ./grid { Point, is_spaced, lies_near_line, lies_near_segment, spans_under }
import ./limits { Minimum, RowGap }
import ./rules { DroppedRow }

const max_row_stitches = 100

// How far a hole may be from a row or an edge that still counts as straight.
const max_bend = 2

// How many rows were dropped, and how many stitches they had.
pub data Tally { rows: Int = 0, holes: Int = 0 }

pub fn Tally.add(edit self, other: Tally) {
  @rows = @rows.checked_add(other.rows) else panic("no design has that many rows")
  @holes = @holes.checked_add(other.holes) else panic("no design has that many holes")
}

// Where in `held` each end of the five rows is.
data Positions { a: Int, b: Int, c: Int, d: Int, e: Int, f: Int }

pub type Thinner {
  pub readonly tally: Tally = Tally {},
  pub readonly gap: RowGap,
  pub readonly shortest: Minimum,
  pub readonly given: ProofOnly<List<Point>>,  // The start, and every hole that was added.
  pub readonly kept: ProofOnly<List<Point>>,   // The start, and every hole that was returned.
  pub readonly dropped: ProofOnly<List<DroppedRow>> = proof_only([]),
  row_ends: ProofOnly<List<Point>>,  // The start, and the end of every row that isn't dropped.
  held: List<Point>,  // The last hole that was kept, and then those that aren't settled.
  breaks: List<Int> = [],  // Where in `held` each row stops, but for the open one.
  is_open_row_spared: Bool = false,  // It isn't plain, so its start is no longer held.
  // The ends that have been dropped from each edge, just after A and just after B.
  dropped_from_edge_a: List<Point> = [],
  dropped_from_edge_b: List<Point> = [],
}
  claim @held.size > 0 and @kept.last() == @held.first() and @given.last() == @held.last()
  claim every i in 1..@held.size { not spans_under(@held[i - 1], @held[i], @shortest) }
  claim every at in @breaks { 0 < at < @held.size }
  claim every i in 1..@breaks.size { @breaks[i - 1] < @breaks[i] }

  // A hole only goes missing as part of a dropped row.
  claim every hole in @given {
    @kept.has(hole) or @held.has(hole) or @dropped_holes().has(hole)
  }

  // No hole is moved, and the first one stays.
  claim every hole in @kept { @given.has(hole) }
  claim every hole in @held { @given.has(hole) }
  claim @kept.first() == @given.first()

  // No patch is bared.
  claim every row in @dropped {
    row.is_covered(@gap) and @will_keep(row.beside.0) and @will_keep(row.beside.1)
  }

  // No point is worn away.
  claim every row in @dropped {
    row.is_on_edge(@row_ends) and row.follows <= @first_row() + 1
  }

  // An end is remembered for as long as its edge may still change.
  claim every row in @dropped {
    row.holes.last() is some(end)
      and (row.follows != @first_row() or @dropped_from_edge_a.has(end))
      and (row.follows != @first_row() + 1 or @dropped_from_edge_b.has(end))
  }

  // Each of `row_ends` has been kept, or is the end of a held row.
  claim @first_row() >= 0 and (@is_open_row_spared or @row_ends[@first_row()] == @held[0])
  claim every i in 0..=@first_row() { @kept.has(@row_ends[i]) }
  claim every i, at in @breaks { @row_ends[@first_row() + 1 + i] == @held[at] }
  claim if @is_open_row_spared { @breaks.size == 0 }

  claim @tally.rows == @dropped.size and @tally.holes == @dropped_holes().size

pub spec fn Thinner.dropped_holes(self) -> [Point] { @dropped.flat_map(row => row.holes) }

// The caller sews `start`, which is always kept.
pub fn Thinner.new(start: Point, gap: RowGap, shortest: Minimum) -> Thinner {
  Thinner {
    gap,
    shortest,
    given: proof_only([start]),
    kept: proof_only([start]),
    row_ends: proof_only([start]),
    held: [start],
  }
}

// The last hole that was added.
pub fn Thinner.last(self) -> Point { @held[@held.size - 1] }

// Returns the holes to keep that these settle.
pub fn Thinner.add_all(edit self, holes: [Point]) -> List<Point> {
  proved require is_spaced(@last(), holes, @shortest)
  claim @given == old @given + holes and @has_settled(result, old self)

  var settled = List<Point>()
  for done, hole in holes {
    invariant @given == old @given + holes[..done] and @has_settled(settled, old self)

    settled.append(@add(hole))
  }

  settled
}

// Returns the rest of the holes to keep.
pub fn Thinner.finish(edit self) -> List<Point> {
  claim @given == old @given and @has_settled(result, old self)
  claim @kept.last() == @given.last()
  claim every hole in @given { @kept.has(hole) or @dropped_holes().has(hole) }
  claim every row in @dropped { @kept.has(row.beside.0) and @kept.has(row.beside.1) }
  claim every end in @row_ends { @kept.has(end) }

  settled = @end_row()
  settled + @keep_all()
}

fn Thinner.add(edit self, hole: Point) -> List<Point> {
  proved require not spans_under(@last(), hole, @shortest)
  claim @given == old @given + [hole] and @has_settled(result, old self)

  var settled = List<Point>()
  if @held.last_items(2) is [before, last] and last.turns_back(before, hole) {
    settled = @end_row()
  } else if @open_row().size > max_row_stitches {
    settled = @keep_all()
  }

  @held.push(hole)
  @given = proof_only(@given + [hole])
  settled
}

fn Thinner.open_row(self) -> [Point] { @held[(@breaks.last() else 0)..] }

fn Thinner.positions(self) -> Positions {
  require @breaks.size == 5

  Positions { a: 0, b: @breaks[0], c: @breaks[1], d: @breaks[2], e: @breaks[3], f: @breaks[4] }
}

fn Thinner.end_row(edit self) -> List<Point> {
  claim @given == old @given and @has_settled(result, old self)

  if @is_open_row_spared or not is_straight(@open_row()) { return @end_spared_row() }

  @breaks.push(@held.size - 1)
  @row_ends = proof_only(@row_ends + [@held[@held.size - 1]])
  if @breaks.size != 5 { return [] }
  if not @can_drop() { return @keep_first_row() }

  @drop_rows()
  []
}

// Ends a row that isn't plain. It's kept, as are those before it, and the next row starts afresh.
fn Thinner.end_spared_row(edit self) -> List<Point> {
  claim @given == old @given and @has_settled(result, old self)

  settled = @keep_all()
  @row_ends = proof_only(@row_ends + [@held[0]])
  @is_open_row_spared = false
  settled
}

// Whether the second and third of the five held rows can go.
fn Thinner.can_drop(self) -> Bool {
  proved require @breaks.size == 5
  claim if result { @would_bare_nothing() and @would_keep_edges() }

  at = @positions()
  (a, b, c) = (@held[at.a], @held[at.b], @held[at.c])
  (d, e, f) = (@held[at.d], @held[at.e], @held[at.f])
  are_close = [c, d, e, f].all(end => end.is_near_line(@gap, a, b))
  are_side_by_side =
    [c, e].all(end => end.is_within(3 * @gap, a)) and [d, f].all(end => end.is_within(3 * @gap, b))
  has_even_edges = c.is_near_segment(max_bend, a, e)
    and d.is_near_segment(max_bend, b, f)
    and lie_along(@dropped_from_edge_a, a, e)
    and lie_along(@dropped_from_edge_b, b, f)
  would_be_tiny = b.is_closer_than(@shortest, @held[at.d + 1])
  prove if are_close {
    lies_near_line(c, a, b, @gap) and lies_near_line(d, a, b, @gap)
  }

  prove if are_close { lies_near_line(b, a, b, @gap) }
  are_close and are_side_by_side and has_even_edges and not would_be_tiny
}

// Drops the holes after B up to D, so that the fourth row starts at B.
fn Thinner.drop_rows(edit self) {
  proved require @breaks.size == 5 and @would_bare_nothing() and @would_keep_edges()
  proved require not spans_under(@held[@positions().b], @held[@positions().d + 1], @shortest)
  claim @given == old @given and @has_settled([], old self)

  at = @positions()
  count = at.d - at.b
  @dropped = proof_only(@dropped + @rows_to_drop())
  @row_ends = proof_only(@row_ends[..@row_ends.size - 4] + [@held[at.e], @held[at.f]])
  @tally.add(Tally { rows: 2, holes: count })
  _ = @dropped_from_edge_a.push_unique(@held[at.c])
  _ = @dropped_from_edge_b.push_unique(@held[at.d])
  @held.remove_range(at.b + 1, at.d + 1)
  @breaks = [at.b, at.e - count, at.f - count]
}

// B becomes the next A, so the edges change places.
fn Thinner.keep_first_row(edit self) -> List<Point> {
  proved require @breaks.size == 5
  claim @given == old @given and @has_settled(result, old self)

  count = @positions().b
  settled = copy @held[1..count + 1]
  @kept = proof_only(@kept + settled)
  @held.remove_range(0, count)
  @breaks = @breaks[1..].map(at => at - count)
  @dropped_from_edge_a = replace(edit @dropped_from_edge_b, [])
  settled
}

// Keeps every held hole. Some are the open row's, so that can't be dropped any more.
fn Thinner.keep_all(edit self) -> List<Point> {
  claim @given == old @given and @has_settled(result, old self)
  claim @held.size == 1 and @is_open_row_spared

  settled = copy @held[1..]
  @kept = proof_only(@kept + settled)
  @held.remove_range(0, settled.size)
  @is_open_row_spared = true
  @breaks.clear()
  @dropped_from_edge_a.clear()
  @dropped_from_edge_b.clear()
  settled
}

fn is_straight(row: [Point]) -> Bool {
  require not row.is_empty()

  (start, end) = (row[0], row[row.size - 1])
  start != end and lie_along(row, start, end)
}

fn lie_along(holes: [Point], start: Point, end: Point) -> Bool {
  holes.all(hole => hole.is_near_segment(max_bend, start, end))
}

// These holes have been kept since `before`, with no tiny stitch between them.
pub spec fn Thinner.has_settled(self, holes: [Point], before: Thinner) -> Bool {
  @gap == before.gap
    and @shortest == before.shortest
    and @kept == before.kept + holes
    and before.kept.last() is some(from)
    and is_spaced(from, holes, @shortest)
}

// Where in `row_ends` the first held row starts.
spec fn Thinner.first_row(self) -> Int { @row_ends.size - 1 - @breaks.size }

// The first held row is never dropped.
spec fn Thinner.will_keep(self, hole: Point) -> Bool {
  @kept.has(hole) or (@breaks.first() is some(at) and @held.get(at) == hole)
}

// The second and third rows both lie close beside the first.
spec fn Thinner.would_bare_nothing(self) -> Bool {
  @breaks.size == 5 and every row in @rows_to_drop() { row.is_covered(@gap) }
}

// Without the second and third rows, each edge would still pass near all the ends that it has lost.
spec fn Thinner.would_keep_edges(self) -> Bool {
  if @breaks.size != 5 { return false }

  at = @positions()
  (a, b, c) = (@held[at.a], @held[at.b], @held[at.c])
  (d, e, f) = (@held[at.d], @held[at.e], @held[at.f])
  every end in @dropped_from_edge_a + [c] { lies_near_segment(end, a, e, 2) }
    and every end in @dropped_from_edge_b + [d] { lies_near_segment(end, b, f, 2) }
}

// The rows from B to C, and from C to D.
spec fn Thinner.rows_to_drop(self) -> [DroppedRow] {
  require @breaks.size == 5

  at = @positions()
  beside = (@held[at.a], @held[at.b])
  [
    DroppedRow {
      start: @held[at.b],
      holes: @held[at.b + 1..at.c + 1],
      beside,
      follows: @first_row(),
    },
    DroppedRow {
      start: @held[at.c],
      holes: @held[at.c + 1..at.d + 1],
      beside,
      follows: @first_row() + 1,
    },
  ]
}
