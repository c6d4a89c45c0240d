// Merges the tiny stitches of one run of sewing. This decides when to keep a hole, and corners.stet
// chooses which. Triple stitch never gets here, since retrace.stet only passes each stitch on once.
//
// Holes in a row that are all too close to the first of them form a cluster. Between tiny stitches
// on a grid nearly every turn is sharp, so a corner only shows against holes well away on both
// sides. It may be a cluster's last hole, so a cluster is held until the one after it has ended
// too. Then the first corner is kept, or else the first hole, and the holes near it merge into it.
// They only do so until the needle leaves it, since a line that comes back may have a corner there.
//
// When the run ends, the holes that are still held have nothing more to be judged against. Its end
// is then kept in place of a bend that's near it, unless that's a sharp corner.
import ./corners { can_keep, find_exit }
import ./grid { Point, is_spaced, spans_under }
import ./limits { Minimum }

// Rounding can point a step that's shorter than this in almost any direction.
const clear_step = 2

// A stroke of this many minimums is a side of the design, and not just part of a knot.
const clear_side = 1.5

pub type Merger {
  pub readonly shortest: Minimum,
  pub readonly kept: Point,  // The last hole that was kept.
  pub readonly last: Point,  // The last hole that was added.
  // The holes that are neither kept nor merged yet, in order.
  pub readonly held: List<Point> = [],
  merged: List<Point> = [],  // The holes after `kept` that have merged into it.
}
  claim @held.size == 0 or not spans_under(@kept, @held[0], @shortest)

// The caller sews `start`, which is always kept.
pub fn Merger.new(start: Point, shortest: Minimum) -> Merger {
  Merger { shortest, kept: start, last: start }
}

// Returns the holes to keep that this one settles.
pub fn Merger.add(edit self, hole: Point) -> List<Point> {
  claim @last == hole and @has_settled(result, old self)
  claim @held.has(hole) or spans_under(@kept, hole, @shortest)
  claim if result.size == 0 and old @held.size > 0 { @held.first() == (old @held).first() }

  previous = replace(edit @last, hole)
  var settled = List<Point>()
  while not @held.is_empty() and @can_settle(previous) { @keep(@choose(), edit settled) }

  if @held.is_empty() and @is_near(@kept, @last) {
    _ = @merged.push_unique(@last)
    return settled
  }

  // A needle may dither over the same holes for any time, so only the last of those is held again.
  if @held.has(@last) and @held[..@held.size - 1].has(@held[@held.size - 1]) { _ = @held.pop() }
  @held.push(@last)
  settled
}

fn Merger.is_near(self, a: Point, b: Point) -> Bool { a.is_closer_than(@shortest, b) }

// Whether the needle has gone far enough past the first held cluster to judge it. Its last
// stitch began at `previous`.
fn Merger.can_settle(self, previous: Point) -> Bool {
  require not @held.is_empty()

  side = clear_side * F64(@shortest)
  if previous.distance(@last) >= side { return true }

  second_cluster = @held.first_where(each => not @is_near(@held[0], each))
  if second_cluster is some(start) {
    return not @is_near(start, @last) or @has_come_back_from(F64(@shortest))
  }

  // A single cluster may be a knot, so it takes a longer trip to tell a real turn from dithering.
  (not @is_near(previous, @last) and not @is_near(@held[0], @last)) or @has_come_back_from(side)
}

// Whether the last hole is held already, and the needle has since been at least this far from it.
fn Merger.has_come_back_from(self, distance: F64) -> Bool {
  at = @held.find(@last) else return false
  @held[at..].any(hole => F64(hole.squared_distance(@last)) >= distance * distance)
}

// Where in `held` the next hole to keep is.
fn Merger.choose(self) -> Int {
  require not @held.is_empty()

  corners.choose(@kept, @held, @last, @shortest)
}

// Keeps the held hole at `at`. Those before it merge into it, as do those after until one leaves.
fn Merger.keep(edit self, at: Int, edit settled: List<Point>) {
  proved require can_keep(@kept, @held, at, @shortest)
  claim (old settled).is_prefix_of(settled) and @has_settled(settled[old settled.size..], old self)
  claim @last == old @last

  // Only the first few holes go, and never none, or the callers would loop forever.
  claim @held.size < old @held.size and @held == (old @held).last_items(@held.size)

  count = find_exit(@held, at, @shortest) else @held.size
  @kept = @held[at]
  @merged.clear()
  @merged.extend(@held[at + 1..count])
  @held.remove_range(0, count)
  settled.push(@kept)
}

// Returns the rest of the holes to keep. The run's end is one, unless it merges into a sharp
// corner, or into a hole that's been kept already.
pub fn Merger.finish(edit self) -> List<Point> {
  claim @last == old @last and @has_settled(result, old self) and @held.size == 0

  var settled = List<Point>()
  while not @held.is_empty() { @keep(@choose_at_end(), edit settled) }

  settled
}

// Where in `held` the next hole to keep is, now that the last of them is the run's end.
fn Merger.choose_at_end(self) -> Int {
  require not @held.is_empty()
  claim can_keep(@kept, @held, result, @shortest)

  (usual, end) = (@choose(), @held.size - 1)

  // The needle leaves the usual choice before the end, so keeping it costs the end nothing.
  if find_exit(@held, usual, @shortest) is not none { return usual }

  // The end would merge into it. A sharp corner is worth that, and the run stops short there.
  if @turns_sharply_to_end(usual) { return usual }

  // Any other bend gives way. The first held hole is kept if it's too far back to merge into the
  // end, and the rest are then looked at again.
  if not @is_near(@held[0], @last) { return 0 }

  // Otherwise all of them merge into the end.
  if can_keep(@kept, @held, end, @shortest) { return end }

  // That would make a tiny stitch, or leave a hole too far off to merge, so the bend stays.
  usual
}

// Whether the held hole at `at` is a sharp corner. Rounding can make a right angle of any three
// holes on a small ring, so the turn has to be that sharp from every hole on the way in.
fn Merger.turns_sharply_to_end(self, at: Int) -> Bool {
  require 0 <= at < @held.size

  corner = @held[at]
  way_in = [@kept] + @merged + @held[..at]
  not corner.is_closer_than(clear_step, @last)
    and way_in.all(hole => corner.turns_sharply(hole, @last))
}

// Each of these holes is still held, or has merged into one that's settled.
pub spec fn Merger.accounts_for(self, holes: [Point], settled: [Point]) -> Bool {
  every hole in holes {
    @held.has(hole) or any kept in settled { spans_under(kept, hole, @shortest) }
  }
}

// These holes have been kept since `before`, with no tiny stitch between them, and no held hole has
// been lost.
pub spec fn Merger.has_settled(self, holes: [Point], before: Merger) -> Bool {
  @shortest == before.shortest
    and @kept == (holes.last() else before.kept)
    and is_spaced(before.kept, holes, @shortest)
    and @accounts_for(before.held, holes)
}
