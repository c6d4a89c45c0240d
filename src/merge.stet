// Merges the tiny stitches of one run of sewing. It takes each stitch to be sewn just once, since
// retrace.stet hides the extra passes of triple stitch from it.
//
// Holes in a row that are all too close to the first of them form a cluster. Between tiny stitches
// on a grid nearly every turn is sharp, so a corner only shows against holes well away on both
// sides. It may be a cluster's last hole, so a cluster is held until the one after it has ended
// too. Then the first corner is kept, or else the first hole, and the holes near it merge into it.
// They only do so until the needle leaves it, since a line that comes back may have a corner there.
import ./grid { Point, is_spaced, spans_under }
import ./limits { Minimum }

// Rounding to the grid can put a hole of a straight line this far off it.
const grid_noise = 1.0

// Rounding can point a step that's shorter than this in almost any direction.
const clear_step = 2

// A stroke of this many minimums is a side of the design, and not just part of a knot.
const clear_side = 1.5

pub type Merger {
  pub readonly shortest: Minimum,
  pub readonly kept: Point,  // The last hole that was kept.
  pub readonly last: Point,  // The last hole that was added.
  // The holes that are neither kept nor merged yet, in order.
  pub readonly held: List<Point> = [],
  merged: List<Point> = [],  // The holes after `kept` that have merged into it.
}
  claim @held.size == 0 or not spans_under(@kept, @held[0], @shortest)

// The caller sews `start`, which is always kept.
pub fn Merger.new(start: Point, shortest: Minimum) -> Merger {
  Merger { shortest, kept: start, last: start }
}

// Returns the holes to keep that this one settles.
pub fn Merger.add(edit self, hole: Point) -> List<Point> {
  claim @last == hole and @has_settled(result, old self)
  claim @held.has(hole) or spans_under(@kept, hole, @shortest)
  claim if result.size == 0 and old @held.size > 0 { @held.first() == (old @held).first() }

  previous = replace(edit @last, hole)
  var settled = List<Point>()
  while not @held.is_empty() and @can_settle(previous) { @keep(@choose(), edit settled) }

  if @held.is_empty() and @is_near(@kept, @last) {
    _ = @merged.push_unique(@last)
    return settled
  }

  // A needle may dither over the same holes for any time, so only the last of those is held again.
  if @held.has(@last) and @held[..@held.size - 1].has(@held[@held.size - 1]) { _ = @held.pop() }
  @held.push(@last)
  settled
}

// Returns the rest of the holes to keep. The run's end is one, unless it merges into a sharp
// corner, or into a hole that's been kept already.
pub fn Merger.finish(edit self) -> List<Point> {
  claim @last == old @last and @has_settled(result, old self) and @held.size == 0

  var settled = List<Point>()
  while not @held.is_empty() { @keep(@choose_at_end(), edit settled) }

  settled
}

// Each of these holes is still held, or has merged into one that's settled.
pub spec fn Merger.accounts_for(self, holes: [Point], settled: [Point]) -> Bool {
  every hole in holes {
    @held.has(hole) or any kept in settled { spans_under(kept, hole, @shortest) }
  }
}

// These holes have been kept since `before`, with no tiny stitch between them, and no held hole has
// been lost.
pub spec fn Merger.has_settled(self, holes: [Point], before: Merger) -> Bool {
  @shortest == before.shortest
    and @kept == (holes.last() else before.kept)
    and is_spaced(before.kept, holes, @shortest)
    and @accounts_for(before.held, holes)
}

fn Merger.is_near(self, a: Point, b: Point) -> Bool { a.is_closer_than(@shortest, b) }

// Whether the needle has gone far enough past the first held cluster to judge it.
fn Merger.can_settle(self, previous: Point) -> Bool {
  require not @held.is_empty()

  side = clear_side * F64(@shortest)
  if previous.distance(@last) >= side { return true }

  second_cluster = @held.first_where(each => not @is_near(@held[0], each))
  if second_cluster is some(start) {
    return not @is_near(start, @last) or @has_come_back_from(F64(@shortest))
  }

  // A single cluster may be a knot, so it takes a longer trip to tell a real turn from dithering.
  (not @is_near(previous, @last) and not @is_near(@held[0], @last)) or @has_come_back_from(side)
}

// Whether the last hole is held already, and the needle has since been at least this far from it.
fn Merger.has_come_back_from(self, distance: F64) -> Bool {
  at = @held.find(@last) else return false
  @held[at..].any(hole => F64(hole.squared_distance(@last)) >= distance * distance)
}

// Whether the held hole at `at` is a full stitch away, and all those before it can merge into it.
fn Merger.can_keep(self, at: Int) -> Bool {
  0 <= at < @held.size
    and not @is_near(@kept, @held[at])
    and @held[..at].all(hole => @is_near(@held[at], hole))
}

fn Merger.keep(edit self, at: Int, edit settled: List<Point>) {
  proved require @can_keep(at)
  claim (old settled).is_prefix_of(settled) and @has_settled(settled[old settled.size..], old self)
  claim @last == old @last

  // Only the first few holes go, and never none, or the callers would loop forever.
  claim @held.size < old @held.size and @held == (old @held).last_items(@held.size)

  count = @find_exit(@held, at) else @held.size
  @kept = @held[at]
  @merged.clear()
  @merged.extend(@held[at + 1..count])
  @held.remove_range(0, count)
  settled.push(@kept)
}

// Finds the first hole after the one at `at` that isn't near it.
fn Merger.find_exit(self, holes: [Point], at: Int) -> Int? {
  require 0 <= at < holes.size

  at + 1 + try holes[at + 1..].find_where(hole => not @is_near(holes[at], hole))
}

// Once the run has ended, only a sharp corner is kept in place of its end.
fn Merger.choose_at_end(self) -> Int {
  require not @held.is_empty()
  claim @can_keep(result)

  (at, end) = (@choose(), @held.size - 1)
  if @find_exit(@held, at) is not none or @turns_sharply_to_end(at) { return at }
  if not @is_near(@held[0], @last) { return 0 }
  if @can_keep(end) { end } else { at }
}

// Rounding can make a right angle of any three holes on a small ring, so the turn has to be that
// sharp from every hole on the way in.
fn Merger.turns_sharply_to_end(self, at: Int) -> Bool {
  require 0 <= at < @held.size

  corner = @held[at]
  way_in = [@kept] + @merged + @held[..at]
  not corner.is_closer_than(clear_step, @last)
    and not way_in.any(hole => corner.is_blunt_turn(hole, @last))
}

// Narrows the held holes down to the next one to keep, and returns its position.
fn Merger.choose(self) -> Int {
  require not @held.is_empty()
  claim @can_keep(result)

  if @held.size == 1 { return 0 }

  horizon = @horizon()
  var holes = @held[..horizon], after = @held.get(horizon) else @last
  loop {
    invariant holes.size > 0 and holes.is_prefix_of(@held)
    invariant every hole in holes { not spans_under(@kept, hole, @shortest) }

    at = find_corner(@kept, holes, after) else return 0
    corner = holes[at]
    if @find_exit(holes, at) is some(exit) {
      // The needle may have turned again since, so look again from nearer.
      after = holes[exit]
      holes = holes[..exit]
    } else {
      // A hole that's too far back to merge into the corner has to be settled first.
      earlier = holes[..at].find_last_where(hole => not @is_near(corner, hole)) else return at
      after = corner
      holes = holes[..earlier + 1]
    }
  }
}

// How many held holes to choose among. A corner may not show against the holes that come after the
// line has doubled back, so these stop where the needle leaves its first sharp turn.
fn Merger.horizon(self) -> Int {
  require not @held.is_empty()
  claim 0 < result <= @held.size
  claim every hole in @held[..result] { not spans_under(@kept, hole, @shortest) }

  // A needle that's come back near the kept hole has turned around too.
  var count = @held.find_where(hole => @is_near(@kept, hole)) else @held.size
  for at, hole in @held {
    if at >= count { break }

    exit = @find_exit(@held[..count], at) else continue
    if hole.is_sharp_turn(@kept, @held[exit]) { count = exit }
  }

  count
}

// Finds the hole that's the longest way around from `before` to `after`, unless it's on the line
// between them. The hole that's furthest from that line may be beside the tip, if the corner's two
// sides differ in length.
fn find_corner(before: Point, holes: [Point], after: Point) -> Int? {
  at = try holes.find_max_by(hole => before.distance(hole) + hole.distance(after))
  if holes[at].squared_distance_to_stitch(before, after) > grid_noise * grid_noise {
    at
  } else {
    none
  }
}
