// Merges a run that may be in triple stitch, where each stitch is sewn forward, back and forward.
//
// Those turns would hide the real corners, so the merger is only shown each stitch once. A step
// back waits here until the next hole shows whether the needle comes forward again. If it does, the
// two extra passes are added to the merger's holes, unless they're tiny.
import ./grid { Point, is_spaced, spans_under }
import ./limits { Minimum }
import ./merge { Merger }

pub type Retracer {
  pub readonly merger: Merger,
  // The last stitch that the merger was shown goes from here to its last hole.
  stitch_start: Point,
  is_stepping_back: Bool = false,  // The needle has since gone back to `stitch_start`.
  // If the merger's first held hole has been sewn ahead of its turn, the needle has yet to go back
  // from there to this one.
  owed_pass: Point? = none,
}
  claim if @owed_pass is some(back) {
    @merger.held.size > 0 and not spans_under(back, @merger.held[0], @merger.shortest)
  }

// The caller sews `start`, which is always kept.
pub fn Retracer.new(start: Point, shortest: Minimum) -> Retracer {
  Retracer { merger: Merger(start, shortest), stitch_start: start }
}

// The last hole that was added.
pub fn Retracer.last(self) -> Point {
  if @is_stepping_back { @stitch_start } else { @merger.last }
}

// Where the needle was before that.
pub spec fn Retracer.previous(self) -> Point {
  if @is_stepping_back { @merger.last } else { @stitch_start }
}

// The last hole that was returned, or else the start.
pub spec fn Retracer.sewn(self) -> Point {
  if @owed_pass is not none and @merger.held.first() is some(first) { first } else { @merger.kept }
}

// Returns the holes to sew that this one settles.
pub fn Retracer.add(edit self, hole: Point) -> List<Point> {
  claim @last() == hole and @has_settled(result, old self)
  claim @previous()
    == if hole == (old self).last() { (old self).previous() } else { (old self).last() }
  claim if hole != (old self).last() and hole != (old self).previous() {
    @merger.held.has(hole) or spans_under(@sewn(), hole, @merger.shortest)
  }

  if hole == @last() { return [] }

  if hole == @stitch_start {
    @is_stepping_back = true
    return []
  }

  if not @is_stepping_back { return @merge(hole) }

  // The needle has been back, and has come forward again.
  if hole == @merger.last {
    @is_stepping_back = false
    return @sew_extra_passes()
  }

  settled = @merge_step_back()
  settled + @merge(hole)
}

// Returns the rest of the holes to sew.
pub fn Retracer.finish(edit self) -> List<Point> {
  claim @last() == (old self).last() and @has_settled(result, old self)
  claim @merger.held.size == 0

  settled = @merge_step_back()
  kept_before = @merger.kept
  var rest = @merger.finish()
  pay_pass(edit @owed_pass, edit rest, kept_before, @merger.shortest)
  settled + rest
}

// Sews the last stitch's end now, ahead of its turn. The pass back from there is left owing, since
// it mustn't end too near the next hole that's kept, and that isn't known yet.
fn Retracer.sew_extra_passes(edit self) -> List<Point> {
  end = @merger.last
  if end.is_closer_than(@merger.shortest, @stitch_start) { return [] }

  // The end has to be the merger's next hole. If it's not held, it has merged into one that's sewn
  // already. If others are held too, those may have to be sewn first.
  if @merger.held != [end] { return [] }

  // A stitch that's retraced again pays the pass that it owed, and then owes another.
  passes: List<Point> = if @owed_pass is some(back) { [back, end] } else { [end] }
  @owed_pass = @stitch_start
  passes
}

// A step back is a stitch like any other, if the needle doesn't come forward again.
fn Retracer.merge_step_back(edit self) -> List<Point> {
  claim @has_settled(result, old self) and not @is_stepping_back
  claim @last() == (old self).last() and @previous() == (old self).previous()

  if not @is_stepping_back { return [] }

  @is_stepping_back = false
  @merge(@stitch_start)
}

fn Retracer.merge(edit self, hole: Point) -> List<Point> {
  proved require not @is_stepping_back
  claim @has_settled(result, old self) and not @is_stepping_back
  claim @last() == hole and @previous() == (old self).last()
  claim @merger.held.has(hole) or spans_under(@sewn(), hole, @merger.shortest)

  @stitch_start = @merger.last
  kept_before = @merger.kept
  var settled = @merger.add(hole)
  pay_pass(edit @owed_pass, edit settled, kept_before, @merger.shortest)
  settled
}

// Puts the pass that's owed before the merger's next holes, if it has settled any. Where the stitch
// forward again would be tiny, the pass goes back to the hole that was kept before them instead.
fn pay_pass(edit owed: Point?, edit settled: List<Point>, kept_before: Point, shortest: Minimum) {
  (some(back), some(next)) = (owed, settled.first()) else return
  settled.insert(0, if back.is_closer_than(shortest, next) { kept_before } else { back })
  owed = none
}

// These holes have been returned since `before`, with no tiny stitch between them, and no held hole
// has been lost.
pub spec fn Retracer.has_settled(self, holes: [Point], before: Retracer) -> Bool {
  @merger.shortest == before.merger.shortest
    and @sewn() == (holes.last() else before.sewn())
    and is_spaced(before.sewn(), holes, @merger.shortest)
    and @merger.accounts_for(before.merger.held, holes)
}
