// The filter: it takes a design's moves one at a time, and gives back the cleaned ones.
// Stitches are merged, then divided, then eased, and last the needle adds the locks.
import ./divide { divide }
import ./ease { Link, suits }
import ./grid { Point, is_spaced, spans_at_most }
import ./limits { Limits }
import ./merge { Merger }
import ./moves { Move }
import ./needle { Needle }
import ./rules { Machine, is_tiny, replay }

type Planned { hole: Point, by_jump: Bool }

pub type Cleaner {
  needle: Needle,
  pub readonly position: Point? = none,  // Where the design's last stitch or jump ended.
  run: Merger? = none,  // The sewing since the last jump or cut.
  planned: Planned? = none,  // The next hole, which can't be eased until the one after is known.
}

pub fn Cleaner.new(limits: Limits) -> Cleaner {
  claim result.is_ready() and result.limits() == limits and result.returned().size == 0

  Cleaner { needle: Needle(limits) }
}

pub fn Cleaner.limits(self) -> Limits { @needle.limits() }

// Every move that `add` and `finish` have returned, in order.
pub spec fn Cleaner.returned(self) -> [Move] { @needle.output.sent }

pub spec fn Cleaner.machine(self) -> Machine { replay(@returned(), @limits()) }

// Returns the moves that this one settles.
pub fn Cleaner.add(edit self, move: Move) -> List<Move> {
  proved require @is_ready()
  claim @is_ready()
  claim @returned() == (old self).returned() + result and @limits() == (old self).limits()
  claim @machine().is_safe
  claim @machine().colors
    == if move is :color(name) {
      (old self).machine().colors + [name]
    } else {
      (old self).machine().colors
    }

  claim if move is :stitch(to) | :jump(to) {
    @position == to
  } else {
    @position == old @position and @is_parked()
  }

  match move {
    :stitch(to) => @stitch(to)
    :jump(to) => @jump(to)
    :cut => @cut()
    :color(name) => {
      @cut()
      @needle.change_color(name)
    }
  }

  @needle.take_moves()
}

// Returns the rest of the moves. The end of a design cuts its thread.
pub fn Cleaner.finish(edit self) -> List<Move> {
  proved require @is_ready()
  claim @returned() == (old self).returned() + result and @limits() == (old self).limits()
  claim @machine().is_safe and @is_parked()
  claim @machine().colors == (old self).machine().colors and @position == old @position

  @add(:cut)
}

fn Cleaner.stitch(edit self, to: Point) {
  proved require @is_in_step()
  claim @is_in_step() and @needle.continues(old @needle) and @position == to

  from = @position else to

  // A tiny jump doesn't end the run, or a cluster of them would get past the merging.
  continues = @run is some(run) and run.last.is_closer_than(@limits().min_stitch, from)
  if not continues { @start_run(from) } else if @run?.last != from { @merge(from) }
  @merge(to)
  @position = to
}

// The needle waits at its hole while the jumps stay near it, since a later one may still need a
// lock there.
fn Cleaner.jump(edit self, to: Point) {
  proved require @is_in_step()
  claim @is_in_step() and @needle.continues(old @needle) and @position == to

  is_short = @run is some(run) and run.last.is_within(@limits().max_jump, to)
  if not is_short {
    @cut()
    @needle.jump(to)
  }

  @position = to
}

// Cuts at the last hole, and then makes up for its easing, and for any short jumps since.
fn Cleaner.cut(edit self) {
  proved require @is_in_step()
  claim @continues(old self) and @run is none and @planned is none and @needle.hole() is none
  claim if @position is some(at) { @needle.output.machine().at == at }

  @end_run()
  @sew_planned(none)
  @needle.cut()
  if @position is some(at) { @needle.jump(at) }
}

fn Cleaner.start_run(edit self, at: Point) {
  proved require @is_in_step() and (@position else at) == at
  proved require if @run is some(run) { not is_tiny(run.last, at, @limits()) }
  claim @continues(old self) and @is_merging() and @run?.last == at

  @end_run()
  @plan(Planned { hole: at, by_jump: true })
  @run = Merger(at, @limits().min_stitch)
}

fn Cleaner.end_run(edit self) {
  proved require @is_in_step()
  claim @continues(old self) and @run is none and @planned?.hole == (old @run)?.last
  claim if @planned is none { @needle.hole() is none }

  var run = @run.take() else return
  @sew_through(run.finish())
  if run.kept != run.last { @sew_to(run.last) }  // The end is kept, even if its stitch is tiny.
}

fn Cleaner.merge(edit self, hole: Point) {
  proved require @can_sew_planned() and @is_merging()
  claim @continues(old self) and @is_merging() and @run?.last == hole

  edit run = @run else panic("a stitch starts a run first")
  kept = run.add(hole)
  @sew_through(kept)
}

fn Cleaner.sew_through(edit self, holes: [Point]) {
  proved require @can_sew_planned() and @plans_full_stitch()
  proved require @planned is some(planned) and is_spaced(planned.hole, holes, @limits().min_stitch)
  claim @continues(old self) and identical(@run, old @run) and @plans_full_stitch()
  claim @planned?.hole == (holes.last() else (old @planned)?.hole)

  for done, hole in holes {
    invariant @continues(old self) and identical(@run, old @run) and @plans_full_stitch()
    invariant @planned?.hole == (holes[..done].last() else (old @planned)?.hole)

    @sew_to(hole)
  }
}

fn Cleaner.sew_to(edit self, to: Point) {
  proved require @can_sew_planned() and @plans_full_stitch()
  proved require @planned is some(planned) and planned.hole != to
  claim @continues(old self) and identical(@run, old @run) and @planned?.hole == to
  claim @plans_full_stitch() or (old self).is_tiny_step(to)

  from = @planned?.hole else panic("a run starts with a hole")
  ends = divide(from, to, @limits().max_stitch)
  for done, end in ends {
    invariant @planned?.hole == (ends[..done].last() else from)
    invariant @continues(old self) and identical(@run, old @run)
    invariant @plans_full_stitch() or (done == ends.size and is_tiny(from, to, @limits()))

    @plan(Planned { hole: end, by_jump: false })
  }
}

fn Cleaner.plan(edit self, next: Planned) {
  proved require @can_sew_planned() and (next.by_jump or @plans_full_stitch())
  proved require if @planned is some(planned) {
    next.can_follow(planned.hole, @limits())
  } else {
    @needle.hole() is none
  }

  claim @continues(old self) and identical(@run, old @run) and @planned == next
  claim @plans_full_stitch() or (old self).is_tiny_step(next.hole)

  @sew_planned(Link { hole: next.hole, longest: @limits().reach(next.by_jump) })
  @planned = next
}

fn Cleaner.sew_planned(edit self, after: Link?) {
  proved require @can_sew_planned()
  claim @continues(old self) and identical(@run, old @run) and @planned is none
  claim if old @planned is some(was) {
    @needle.hole() is some(sewn)
      and (sewn == was.hole or suits(after, sewn, @limits()))
      and (@needle.can_go_on() or not (old self).plans_full_stitch())
  } else {
    @needle.hole() == (old @needle).hole()
  }

  planned = @planned.take() else return
  before = @needle.hole().map(hole => Link { hole, longest: @limits().reach(planned.by_jump) })
  place = @needle.output.recent.ease(before, planned.hole, after, @limits())
  if before is none { @needle.enter(place) } else { @needle.stitch(place, planned.by_jump) }
}

// The thread is cut, and the needle is exactly where the design's is.
pub spec fn Cleaner.is_parked(self) -> Bool {
  @machine().holes.size == 0 and (@position is none or @machine().at == @position)
}

// This holds between moves. It isn't a claim on the type, since the helpers above break it as they
// go.
pub spec fn Cleaner.is_ready(self) -> Bool { @is_in_step() and @needle.output.unsent.size == 0 }

// Each stage has got as far as the one before it says.
spec fn Cleaner.is_in_step(self) -> Bool {
  run = @run else return @planned is none and @needle.hole() is none
  @is_merging()
    and @can_sew_planned()
    and @position is some(at)
    and spans_at_most(run.last, at, @limits().max_jump)
}

spec fn Cleaner.is_merging(self) -> Bool {
  @run is some(run)
    and run.shortest == @limits().min_stitch
    and @planned?.hole == run.kept
    and @plans_full_stitch()
}

spec fn Cleaner.can_sew_planned(self) -> Bool {
  (some(planned), some(hole)) = (@planned, @needle.hole()) else return true
  planned.can_follow(hole, @limits()) and (planned.by_jump or @needle.can_go_on())
}

spec fn Cleaner.plans_full_stitch(self) -> Bool {
  not (@needle.hole() is some(hole) and @is_tiny_step(hole))
}

// A stitch between the planned hole and this one would be tiny.
spec fn Cleaner.is_tiny_step(self, hole: Point) -> Bool {
  @planned is some(planned) and is_tiny(planned.hole, hole, @limits())
}

spec fn Planned.can_follow(self, from: Point, limits: Limits) -> Bool {
  spans_at_most(from, @hole, limits.reach(@by_jump))
    and from != @hole
    and not (@by_jump and is_tiny(from, @hole, limits))
}

// What every helper preserves.
spec fn Cleaner.continues(self, before: Cleaner) -> Bool {
  @needle.continues(before.needle) and @position == before.position and @can_sew_planned()
}
