// The filter: it takes a design's moves one at a time, and gives back the cleaned ones.
// Stitches are merged, then divided, then eased, and last the needle adds the locks.
import ./divide { divide }
import ./ease { Link }
import ./grid { Length, Point }
import ./limits { Limits }
import ./merge { Merger }
import ./moves { Move }
import ./needle { Needle }

type Planned { hole: Point, by_jump: Bool }

// How far the thread may come to reach this hole.
fn Planned.longest(self, limits: Limits) -> Length {
  if @by_jump { limits.max_jump } else { limits.max_stitch }
}

pub type Cleaner {
  needle: Needle,
  position: Point? = none,   // Where the design's last stitch or jump ended.
  run: Merger? = none,       // The sewing since the last jump or cut.
  planned: Planned? = none,  // The next hole, which can't be eased until the one after is known.
}

pub fn Cleaner.new(limits: Limits) -> Cleaner { Cleaner { needle: Needle(limits) } }

// Returns the moves that this one settles.
pub fn Cleaner.add(edit self, move: Move) -> List<Move> {
  match move {
    :stitch(to) => @stitch(to)
    :jump(to) => @jump(to)
    :cut => @cut()
    :color(name) => {
      @cut()
      @needle.change_color(name)
    }
  }

  @needle.take_moves()
}

// Returns the rest of the moves. The end of a design cuts its thread.
pub fn Cleaner.finish(edit self) -> List<Move> { @add(:cut) }

fn Cleaner.stitch(edit self, to: Point) {
  from = @position else to

  // A tiny jump doesn't end the run, or a cluster of them would get past the merging.
  continues = @run is some(run) and run.last.is_closer_than(@needle.limits.min_stitch, from)
  if not continues { @start_run(from) } else if @run?.last != from { @merge(from) }
  @merge(to)
  @position = to
}

// The needle waits at its hole while the jumps stay near it, since a later one may still need a
// lock there.
fn Cleaner.jump(edit self, to: Point) {
  is_short = @run is some(run) and run.last.is_within(@needle.limits.max_jump, to)
  if not is_short {
    @cut()
    @needle.jump(to)
  }

  @position = to
}

// Cuts at the last hole, and then makes up for its easing, and for any short jumps since.
fn Cleaner.cut(edit self) {
  @end_run()
  @sew_planned(none)
  @needle.cut()
  if @position is some(at) { @needle.jump(at) }
}

fn Cleaner.start_run(edit self, at: Point) {
  @end_run()
  @plan(Planned { hole: at, by_jump: true })
  @run = Merger(at, @needle.limits.min_stitch)
}

fn Cleaner.end_run(edit self) {
  run = @run.take() else return
  for hole in run.finish() { @sew_to(hole) }
}

fn Cleaner.merge(edit self, hole: Point) {
  edit run = @run else panic("a stitch starts a run first")
  if run.add(hole) is some(kept) { @sew_to(kept) }
}

fn Cleaner.sew_to(edit self, to: Point) {
  from = @planned?.hole else panic("a run starts with a hole")
  for end in divide(from, to, @needle.limits.max_stitch) {
    @plan(Planned { hole: end, by_jump: false })
  }
}

fn Cleaner.plan(edit self, next: Planned) {
  @sew_planned(Link { hole: next.hole, longest: next.longest(@needle.limits) })
  @planned = next
}

fn Cleaner.sew_planned(edit self, after: Link?) {
  planned = @planned.take() else return
  before = @needle.hole().map(hole => Link { hole, longest: planned.longest(@needle.limits) })
  place = @needle.recent.ease(before, planned.hole, after, @needle.limits)
  if before is none { @needle.enter(place) } else { @needle.stitch(place, planned.by_jump) }
}
