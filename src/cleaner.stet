// The filter: it takes a design's moves one at a time, and gives back the cleaned ones.
// Stitches are merged, then divided, then eased, and last the needle adds the locks.
import ./divide { divide }
import ./grid { Point }
import ./limits { Limits }
import ./merge { Merger }
import ./moves { Move }
import ./needle { Needle }

pub type Cleaner {
  needle: Needle,
  position: Point? = none,  // Where the design's last stitch or jump ended.
  run: Merger? = none,      // The sewing since the last jump or cut.
  planned: Point? = none,   // The next hole, which can't be eased until the one after is known.
}

pub fn Cleaner.new(limits: Limits) -> Cleaner { Cleaner { needle: Needle(limits) } }

// Returns the moves that this one settles.
pub fn Cleaner.add(edit self, move: Move) -> List<Move> {
  match move {
    :stitch(to) => @stitch(to)
    :jump(to) => @jump(to)
    :cut => @cut()
    :color(name) => {
      @cut()
      @needle.change_color(name)
    }
  }

  @needle.take_moves()
}

// Returns the rest of the moves. The end of a design cuts its thread.
pub fn Cleaner.finish(edit self) -> List<Move> { @add(:cut) }

fn Cleaner.stitch(edit self, to: Point) {
  from = @position else to

  // A tiny jump doesn't end the run, or a cluster of them would get past the merging.
  continues = @run is some(run) and run.last.is_closer_than(@needle.limits.min_stitch, from)
  if not continues { @start_run(from) } else if @run?.last != from { @merge(from) }
  @merge(to)
  @position = to
}

// The needle waits at its hole while the jumps stay near it, since a later one may still need a
// lock there.
fn Cleaner.jump(edit self, to: Point) {
  is_short = @run is some(run) and run.last.is_within(@needle.limits.max_jump, to)
  if not is_short {
    @cut()
    @needle.jump(to)
  }

  @position = to
}

// Cuts at the last hole, and then catches up with any short jumps since.
fn Cleaner.cut(edit self) {
  @end_run()
  @needle.cut()
  if @position is some(at) { @needle.jump(at) }
}

fn Cleaner.start_run(edit self, at: Point) {
  @end_run()
  if @needle.hole() is none { @needle.enter(at) } else { @needle.stitch(at, by_jump: true) }
  @run = Merger(at, @needle.limits.min_stitch)
}

fn Cleaner.end_run(edit self) {
  run = @run.take() else return
  for hole in run.finish() { @sew_to(hole) }

  // The last hole isn't eased, so that the run ends exactly where the design's does.
  if @planned.take() is some(last) { @needle.stitch(last) }
}

fn Cleaner.merge(edit self, hole: Point) {
  edit run = @run else panic("a stitch starts a run first")
  if run.add(hole) is some(kept) { @sew_to(kept) }
}

fn Cleaner.sew_to(edit self, to: Point) {
  for end in divide(@planned else @last_hole(), to, @needle.limits.max_stitch) { @plan(end) }
}

fn Cleaner.plan(edit self, next: Point) {
  if @planned is some(hole) {
    @needle.stitch(@needle.recent.ease(@last_hole(), hole, next, @needle.limits))
  }

  @planned = next
}

fn Cleaner.last_hole(self) -> Point { @needle.hole() else panic("a run starts with a hole") }
