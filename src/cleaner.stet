// The filter: it takes a design's moves one at a time, and gives back the cleaned ones.
//
// `add` hands each move to `stitch`, `jump` or `cut`. A hole then goes through these stages in
// order. Some wait to see what follows it, so those are ended before a cut.
//
//   `merge`        merges tiny stitches. `run` has the holes that are waiting.
//   `thin`         drops rows that are packed too tight. `thinner` has the rows that are waiting.
//   `sew_to`       divides a long stitch.
//   `sew_planned`  eases the hole that's waiting in `planned`, and gives it to the needle, which
//                  adds the locks.
//
// The claims of `add` and `finish` are what callers rely on. Those of the private functions are
// only steps in proving them, and cleaner_proof.stet explains their terms.
part cleaner_proof

import ./divide { divide }
import ./ease { Link, suits }
import ./grid { Point, is_spaced, spans_at_most, spans_under, triangle_inequality }
import ./limits { CutJumps, Limits }
import ./moves { Move }
import ./needle { Needle }
import ./retrace { Retracer }
import ./rules { Design, Machine, Mark, is_tiny, read_design, replay }
import ./thin { Tally, Thinner }

type Planned { hole: Point, by_jump: Bool }

pub type Cleaner {
  needle: Needle,
  pub readonly given: ProofOnly<List<Move>> = proof_only([]),  // Every move that was added.
  dropped: ProofOnly<List<Mark>> = proof_only([]),  // The holes that `tally` counts.
  pub readonly tally: Tally = Tally {},  // What thinning dropped from the runs that have ended.
  position: Point? = none,  // Where the design's last stitch or jump ended.
  jumps: CutJumps = 0,  // How many in a row it ends with, up to the number that makes a cut.
  run: Retracer? = none,  // Merges the sewing since the last jump or cut.
  thinner: Thinner? = none,  // The same run's merged holes, if thinning is on.
  planned: Planned? = none,  // The next hole, which can't be eased until the one after is known.
}

pub fn Cleaner.new(limits: Limits) -> Cleaner {
  claim result.is_ready() and result.limits() == limits and result.returned().size == 0
  claim result.given.size == 0

  Cleaner { needle: Needle(limits) }
}

pub fn Cleaner.limits(self) -> Limits { @needle.limits() }

// Every move that `add` and `finish` have returned, in order.
pub spec fn Cleaner.returned(self) -> [Move] { @needle.output.sent }

pub spec fn Cleaner.machine(self) -> Machine { replay(@returned(), @limits()) }

pub spec fn Cleaner.design(self) -> Design { read_design(@given) }

// Returns the moves that this one settles.
pub fn Cleaner.add(edit self, move: Move) -> List<Move> {
  proved require @is_ready()
  claim @is_ready()
  claim @returned() == (old self).returned() + result and @limits() == (old self).limits()
  claim @given == old @given + [move]
  claim @machine().is_safe and @machine().colors == @design().colors
  claim if move is :color(_) | :cut { @has_caught_up() }

  // The thread is cut wherever the design's own jumps would have made the machine cut it.
  claim if @limits().cut_jumps >= 2 and @design().jumps >= @limits().cut_jumps { @has_caught_up() }

  // A long jump of the design is cut, and is never sewn in pieces.
  claim if move is :jump(to) and @design().marks.last() is some(last) {
    spans_at_most(last.at, to, @limits().max_jump) or @has_caught_up()
  }

  match move {
    :stitch(to) => @stitch(to)
    :jump(to) => @jump(to)
    :cut => @cut()
    :color(name) => {
      @cut()
      @needle.change_color(name)
    }
  }

  @count_jumps(move)

  prove @is_in_step()
  prove every mark in (old self).design().marks { @accounts_for(mark) }
  @given = proof_only(@given + [move])
  @needle.take_moves()
}

// Returns the rest of the moves. The end of a design cuts its thread.
pub fn Cleaner.finish(edit self) -> List<Move> {
  proved require @is_ready()
  claim @returned() == (old self).returned() + result and @limits() == (old self).limits()
  claim @design() == (old self).design().after(:cut)
  claim @machine().is_safe and @machine().colors == @design().colors and @has_caught_up()

  @add(:cut)
}

// A design may write a cut as jumps in a row, so this cuts the thread if the move that's just been
// made is the last of them. One jump alone never asks for a cut, so a tiny one can be merged away.
fn Cleaner.count_jumps(edit self, move: Move) {
  proved require @is_in_step()
  claim @is_in_step() and @has_only_sewn_since(old self) and @loses_nothing_waiting(old self)
  claim @jumps == if move is :jump(_) { min(old @jumps + 1, @limits().cut_jumps) } else { 0 }
  claim if @jumps >= 2 and @jumps == @limits().cut_jumps {
    @run is none and (@position is none or @needle.output.machine().at == @position)
  } else {
    identical(self, Cleaner { ..old self, jumps: @jumps })
  }

  limit = @limits().cut_jumps
  @jumps = if move is :jump(_) { min(@jumps + 1, limit) } else { 0 }
  if @jumps >= 2 and @jumps == limit { @cut() }
}

fn Cleaner.stitch(edit self, to: Point) {
  proved require @is_in_step()
  claim @is_in_step() and @undoes_nothing(old self) and @loses_nothing_waiting(old self)
  claim @position == to and @run?.last() == to
  claim @accounts_for(@mark(to)) and @accounts_for(@mark((old @position) else to))

  from = @position else to

  // A tiny jump doesn't end the run, or a cluster of them would get past the merging.
  extends_run = @run is some(run) and run.last().is_closer_than(@limits().min_stitch, from)
  if not extends_run { @start_run(from) } else if @run?.last() != from { @merge(from) }
  @merge(to)
  @position = to
}

// The needle waits at its hole while the jumps stay near it, since a later one may still need a
// lock there.
fn Cleaner.jump(edit self, to: Point) {
  proved require @is_in_step()
  claim @is_in_step() and @undoes_nothing(old self) and @loses_nothing_waiting(old self)
  claim @position == to
  claim if @run is none {
    @needle.output.machine().at == to
  } else {
    @run?.last() == (old @run)?.last()
  }

  is_short = @run is some(run) and run.last().is_within(@limits().max_jump, to)
  if not is_short {
    @cut()
    @needle.jump(to)
  }

  @position = to
}

// Cuts at the last hole, and then makes up for its easing, and for any short jumps since.
fn Cleaner.cut(edit self) {
  proved require @is_in_step()
  claim @has_only_sewn_since(old self) and @loses_nothing_waiting(old self)
  claim @run is none and @thinner is none and @planned is none and @needle.hole() is none
  claim if @position is some(at) { @needle.output.machine().at == at }

  @end_merging()
  @end_thinning()
  @end_thread()
  if @position is some(at) { @needle.jump(at) }
}

fn Cleaner.end_thread(edit self) {
  proved require @can_sew_planned()
  claim @has_only_sewn_since(old self) and @has_same_run(old self)
  claim @planned is none and @needle.hole() is none

  @sew_planned(none)
  @needle.cut()
}

fn Cleaner.start_run(edit self, at: Point) {
  proved require @is_in_step() and (@position else at) == at
  claim @has_only_sewn_since(old self) and @is_merging() and @run?.last() == at
  claim @loses_nothing_waiting(old self) and @accounts_for(@mark(at))

  @end_merging()

  // The last run's end may have merged into another hole, so the jump is measured again from there.
  if @last_merged() is some(hole) {
    if hole.is_closer_than(@limits().min_stitch, at) {
      // The jump is merged away, so thinning carries on across it.
      @run = Retracer(hole, @limits().min_stitch)
      @merge(at)
      return
    }

    @end_thinning()
    if not hole.is_within(@limits().reach(by_jump: true), at) { @end_thread() }
  }

  @plan(Planned { hole: at, by_jump: true })
  @run = Retracer(at, @limits().min_stitch)
  if @limits().row_gap > 0 {
    @thinner = Thinner(at, @limits().row_gap, @limits().min_stitch)
  }
}

fn Cleaner.last_merged(self) -> Point? { @thinner?.last() else @planned?.hole }

fn Cleaner.end_merging(edit self) {
  proved require @is_in_step()
  claim @has_only_sewn_since(old self) and @run is none and @follows_thinner()
  claim if @planned is none { @needle.hole() is none }
  claim @loses_nothing_waiting(old self)

  var run = @run.take() else return
  spec held = run.merger.held
  @thin(run.finish())
  prove every hole in held { @accounts_for(@mark(hole)) }
}

fn Cleaner.merge(edit self, hole: Point) {
  proved require @can_sew_planned() and @is_merging()
  claim @has_only_sewn_since(old self) and @is_merging() and @run?.last() == hole
  claim @loses_nothing_waiting(old self) and @accounts_for(@mark(hole))

  edit run = @run else panic("a stitch starts a run first")
  kept = run.add(hole)
  @thin(kept)
}

fn Cleaner.thin(edit self, holes: [Point]) {
  proved require @can_sew_planned() and @follows_thinner()
  proved require @last_merged() is some(from) and is_spaced(from, holes, @limits().min_stitch)
  claim @has_only_sewn_since(old self) and identical(@run, old @run) and @follows_thinner()
  claim @last_merged() == (holes.last() else (old self).last_merged())
  claim if old @thinner is some(before) {
    @thinner is some(after) and after.given == before.given + holes
  } else {
    every hole in holes { @is_done_around(hole) }
  }

  edit thinner = @thinner else return @sew_through(holes)
  kept = thinner.add_all(holes)
  @sew_through(kept)
}

fn Cleaner.end_thinning(edit self) {
  proved require @can_sew_planned() and @follows_thinner()
  claim @has_only_sewn_since(old self) and identical(@run, old @run) and @thinner is none
  claim @planned?.hole == (old self).last_merged() and @loses_nothing_waiting(old self)

  var thinner = @thinner.take() else return
  @sew_through(thinner.finish())
  @tally.add(thinner.tally)
  @dropped = proof_only(@dropped + thinner.dropped_holes().map(hole => @mark(hole)))
  prove every hole in thinner.dropped_holes() { @is_done_around(hole) }
  prove every hole in thinner.kept { @is_done_around(hole) }
}

fn Cleaner.sew_through(edit self, holes: [Point]) {
  proved require @can_sew_planned()
  proved require @planned is some(planned) and is_spaced(planned.hole, holes, @limits().min_stitch)
  claim @has_only_sewn_since(old self) and @has_same_run(old self)
  claim @planned?.hole == (holes.last() else (old @planned)?.hole)
  claim every hole in holes { @is_done_around(hole) }

  for done, hole in holes {
    invariant every earlier in holes[..done] { @is_done_around(earlier) }

    @sew_to(hole)
  }
}

fn Cleaner.sew_to(edit self, to: Point) {
  proved require @can_sew_planned()
  proved require @planned is some(planned) and not is_tiny(planned.hole, to, @limits())
  claim @has_only_sewn_since(old self) and @has_same_run(old self) and @planned?.hole == to

  from = @planned?.hole else panic("a run starts with a hole")
  ends = divide(from, to, @limits().max_stitch)
  for end in ends { @plan(Planned { hole: end, by_jump: false }) }
}

fn Cleaner.plan(edit self, next: Planned) {
  proved require @can_sew_planned()
  proved require if @planned is some(planned) {
    next.can_follow(planned.hole, @limits())
  } else {
    @needle.hole() is none
  }

  claim @has_only_sewn_since(old self) and @has_same_run(old self) and @planned == next

  @sew_planned(Link { hole: next.hole, longest: @limits().reach(next.by_jump) })
  @planned = next
}

fn Cleaner.sew_planned(edit self, after: Link?) {
  proved require @can_sew_planned()
  claim @has_only_sewn_since(old self) and @has_same_run(old self) and @planned is none
  claim if old @planned is some(was) {
    @needle.hole() is some(sewn) and (sewn == was.hole or suits(after, sewn, @limits()))
  } else {
    @needle.hole() == (old @needle).hole()
  }

  planned = @planned.take() else return
  before = @needle.hole().map(hole => Link { hole, longest: @limits().reach(planned.by_jump) })
  place = @needle.output.recent.ease(before, planned.hole, after, @limits())
  prove every near: Point {
    if is_tiny(planned.hole, near, @limits()) {
      spans_under(near, place, @limits().min_stitch + @limits().max_nudge)
    }
  } by {
    triangle_inequality(near, planned.hole, place, @limits().min_stitch, @limits().max_nudge)
  }

  if before is none { @needle.enter(place) } else { @needle.stitch(place, planned.by_jump) }
}

// All of the design is sewn or thinned out, the thread is cut, and the needle is exactly where the
// design's is.
pub spec fn Cleaner.has_caught_up(self) -> Bool {
  @machine().holes.size == 0
    and (@design().at is none or @machine().at == @design().at)
    and every mark in @design().marks { @machine().has_sewn(mark, @limits()) or @has_dropped(mark) }
}

// Thinning is on, and this is a hole of a dropped row, or is near enough to have merged into one.
pub spec fn Cleaner.has_dropped(self, mark: Mark) -> Bool {
  @limits().row_gap > 0 and any hole in @dropped {
    hole.layer == mark.layer and is_tiny(hole.at, mark.at, @limits())
  }
}

// This holds between moves. It isn't a claim on the type, since the helpers above break it as they
// go.
pub spec fn Cleaner.is_ready(self) -> Bool {
  design = @design()
  @is_in_step()
    and @needle.output.unsent.size == 0
    and @position == design.at
    and @jumps == min(design.jumps, @limits().cut_jumps)
    and @machine().colors == design.colors
    and (@run is none or @run?.last() == design.marks.last()?.at)
    and every mark in design.marks { @accounts_for(mark) }
}
