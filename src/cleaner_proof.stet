// The terms that the cleaner's private claims use. None of this runs.
part of cleaner

// No hole of the design is lost. A mark is a hole with its color, and each one that has been added
// is either waiting in a stage, or done. Once the thread is cut, none is waiting.

// The mark that a hole here would make, in the present color.
spec fn Cleaner.mark(self, at: Point) -> Mark { @needle.output.machine().mark(at) }

spec fn Cleaner.accounts_for(self, mark: Mark) -> Bool { @is_done(mark) or @is_waiting(mark) }

// It's been sewn or dropped, or it will be sewn once the planned hole is.
spec fn Cleaner.is_done(self, mark: Mark) -> Bool {
  @needle.output.machine().has_sewn(mark, @limits())
    or @has_dropped(mark)
    or (mark == @mark(mark.at) and @is_near_planned(mark.at))
}

// This hole is done, and so is any that could have merged into it.
spec fn Cleaner.is_done_around(self, hole: Point) -> Bool {
  every near: Point {
    if is_tiny(hole, near, @limits()) { @is_done(@mark(near)) }
  }
}

// It's near enough to the planned hole to have merged into it.
spec fn Cleaner.is_near_planned(self, hole: Point) -> Bool {
  @planned is some(planned) and is_tiny(planned.hole, hole, @limits())
}

// It's waiting to be merged, or its run is still being thinned.
spec fn Cleaner.is_waiting(self, mark: Mark) -> Bool {
  mark == @mark(mark.at)
    and ((@run is some(run) and run.merger.held.has(mark.at)) or @has_reached_thinner(mark.at))
}

// The thinner has been given this hole, or one that it could have merged into.
spec fn Cleaner.has_reached_thinner(self, near: Point) -> Bool {
  @thinner is some(thinner) and any hole in thinner.given { is_tiny(hole, near, @limits()) }
}

// What a function preserves. Each of these compares the cleaner with how it was `before` the call.

// Each mark that was waiting still is, or else is done.
spec fn Cleaner.loses_nothing_waiting(self, before: Cleaner) -> Bool {
  every mark: Mark {
    if before.is_waiting(mark) { @accounts_for(mark) }
  }
}

// The output has only grown, in the same color, and each mark that was done still is.
spec fn Cleaner.undoes_nothing(self, before: Cleaner) -> Bool {
  @needle.continues(before.needle) and every mark: Mark {
    if before.is_done(mark) { @is_done(mark) }
  }
}

// Holes may have gone on through the stages, but the design's position is as it was.
spec fn Cleaner.has_only_sewn_since(self, before: Cleaner) -> Bool {
  @undoes_nothing(before) and @position == before.position and @can_sew_planned()
}

// Merging and thinning haven't been touched.
spec fn Cleaner.has_same_run(self, before: Cleaner) -> Bool {
  identical(@run, before.run) and identical(@thinner, before.thinner)
}

// How the stages fit together.

// Each stage has got as far as the one before it says. With no run, they're all empty.
spec fn Cleaner.is_in_step(self) -> Bool {
  run = @run else return @thinner is none and @planned is none and @needle.hole() is none
  @is_merging()
    and @can_sew_planned()
    and @position is some(at)
    and spans_at_most(run.last(), at, @limits().max_jump)
}

// There's a run, and all that it has returned has been passed on. Both ends of its last stitch are
// accounted for, since triple stitch may go back to them.
spec fn Cleaner.is_merging(self) -> Bool {
  @run is some(run)
    and run.merger.shortest == @limits().min_stitch
    and @last_merged() == run.sewn()
    and @accounts_for(@mark(run.last()))
    and @accounts_for(@mark(run.previous()))
    and @follows_thinner()
}

// If there's a thinner, all that it has kept has been passed on.
spec fn Cleaner.follows_thinner(self) -> Bool {
  thinner = @thinner else return true
  thinner.gap == @limits().row_gap
    and thinner.gap > 0
    and thinner.shortest == @limits().min_stitch
    and @planned?.hole == thinner.kept.last()
    and every hole in thinner.kept { @is_done_around(hole) }
}

// If a hole is planned and the thread isn't cut, the needle can go straight there.
spec fn Cleaner.can_sew_planned(self) -> Bool {
  (some(planned), some(hole)) = (@planned, @needle.hole()) else return true
  planned.can_follow(hole, @limits())
}

// The thread to this hole would be neither too long nor tiny.
spec fn Planned.can_follow(self, from: Point, limits: Limits) -> Bool {
  spans_at_most(from, @hole, limits.reach(@by_jump)) and not is_tiny(from, @hole, limits)
}
