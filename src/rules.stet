// The rules of NOTES.md, as a model of a machine that sews the output. Only claims use this.
import ./grid { Point, spans_at_most, spans_under }
import ./limits { Limits }
import ./moves { Move }

pub spec data Machine {
  at: Point?,
  holes: List<Point>,  // Those made since the last cut.
  colors: List<Text>,
  is_safe: Bool,  // Every move so far was allowed.
}

pub spec fn replay(stream: [Move], limits: Limits) -> Machine {
  last = stream.last() else return Machine { at: none, holes: [], colors: [], is_safe: true }
  replay(stream[..stream.size - 1], limits).after(last, limits)
}

pub spec fn Machine.after(self, move: Move, limits: Limits) -> Machine {
  is_safe = @is_safe and @allows(move, limits)
  match move {
    :stitch(to) => Machine { ..self, is_safe, at: to, holes: @holes + [to] }
    :jump(to) => Machine { ..self, is_safe, at: to }
    :color(name) => Machine { ..self, is_safe, colors: @colors + [name] }
    :cut => Machine { ..self, is_safe, holes: [] }
  }
}

pub spec fn Machine.allows(self, move: Move, limits: Limits) -> Bool {
  match move {
    // A stitch is measured both as the needle's move, and as the thread from the last hole.
    :stitch(to) => @at is some(from)
      and spans_at_most(from, to, limits.max_stitch)
      and @thread_reaches(to, limits.max_stitch)
    :jump(to) => @thread_reaches(to, limits.max_jump)
    :color(_) => @holes.size == 0
    :cut => has_both_locks(@holes, 2, limits) or has_both_locks(@holes, 4, limits)
  }
}

pub spec fn Machine.thread_reaches(self, to: Point, length: Int) -> Bool {
  @holes.size == 0 or spans_at_most(@holes[@holes.size - 1], to, length)
}

pub spec fn starts_locked(holes: [Point], limits: Limits) -> Bool {
  has_lock(holes, 0, 2, limits) or has_lock(holes, 0, 4, limits)
}

// The last `count` stitches are a lock, and share no stitch with the lock at the start.
pub spec fn has_both_locks(holes: [Point], count: Int, limits: Limits) -> Bool {
  first = holes.size - 1 - count
  has_lock(holes, first, first + count, limits)
    and ((2 <= first and has_lock(holes, 0, 2, limits))
      or (4 <= first and has_lock(holes, 0, 4, limits)))
}

// A lock is small stitches that each move the needle, and that come back to their first hole.
pub spec fn has_lock(holes: [Point], first: Int, last: Int, limits: Limits) -> Bool {
  0 <= first < last < holes.size
    and holes[first] == holes[last]
    and every i in first..last { is_small_stitch(holes[i], holes[i + 1], limits) }
}

// It may only be tiny if the limits leave no room for rounding to the grid.
pub spec fn is_small_stitch(from: Point, to: Point, limits: Limits) -> Bool {
  from != to
    and spans_at_most(from, to, limits.lock_stitch)
    and (limits.lock_stitch < limits.min_stitch + 2 or not is_tiny(from, to, limits))
}

pub spec fn is_tiny(from: Point, to: Point, limits: Limits) -> Bool {
  spans_under(from, to, limits.min_stitch)
}
