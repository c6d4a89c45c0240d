// The rules of NOTES.md, as a model of a machine that sews the output. Only claims use this.
import ./grid { Point, lies_near_line, lies_near_segment, spans_at_most, spans_under }
import ./limits { Limits }
import ./moves { Move }

// A hole in the cloth. Its layer is the number of color changes before it.
pub spec data Mark { at: Point, layer: Int }

// What a design asks for.
pub spec data Design {
  at: Point?,
  marks: List<Mark>,  // Both ends of every stitch.
  colors: List<Text>,
  jumps: Int,  // How many in a row it ends with.
}

pub spec fn read_design(stream: [Move]) -> Design {
  last = stream.last() else return Design { at: none, marks: [], colors: [], jumps: 0 }
  read_design(stream[..stream.size - 1]).after(last)
}

pub spec fn Design.after(self, move: Move) -> Design {
  layer = @colors.size
  match move {
    :stitch(to) => Design {
      ..self,
      at: to,
      marks: @marks + [Mark { at: @at else to, layer }, Mark { at: to, layer }],
      jumps: 0,
    }
    :jump(to) => Design { ..self, at: to, jumps: @jumps + 1 }
    :color(name) => Design { ..self, colors: @colors + [name], jumps: 0 }
    :cut => Design { ..self, jumps: 0 }
  }
}

pub spec data Machine {
  at: Point?,
  holes: List<Point>,  // Those made since the last cut.
  marks: List<Mark>,   // Every hole so far.
  colors: List<Text>,
  jumps: Int,     // How many it has just made in a row.
  is_safe: Bool,  // Every move so far was allowed.
}

pub spec fn replay(stream: [Move], limits: Limits) -> Machine {
  last = stream.last()
    else return Machine { at: none, holes: [], marks: [], colors: [], jumps: 0, is_safe: true }
  replay(stream[..stream.size - 1], limits).after(last, limits)
}

pub spec fn Machine.after(self, move: Move, limits: Limits) -> Machine {
  is_safe = @is_safe and @allows(move, limits)
  match move {
    :stitch(to) => Machine {
      ..self,
      is_safe,
      at: to,
      holes: @holes + [to],
      marks: @marks + [@mark(to)],
      jumps: 0,
    }
    :jump(to) => Machine {
      ..self,
      is_safe,
      at: to,
      holes: if @cuts_at_next_jump(limits) { [] } else { @holes },
      jumps: @jumps + 1,
    }
    :color(name) => Machine { ..self, is_safe, colors: @colors + [name], jumps: 0 }
    :cut => Machine { ..self, is_safe, holes: [], jumps: 0 }
  }
}

pub spec fn Machine.cuts_at_next_jump(self, limits: Limits) -> Bool {
  limits.cut_jumps > 0 and @jumps + 1 == limits.cut_jumps
}

pub spec fn Machine.mark(self, at: Point) -> Mark { Mark { at, layer: @colors.size } }

// There's a hole of the right color that's no further off than merging and easing can take it.
pub spec fn Machine.has_sewn(self, wanted: Mark, limits: Limits) -> Bool {
  any mark in @marks {
    mark.layer == wanted.layer
      and spans_under(wanted.at, mark.at, limits.min_stitch + limits.max_nudge)
  }
}

pub spec fn Machine.allows(self, move: Move, limits: Limits) -> Bool {
  match move {
    // A stitch is measured both as the needle's move, and as the thread from the last hole.
    :stitch(to) => @at is some(from)
      and spans_at_most(from, to, limits.max_stitch)
      and @thread_reaches(to, limits.max_stitch)
      and @holes.last() != to
    :jump(to) => @allows_jump(to, limits)
    :color(_) => @holes.size == 0
    :cut => limits.cut_jumps == 0 and @can_cut(limits)
  }
}

// With a thread in the cloth, a jump is either part of a cut at its last hole, or else carries it a
// short way without cutting it.
pub spec fn Machine.allows_jump(self, to: Point, limits: Limits) -> Bool {
  hole = @holes.last() else return true
  if to == hole { return limits.cut_jumps > 0 and @can_cut(limits) }

  spans_at_most(hole, to, limits.max_jump)
    and not is_tiny(hole, to, limits)
    and not @cuts_at_next_jump(limits)
}

pub spec fn Machine.can_cut(self, limits: Limits) -> Bool {
  @is_finished(2, limits) or @is_finished(4, limits)
}

pub spec fn Machine.thread_reaches(self, to: Point, length: Int) -> Bool {
  @holes.size == 0 or spans_at_most(@holes[@holes.size - 1], to, length)
}

// The thread's last `count` stitches are a lock, and share no stitch with the lock at its start.
pub spec fn Machine.is_finished(self, count: Int, limits: Limits) -> Bool {
  end = @holes.size - 1 - count
  @is_sound_up_to(end, limits) and has_lock(@holes, end, end + count, limits)
}

// The thread starts with a lock, and from there to the hole at `end` no stitch is tiny.
pub spec fn Machine.is_sound_up_to(self, end: Int, limits: Limits) -> Bool {
  (has_lock(@holes, 0, 2, limits) and @has_full_stitches(2, end, limits))
    or (has_lock(@holes, 0, 4, limits) and @has_full_stitches(4, end, limits))
}

pub spec fn Machine.has_full_stitches(self, start: Int, end: Int, limits: Limits) -> Bool {
  0 <= start <= end < @holes.size
    and every i in start..end { not is_tiny(@holes[i], @holes[i + 1], limits) }
}

// A lock is small stitches that each move the needle, and that come back to their first hole.
pub spec fn has_lock(holes: [Point], first: Int, last: Int, limits: Limits) -> Bool {
  0 <= first < last < holes.size
    and holes[first] == holes[last]
    and every i in first..last { is_small_stitch(holes[i], holes[i + 1], limits) }
}

// It may only be tiny if it's within 2 of its limit, which is the room that rounding needs.
pub spec fn is_small_stitch(from: Point, to: Point, limits: Limits) -> Bool {
  from != to
    and spans_at_most(from, to, limits.lock_stitch)
    and not spans_under(from, to, min(limits.min_stitch, limits.lock_stitch - 2))
}

pub spec fn is_tiny(from: Point, to: Point, limits: Limits) -> Bool {
  spans_under(from, to, limits.min_stitch)
}

// A row that thinning dropped.
pub spec data DroppedRow {
  start: Point,
  holes: List<Point>,
  beside: (Point, Point),  // The ends of the kept row that stands in for it.
  follows: Int,  // Which of the run's remaining row ends comes before its own, on the same edge.
}

// Its end is near the edge that's left. A run's row ends alternate between its two edges.
pub spec fn DroppedRow.is_on_edge(self, row_ends: [Point]) -> Bool {
  0 <= @follows < row_ends.size - 2
    and @holes.last() is some(end)
    and lies_near_segment(end, row_ends[@follows], row_ends[@follows + 2], 2)
}

// Both of its ends are so near the kept row that no patch is bared.
pub spec fn DroppedRow.is_covered(self, gap: Int) -> Bool {
  @is_covered_at(@start, gap) and @holes.last() is some(end) and @is_covered_at(end, gap)
}

pub spec fn DroppedRow.is_covered_at(self, end: Point, gap: Int) -> Bool {
  (from, to) = @beside
  lies_near_line(end, from, to, gap)
    and (spans_at_most(end, from, 3 * gap) or spans_at_most(end, to, 3 * gap))
}
