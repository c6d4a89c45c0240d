// What merging and dividing leave of a design's shape.
import ./grid { Point }
import ./helpers/checks { distance, distance_to_line, holes_of, rounding }
import ./helpers/designs { Choices, Offset, Step, design_of, moved }
import ./helpers/notation { destination, first_thread }
import ./helpers/running { clean, cleaned }
import ./limits { Limits, defaults }
import ./moves { Move }

// The two ends of each stitch.
fn sewn_lines(stream: [Move]) -> List<(Point, Point)> {
  var lines = List<(Point, Point)>(), at: Point? = none
  for move in stream {
    if move is :stitch(to) { lines.push((at else to, to)) }
    at = destination(move) else at
  }

  lines
}

fn distance_to_lines(hole: Point, lines: [(Point, Point)]) -> F64 {
  distances = lines.map(((from, to)) => distance_to_line(hole, from, to))
  distances.min_by(length => length) else F64.infinity()
}

test "a tiny last stitch merges into the corner before it, and the lock is made there" {
  expect cleaned("0 0, 14 0, 14 3") == "{first_thread}, jump 14 3"
}

test "a design's own shrunken lock is merged away at the end of a run" {
  expect cleaned("0 0, 12 0, 14 0, 12 0") == "{first_thread}, jump 12 0"
}

test "a run of one tiny stitch becomes one hole" {
  expect cleaned("0 0, 1 0") == cleaned("0 0") + ", jump 1 0"
  expect cleaned("0 0, 14 0, jump 24 0, 25 0, jump 34 0, 48 0")
    .contains(", 14 0, jump 24 0, 24 0, jump 34 0, 34 0, 48 0, ")
}

test "an outline of short stitches closes exactly" {
  expect cleaned("0 0, 5 0, 5 5, 0 5, 0 0")
    == "jump 0 0, 0 0, 5 0, 0 0, 5 0, 5 5, 0 5, 0 0, 0 5, 0 0, cut"
}

test "a small O is closed" {
  expect cleaned("1 6, -3 5, -6 2, -6 -2, -3 -5, 1 -5, 5 -3, 6 1, 4 5, 1 6")
    == "jump 1 6, 1 6, -3 5, 1 6, -3 5, -6 2, -6 -2, -3 -5, 1 -5, 5 -3, 6 1, 1 6, 4 3, 1 6, cut"
}

test "a triple-stitched V keeps its tip and its end" {
  design = each(
    "9 -3, 6 -2, 3 -1, 0 0, 3 2, 5 3, 8 5",
    "9 -3, 6 -2, 9 -3, 6 -2, 3 -1, 6 -2, 3 -1, 0 0, 3 -1, 0 0, "
      + "3 2, 0 0, 3 2, 5 3, 3 2, 5 3, 8 5, 5 3, 8 5",
  )

  expect cleaned(design)
    == "jump 9 -3, 9 -3, 5 -1, 0 0, 5 -1, 9 -3, 0 0, 8 5, 4 3, 0 0, 4 3, 8 5, cut"
}

test "in triple stitch, only the stitches that aren't tiny keep their extra passes" {
  expect cleaned("0 0, 2 0, 0 0, 2 0, 20 0, 2 0, 20 0, 22 0, 20 0, 22 0, 22 20, 22 0, 22 20")
    == "jump 0 0, 0 0, 7 0, 13 0, 7 0, 0 0, 20 0, 2 0, 22 0, 22 20, 22 0, 22 20, 22 13, 22 7, "
      + "22 13, 22 20, cut"
}

test "a satin that's narrower than the minimum becomes a sparse zigzag, and a lower one keeps it" {
  satin = "0 0, 1 3, 2 0, 3 3, 4 0, 5 3, 6 0, 7 3, 8 0, 9 3, 10 0, 11 3, 12 0"
  expect cleaned(satin) == "jump 0 0, 0 0, 3 3, 0 0, 3 3, 6 0, 9 3, 12 0, 9 3, 12 0, cut"
  expect cleaned(satin, Limits { ..defaults, min_stitch: 3 }).contains(satin)
}

test "a small barb keeps both of its corners" {
  expect cleaned("0 0, -1 -3, -1 -6, -2 -9, -1 -7, 1 -6, 2 -4, 0 -6, -2 -8, -3 -11, -5 -13")
    == "jump 0 0, 0 0, -1 -4, -2 -9, -1 -4, 0 0, -2 -9, 2 -4, -2 -8, -5 -13, -2 -8, -5 -13, cut"
}

test "with the default options, not even a lock strays far from the design" (steps: List<Step>) {
  design = design_of(steps)
  (wanted, sewn) = (sewn_lines(design), sewn_lines(clean(design, defaults)))

  // A lock that has no stitch to follow goes sideways, from a hole that may be eased.
  reach = F64(defaults.lock_stitch + 1 + defaults.max_nudge)
  for (_, hole) in sewn { expect distance_to_lines(hole, wanted) <= reach }
}

test "any design keeps its shape: nothing is left out, and nothing strays" (
  steps: List<Step>,
  choices: Choices,
) {
  design = design_of(steps)
  limits = each(defaults, choices.limits(), Limits { ..choices.limits(), max_nudge: 0 })
  holes = holes_of(clean(design, limits), limits)
  (wanted, sewn) = (sewn_lines(design), holes.map(hole => hole.line()))
  reach = F64(limits.min_stitch + limits.max_nudge)
  for (from, to) in wanted {
    for end in [from, to] { expect holes.any(hole => distance(hole.at, end) < reach) }

    middle = Point((from.x + to.x) / 2, (from.y + to.y) / 2)
    expect distance_to_lines(middle, sewn) < reach + 2.0 * rounding
  }

  for hole in holes { expect distance_to_lines(hole.at, wanted) < reach + rounding }

  // The sewing only breaks off where the design's does.
  expect holes.count(hole => hole.by_jump)
    <= design.split_where(move => move is not :stitch(_)).filter(run => not run.is_empty()).size
}

test "with nothing tiny and no easing, each stitch is sewn in order, on its own line" (
  offsets: List<Offset>,
  choices: Choices,
) {
  limits = Limits { ..each(defaults, choices.limits()), max_nudge: 0 }
  origin = Point(0, 0)
  full = offsets.filter(offset => distance(origin, moved(origin, offset)) >= F64(limits.min_stitch))
  design = design_of([:stitches(full)])
  holes = holes_of(clean(design, limits), limits)
  var next = 0
  for (from, to) in sewn_lines(design) {
    while holes[next].at != to {
      expect distance(from, to) > F64(limits.max_stitch)
      expect distance_to_line(holes[next].at, from, to) < rounding
      next += 1
    }

    next += 1
  }

  expect next == holes.size and holes.count(hole => hole.by_jump) <= 1
}
