import ./helpers/checks {
  Hole, check_nothing_is_tiny, check_safety, distance, distance_to_line, holes_of,
}
import ./helpers/designs { Choices, Offset, Step, design_of, moved }
import ./helpers/notation { destination, first_thread }
import ./helpers/running { clean, cleaned }
import ./limits { defaults }

test "a design starts with a lock, and ends with a lock and a cut" {
  expect cleaned(each("0 0, 14 0", "jump 0 0, 14 0", "jump 0 0, 0 0, 14 0")) == first_thread
}

test "a long jump gains a cut, with a lock on each side" {
  expect cleaned("0 0, 14 0, jump 90 0, 90 14")
    == "{first_thread}, jump 90 0, 90 0, 90 7, 90 14, 90 7, 90 0, "
      + "90 14, 90 7, 90 0, 90 7, 90 14, cut"
}

test "a color change gains a cut, and the new thread starts where the old one ended" {
  expect cleaned("0 0, 14 0, color gold, 14 14", Limits { ..defaults, max_nudge: 0 })
    == "{first_thread}, color gold, 14 0, 14 7, 14 14, 14 7, 14 0, "
      + "14 14, 14 7, 14 0, 14 7, 14 14, cut"
}

test "the design's own cut is locked, and one with no thread to cut is dropped" {
  expect cleaned("cut, 0 0, 14 0, cut, cut, jump 50 50, cut") == "{first_thread}, jump 50 50"
}

test "a lone hole is locked on both sides" {
  expect cleaned("0 0") == "jump 0 0, 0 0, 4 0, 8 0, 4 0, 0 0, 4 0, 8 0, 4 0, 0 0, cut"
}

test "a color is kept even if it repeats or sews nothing" {
  expect cleaned("color red, color red, color navy") == "color red, color red, color navy"
}

test "a short jump keeps its thread" {
  expect cleaned("0 0, 14 0, jump 44 0, 58 0").contains(", 14 0, jump 44 0, 44 0, 58 0, ")
  expect cleaned("0 0, 14 0, jump 45 0, 58 0").starts_with("{first_thread}, jump 45 0, ")
}

test "short jumps that add up to a long one are cut where the sewing stopped" {
  expect cleaned("0 0, 14 0, jump 34 0, jump 54 0, jump 15 0")
    == "{first_thread}, jump 34 0, jump 54 0, jump 15 0"
}

test "a cut after a short jump is made where the sewing stopped" {
  expect cleaned("0 0, 14 0, jump 20 0, color red") == "{first_thread}, jump 20 0, color red"
}

test "tiny jumps are merged as tiny stitches are" {
  expect cleaned("0 0, jump 1 0, 1 0, jump 2 1, 2 0, 14 0") == first_thread
}

test "a tiny last stitch merges into the corner before it, and the lock is made there" {
  expect cleaned("0 0, 14 0, 14 3") == "{first_thread}, jump 14 3"
}

test "a jump is measured from the hole that the run's end merged into" {
  run = "0 0, 14 0, 14 3"
  expect cleaned("{run}, jump 14 30, 50 30").contains(", 0 0, 14 0, jump 14 30, 14 30, 50 30, ")
  expect cleaned("{run}, jump 14 31, 50 31").starts_with("{first_thread}, jump 14 31, 14 31, ")
  expect cleaned("{run}, jump 14 -4, 14 -40").contains(", 0 0, 14 0, jump 14 -4, 14 -4, 14 -40, ")
  expect cleaned("{run}, jump 14 -3, 14 -40").contains(", 0 0, 14 0, 14 -40, ")
}

test "a short jump is cut if merging makes it long, and the next keeps its thread" {
  expect cleaned("0 0, 21 0, 21 3, jump 21 31, 42 31, jump 72 31, 93 31")
    == "jump 0 0, 0 0, 7 0, 14 0, 7 0, 0 0, 21 0, 14 0, 7 0, 14 0, 21 0, cut, jump 21 31, 21 31, "
      + "28 31, 35 31, 28 31, 21 31, 42 31, jump 72 31, 72 31, 93 31, 86 31, 79 31, 86 31, "
      + "93 31, cut"
}

test "a design's own shrunken lock is merged away at the end of a run" {
  expect cleaned("0 0, 12 0, 14 0, 12 0") == "{first_thread}, jump 12 0"
}

test "a run of one tiny stitch becomes one hole" {
  expect cleaned("0 0, 1 0") == cleaned("0 0") + ", jump 1 0"
  expect cleaned("0 0, 14 0, jump 24 0, 25 0, jump 34 0, 48 0")
    .contains(", 14 0, jump 24 0, 24 0, jump 34 0, 34 0, 48 0, ")
}

test "an outline of short stitches closes exactly" {
  expect cleaned("0 0, 5 0, 5 5, 0 5, 0 0")
    == "jump 0 0, 0 0, 5 0, 0 0, 5 0, 5 5, 0 5, 0 0, 0 5, 0 0, cut"
}

test "a small O is closed" {
  expect cleaned("1 6, -3 5, -6 2, -6 -2, -3 -5, 1 -5, 5 -3, 6 1, 4 5, 1 6")
    == "jump 1 6, 1 6, -3 5, 1 6, -3 5, -6 2, -6 -2, -3 -5, 1 -5, 5 -3, 6 1, 1 6, 4 3, 1 6, cut"
}

test "a triple-stitched V keeps its tip and its end" {
  design = each(
    "9 -3, 6 -2, 3 -1, 0 0, 3 2, 5 3, 8 5",
    "9 -3, 6 -2, 9 -3, 6 -2, 3 -1, 6 -2, 3 -1, 0 0, 3 -1, 0 0, "
      + "3 2, 0 0, 3 2, 5 3, 3 2, 5 3, 8 5, 5 3, 8 5",
  )

  expect cleaned(design)
    == "jump 9 -3, 9 -3, 5 -1, 0 0, 5 -1, 9 -3, 0 0, 8 5, 4 3, 0 0, 4 3, 8 5, cut"
}

test "in triple stitch, only the stitches that aren't tiny keep their extra passes" {
  expect cleaned("0 0, 2 0, 0 0, 2 0, 20 0, 2 0, 20 0, 22 0, 20 0, 22 0, 22 20, 22 0, 22 20")
    == "jump 0 0, 0 0, 7 0, 13 0, 7 0, 0 0, 20 0, 2 0, 22 0, 22 20, 22 0, 22 20, 22 13, 22 7, "
      + "22 13, 22 20, cut"
}

test "a satin that's narrower than the minimum becomes a sparse zigzag" {
  expect cleaned("0 0, 1 3, 2 0, 3 3, 4 0, 5 3, 6 0, 7 3, 8 0, 9 3, 10 0, 11 3, 12 0")
    == "jump 0 0, 0 0, 3 3, 0 0, 3 3, 6 0, 9 3, 12 0, 9 3, 12 0, cut"
}

test "a small barb keeps both of its corners" {
  expect cleaned("0 0, -1 -3, -1 -6, -2 -9, -1 -7, 1 -6, 2 -4, 0 -6, -2 -8, -3 -11, -5 -13")
    == "jump 0 0, 0 0, -1 -4, -2 -9, -1 -4, 0 0, -2 -9, 2 -4, -2 -8, -5 -13, -2 -8, -5 -13, cut"
}

test "locks don't stray along a short jump between two lone holes" {
  expect cleaned("0 0, jump 22 2, 22 2")
    == "jump 0 0, 0 0, 4 0, 8 0, 4 0, 0 0, jump 22 2, 22 2, 18 2, 14 2, 18 2, 22 2, cut"
}

test "the locks of a short diagonal have no tiny stitch" {
  expect cleaned("0 0, 5 5") == "jump 0 0, 0 0, 3 3, 0 0, 5 5, 2 2, 5 5, cut"
}

test "any design comes out safe, in its own colors, and ends in place" (
  steps: List<Step>,
  choices: Choices,
) {
  check_safety(design_of(steps), each(defaults, choices.limits()))
}

// The two ends of each stitch.
fn sewn_lines(stream: [Move]) -> List<(Point, Point)> {
  var lines = List<(Point, Point)>(), at: Point? = none
  for move in stream {
    if move is :stitch(to) { lines.push((at else to, to)) }
    at = destination(move) else at
  }

  lines
}

fn distance_to_lines(hole: Point, lines: [(Point, Point)]) -> F64 {
  distances = lines.map(((from, to)) => distance_to_line(hole, from, to))
  distances.min_by(length => length) else F64.infinity()
}

test "with the default options, not even a lock strays far from the design" (steps: List<Step>) {
  design = design_of(steps)
  (wanted, sewn) = (sewn_lines(design), sewn_lines(clean(design, defaults)))

  // A lock that has no stitch to follow goes sideways, from a hole that may be eased.
  reach = F64(defaults.lock_stitch + 1 + defaults.max_nudge)
  for (_, hole) in sewn { expect distance_to_lines(hole, wanted) <= reach }
}

// The two ends of the stitch that makes this hole, which are the same if a jump leads to it.
fn Hole.line(self) -> (Point, Point) {
  (if @by_jump { @at } else { @from else @at }, @at)
}

// Rounding to the grid moves a hole by up to half a unit each way.
const rounding = 0.71

test "any design keeps its shape: nothing is left out, and nothing strays" (
  steps: List<Step>,
  choices: Choices,
) {
  design = design_of(steps)
  limits = each(defaults, choices.limits(), Limits { ..choices.limits(), max_nudge: 0 })
  holes = holes_of(clean(design, limits), limits)
  (wanted, sewn) = (sewn_lines(design), holes.map(hole => hole.line()))
  reach = F64(limits.min_stitch + limits.max_nudge)
  for (from, to) in wanted {
    for end in [from, to] { expect holes.any(hole => distance(hole.at, end) < reach) }

    middle = Point((from.x + to.x) / 2, (from.y + to.y) / 2)
    expect distance_to_lines(middle, sewn) < reach + 2.0 * rounding
  }

  for hole in holes { expect distance_to_lines(hole.at, wanted) < reach + rounding }

  // The sewing only breaks off where the design's does.
  expect holes.count(hole => hole.by_jump)
    <= design.split_where(move => move is not :stitch(_)).filter(run => not run.is_empty()).size
}

test "with nothing tiny and no easing, each stitch is sewn in order, on its own line" (
  offsets: List<Offset>,
  choices: Choices,
) {
  limits = Limits { ..each(defaults, choices.limits()), max_nudge: 0 }
  origin = Point(0, 0)
  full = offsets.filter(offset => distance(origin, moved(origin, offset)) >= F64(limits.min_stitch))
  design = design_of([:stitches(full)])
  holes = holes_of(clean(design, limits), limits)
  var next = 0
  for (from, to) in sewn_lines(design) {
    while holes[next].at != to {
      expect distance(from, to) > F64(limits.max_stitch)
      expect distance_to_line(holes[next].at, from, to) < rounding
      next += 1
    }

    next += 1
  }

  expect next == holes.size and holes.count(hole => hole.by_jump) <= 1
}

test "a lock lies on the stitch beside it, unless that's a jump" (
  steps: List<Step>,
  choices: Choices,
) {
  limits = each(defaults, choices.limits())
  holes = holes_of(clean(design_of(steps), limits), limits)
  for i, hole in holes {
    if hole.from is none or hole.by_jump { continue }

    (from, to) = hole.line()
    for place in holes[i - 1].opening_lock + hole.closing_lock {
      expect distance_to_line(place, from, to) < rounding
    }
  }
}

test "nothing is tiny, but for a lock that's nearly as long as it may be" (
  steps: List<Step>,
  choices: Choices,
) {
  check_nothing_is_tiny(design_of(steps), each(defaults, choices.limits()))
}
