// Thinning, along with the stages before and after it.
import ./grid { Point }
import ./helpers/checks { check_nothing_is_tiny, check_safety }
import ./helpers/designs { Choices, Small, Step, design_of, stitches }
import ./helpers/notation { destination, parsed, spelled }
import ./helpers/running { clean, clean_and_count, cleaned, merged }
import ./limits { Limits, RowGap, defaults }
import ./moves { Move }
import ./thin { Tally }
import ./thin_model { Patch, split_rows }

fn thinning(row_gap: RowGap) -> Limits { Limits { ..defaults, row_gap } }

fn check_thinning(design: Str, limits: Limits, dropped: Tally, expected: Str) {
  (output, counted) = clean_and_count(parsed(design), limits)
  expect counted == dropped
  expect spelled(output) == expected
}

// Of several jumps in a row, this keeps the last.
fn without_detours(output: [Move]) -> List<Move> {
  var direct = List<Move>()
  for move in output {
    if move is :jump(_) and direct.last() is some(:jump(_)) { _ = direct.pop() }
    direct.push(move)
  }

  direct
}

test "a tight satin is thinned" {
  design = "0 0, 1 20, 2 0, 3 20, 4 0, 5 20, 6 0, 7 20, 8 0, 9 20, 10 0, 11 20, 12 0, 13 20"
  output = "jump 0 0, 0 0, 0 5, 1 10, 0 5, 0 0, 1 20, 6 0, 7 20, 12 0, 13 20, 13 15, 13 10, 13 15, "
    + "13 20, cut"
  check_thinning(design, thinning(6), Tally { rows: 8, holes: 8 }, output)
}

test "a fill is thinned once its tiny turns are merged" {
  design = "color navy, jump 0 0, 20 0, 40 0, 60 0, 61 1, 45 1, 25 1, 1 1, 2 2, 20 2, 40 2, 62 2, "
    + "63 3, 45 3, 25 3, 3 3, 4 4, 20 4, 40 4, 64 4"
  output = "color navy, jump 0 0, 0 0, 7 0, 13 0, 7 0, 0 0, 20 0, 40 0, 61 1, 45 3, 25 3, 3 3, "
    + "20 4, 40 4, 64 4, 58 4, 52 4, 58 4, 64 4, cut"
  check_thinning(design, thinning(5), Tally { rows: 2, holes: 6 }, output)
}

test "a point in an edge is kept, and each run is thinned by itself" {
  design = "0 0, 1 20, 2 0, 3 23, 4 0, 5 20, jump 100 0, 101 20, 102 0, 103 22, 104 0, 105 20"
  output =
    "jump 0 0, 0 0, 0 5, 1 10, 0 5, 0 0, 1 20, 2 0, 3 23, 4 0, 5 20, 5 15, 5 10, 5 15, 5 20, "
      + "cut, jump 100 0, 100 0, 100 5, 101 10, 100 5, 100 0, 101 20, 104 0, 105 20, 105 15, "
      + "105 10, 105 15, 105 20, cut"
  check_thinning(design, thinning(4), Tally { rows: 2, holes: 2 }, output)
}

test "repeated drops don't wear a point away" {
  design = "0 0, 0 20, 1 -6, 1 20, 2 -5, 2 20, 3 -4, 3 20, 4 -3, 4 20, 5 -2, 5 20"
  output = "jump 0 0, 0 0, 0 7, 0 13, 0 7, 0 0, 0 20, 2 -5, 4 20, 5 -2, 5 20, 5 15, 5 9, 5 15, "
    + "5 20, cut"
  check_thinning(design, thinning(5), Tally { rows: 6, holes: 6 }, output)
}

test "an end that was dropped beside an earlier row still holds its edge in place" {
  design = "0 0, 0 20, 1 0, 1 24, 2 0, 2 23, 3 0, 4 22, 4 0"
  output = "jump 0 0, 0 0, 0 7, 0 13, 0 7, 0 0, 0 20, 2 0, 2 23, 3 0, 4 22, 4 0, 4 6, 4 11, 4 6, "
    + "4 0, cut"
  check_thinning(design, thinning(5), Tally { rows: 2, holes: 2 }, output)
}

test "a new stitch that's too long is divided" {
  design = "0 0, 0 70, 2 0, 2 70, 4 0, 4 70"
  output = "jump 0 0, 0 0, 0 7, 0 14, 0 7, 0 0, 0 70, 2 35, 4 0, 4 70, 4 63, 4 56, 4 63, 4 70, cut"
  check_thinning(design, thinning(4), Tally { rows: 2, holes: 2 }, output)
}

test "thinning stops at a short jump, but not at a tiny one" {
  design = "color red, 0 0, 1 20, 2 0, 3 20, jump 4 0, 5 20, 6 0, 7 20, color gold, jump 100 0, "
    + "101 20, 102 0, jump 102 1, 103 20, 104 0, 105 20"
  output = "color red, jump 0 0, 0 0, 0 5, 1 10, 0 5, 0 0, 1 20, 2 0, 3 20, jump 4 0, 4 0, 5 20, "
    + "6 0, 7 20, 7 15, 7 10, 7 15, 7 20, cut, color gold, jump 100 0, 100 0, 100 5, 101 10, "
    + "100 5, 100 0, 101 20, 104 0, 105 20, 105 15, 105 10, 105 15, 105 20, cut"
  limits = Limits { ..thinning(5), max_nudge: 0 }
  check_thinning(design, limits, Tally { rows: 2, holes: 2 }, output)
}

test "thinning leaves no tiny stitch, and spares curved rows and a triple line" {
  design = "0 0, 0 30, 1 0, 1 31, 2 27, 2 0, 2 32, jump 100 0, 120 3, 140 0, 120 4, 100 1, 120 5, "
    + "140 2, 120 6, 100 3, 120 7, 140 4, jump 200 0, 210 0, 200 0, 210 0, 220 0, 210 0, "
    + "220 0, 230 0, 220 0, 230 0, 240 0"
  output =
    "jump 0 0, 0 0, 0 6, 0 12, 0 6, 0 0, 0 30, 1 0, 1 31, 2 27, 2 0, 2 32, 2 26, 2 19, 2 26, "
      + "2 32, cut, jump 100 0, 100 0, 105 1, 110 2, 105 1, 100 0, 120 3, 140 0, 120 4, 100 1, "
      + "120 5, 140 2, 120 6, 100 3, 120 7, 140 4, 135 5, 130 6, 135 5, 140 4, cut, jump 200 0, "
      + "200 0, 205 0, 210 0, 205 0, 200 0, 210 0, 200 0, 210 0, 220 0, 210 0, 220 0, 230 0, "
      + "220 0, 230 0, 240 0, 235 0, 230 0, 235 0, 240 0, cut"
  limits = Limits { ..thinning(5), max_nudge: 0 }
  check_thinning(design, limits, Tally { rows: 0, holes: 0 }, output)
}

test "a gap of 0 turns thinning off" {
  design = "0 0, 1 20, 2 0, 3 20, 4 0, 5 20, 6 0, 7 20"
  output = "jump 0 0, 0 0, 0 5, 1 10, 0 5, 0 0, 1 20, 2 0, 3 20, 4 0, 5 20, 6 0, 7 20, 7 15, 7 10, "
    + "7 15, 7 20, cut"
  check_thinning(design, thinning(0), Tally { rows: 0, holes: 0 }, output)
}

test "thinning never reaches across a cut, a color change or a jump" {
  between = each("cut", "color gold", "jump 3 24", "jump 90 90, jump 3 20")
  design = "0 0, 1 20, 2 0, 3 20, {between}, 4 0, 5 20, 6 0, 7 20"
  expect cleaned(design, thinning(10)) == cleaned(design)
}

test "thinning reaches across a jump that's only tiny once the run's end has merged" {
  expect cleaned("0 0, 0 30, 2 0, 2 30, 5 29, jump -1 29, 4 0, 4 30", thinning(4))
    == cleaned("0 0, 0 30, 4 0, 4 30")
}

test "a dropped hole doesn't crowd a spot" {
  design = "0 0, 0 30" + ", 1 0, 1 30".repeat(20) + ", 4 0, 4 30"
  expect cleaned(design, thinning(4)) == cleaned("0 0, 0 30, 4 0, 4 30")
}

test "with thinning on, a patch comes out safe whatever interrupts it" (
  patch: Patch,
  interruptions: List<(u8, Step)>,
  choices: Choices,
  gap: Small,
) {
  var design = stitches(patch.run(1))
  for (place, step) in interruptions {
    at = Int(place) % design.size
    inserted = design_of([step], destination(design[at]) else Point(0, 0))
    design = design[..at + 1] + inserted + design[at + 1..]
  }

  limits = Limits { ..each(defaults, choices.limits()), row_gap: 1 + 2 * gap }
  check_safety(design, limits)
  check_nothing_is_tiny(design, limits)
}

test "thinned patches are sewn just as if the design had only their kept rows" (
  patches: (Patch, Patch),
  choices: Choices,
  gap: Small,
) {
  (limits, row_gap) = (each(defaults, choices.limits()), 1 + 2 * gap)
  var design = List<Move>(), sparse = List<Move>(), tally = Tally {}
  for patch in [patches.0, patches.1] {
    run = patch.run(1)
    (kept, dropped) = split_rows(merged(run, limits.min_stitch), row_gap, limits.min_stitch)
    start: List<Move> = [:jump(run[0]), :stitch(run[0])]
    end: List<Move> = [:cut, :jump(run[run.size - 1])]
    design += start + stitches(run[1..]) + end
    sparse += start + stitches(kept.flat_map(row => row.holes)) + end
    tally.rows += dropped.size
    tally.holes += dropped.sum(row => row.holes.size)
  }

  (output, counted) = clean_and_count(design, Limits { ..limits, row_gap })
  expect counted == tally

  // A sparse run ends at its last merged hole, so if that's eased the cut needle goes there first.
  expect without_detours(output) == without_detours(clean(sparse, limits))
}
