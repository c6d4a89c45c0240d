// Threads: their locks and cuts, and the jumps and colors between them. The cleaner's other
// subjects each have a cleaner_*.tests, and helpers/ has what the tests share.
import ./helpers/checks {
  check_nothing_is_tiny, check_safety, distance_to_line, holes_of, rounding,
}
import ./helpers/designs { Choices, Step, design_of }
import ./helpers/notation { first_thread }
import ./helpers/running { clean, cleaned }
import ./limits { defaults }

test "a design starts with a lock, and ends with a lock and a cut" {
  expect cleaned(each("0 0, 14 0", "jump 0 0, 14 0", "jump 0 0, 0 0, 14 0")) == first_thread
}

test "a long jump gains a cut, with a lock on each side" {
  expect cleaned("0 0, 14 0, jump 90 0, 90 14")
    == "{first_thread}, jump 90 0, 90 0, 90 7, 90 14, 90 7, 90 0, "
      + "90 14, 90 7, 90 0, 90 7, 90 14, cut"
}

test "a color change gains a cut, and the new thread starts where the old one ended" {
  expect cleaned("0 0, 14 0, color gold, 14 14", Limits { ..defaults, max_nudge: 0 })
    == "{first_thread}, color gold, 14 0, 14 7, 14 14, 14 7, 14 0, "
      + "14 14, 14 7, 14 0, 14 7, 14 14, cut"
}

test "the design's own cut is locked, and one with no thread to cut is dropped" {
  expect cleaned("cut, 0 0, 14 0, cut, cut, jump 50 50, cut") == "{first_thread}, jump 50 50"
}

test "a lone hole is locked on both sides" {
  expect cleaned("0 0") == "jump 0 0, 0 0, 4 0, 8 0, 4 0, 0 0, 4 0, 8 0, 4 0, 0 0, cut"
}

test "locks don't stray along a short jump between two lone holes" {
  expect cleaned("0 0, jump 22 2, 22 2")
    == "jump 0 0, 0 0, 4 0, 8 0, 4 0, 0 0, jump 22 2, 22 2, 18 2, 14 2, 18 2, 22 2, cut"
}

test "the locks of a short diagonal have no tiny stitch" {
  expect cleaned("0 0, 5 5") == "jump 0 0, 0 0, 3 3, 0 0, 5 5, 2 2, 5 5, cut"
}

test "a color is kept even if it repeats or sews nothing" {
  expect cleaned("color red, color red, color navy") == "color red, color red, color navy"
}

test "a short jump keeps its thread" {
  expect cleaned("0 0, 14 0, jump 44 0, 58 0").contains(", 14 0, jump 44 0, 44 0, 58 0, ")
  expect cleaned("0 0, 14 0, jump 45 0, 58 0").starts_with("{first_thread}, jump 45 0, ")
}

test "short jumps that add up to a long one are cut where the sewing stopped" {
  expect cleaned("0 0, 14 0, jump 34 0, jump 54 0, jump 15 0")
    == "{first_thread}, jump 34 0, jump 54 0, jump 15 0"
}

test "a cut after a short jump is made where the sewing stopped" {
  expect cleaned("0 0, 14 0, jump 20 0, color red") == "{first_thread}, jump 20 0, color red"
}

test "tiny jumps are merged as tiny stitches are" {
  expect cleaned("0 0, jump 1 0, 1 0, jump 2 1, 2 0, 14 0") == first_thread
}

test "a jump is measured from the hole that the run's end merged into" {
  run = "0 0, 14 0, 14 3"
  expect cleaned("{run}, jump 14 30, 50 30").contains(", 0 0, 14 0, jump 14 30, 14 30, 50 30, ")
  expect cleaned("{run}, jump 14 31, 50 31").starts_with("{first_thread}, jump 14 31, 14 31, ")
  expect cleaned("{run}, jump 14 -4, 14 -40").contains(", 0 0, 14 0, jump 14 -4, 14 -4, 14 -40, ")
  expect cleaned("{run}, jump 14 -3, 14 -40").contains(", 0 0, 14 0, 14 -40, ")
}

test "a short jump is cut if merging makes it long, and the next keeps its thread" {
  expect cleaned("0 0, 21 0, 21 3, jump 21 31, 42 31, jump 72 31, 93 31")
    == "jump 0 0, 0 0, 7 0, 14 0, 7 0, 0 0, 21 0, 14 0, 7 0, 14 0, 21 0, cut, jump 21 31, 21 31, "
      + "28 31, 35 31, 28 31, 21 31, 42 31, jump 72 31, 72 31, 93 31, 86 31, 79 31, 86 31, "
      + "93 31, cut"
}

test "any design comes out safe, in its own colors, and ends in place" (
  steps: List<Step>,
  choices: Choices,
) {
  check_safety(design_of(steps), each(defaults, choices.limits()))
}

test "a lock lies on the stitch beside it, unless that's a jump" (
  steps: List<Step>,
  choices: Choices,
) {
  limits = each(defaults, choices.limits())
  holes = holes_of(clean(design_of(steps), limits), limits)
  for i, hole in holes {
    if hole.from is none or hole.by_jump { continue }

    (from, to) = hole.line()
    for place in holes[i - 1].opening_lock + hole.closing_lock {
      expect distance_to_line(place, from, to) < rounding
    }
  }
}

test "nothing is tiny, but for a lock that's nearly as long as it may be" (
  steps: List<Step>,
  choices: Choices,
) {
  check_nothing_is_tiny(design_of(steps), each(defaults, choices.limits()))
}
