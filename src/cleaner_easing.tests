// Easing, on whole designs.
import ./grid { Point }
import ./helpers/checks { Hole, distance, holes_of }
import ./helpers/designs { Choices, Step, design_of }
import ./helpers/notation { destination, first_thread, points }
import ./helpers/running { clean, cleaned }
import ./limits { Limits, defaults }
import ./moves { Move }

// Whether the stitch or the jump that leads to this hole may be this long.
fn Hole.can_span(self, length: F64, limits: Limits) -> Bool {
  longest = if @by_jump { limits.max_jump } else { limits.max_stitch }
  F64(limits.min_stitch) <= length <= F64(longest)
}

// Less crowding is better, and then a smaller move.
fn cost(place: Point, planned: Point, earlier: [Point], limits: Limits) -> (Int, F64) {
  count = earlier.last_items(128).count(hole => distance(hole, place) <= F64(limits.crowd_radius))
  (max(count + 1, limits.crowd_holes), distance(place, planned))
}

fn check_easing(design: [Move], limits: Limits) {
  output = clean(design, limits)
  cloth = output.filter(move => move is :stitch(_)).filter_map(destination)
  holes = holes_of(output, limits)
  plan = holes_of(clean(design, Limits { ..limits, max_nudge: 0 }), limits)
  expect holes.size == plan.size

  for i, hole in holes {
    // A thread's first lock depends on its second hole, so that hole can't count it.
    unseen = if hole.from is none { 0 } else { holes[i - 1].opening_lock.size }
    (planned, earlier) = (plan[i].at, cloth[..hole.position - unseen])
    chosen = cost(hole.at, planned, earlier, limits)
    expect chosen <= cost(planned, planned, earlier, limits) and chosen.1 <= F64(limits.max_nudge)
    if chosen == (limits.crowd_holes, 0.0) { continue }

    for x in planned.x - limits.max_nudge..=planned.x + limits.max_nudge {
      for y in planned.y - limits.max_nudge..=planned.y + limits.max_nudge {
        place = Point(x, y)
        if distance(place, planned) > F64(limits.max_nudge) { continue }
        if hole.from is some(from) and not hole.can_span(distance(from, place), limits) { continue }
        if hole.closing_lock.is_empty()
            and not plan[i + 1].can_span(distance(place, plan[i + 1].at), limits) {
          continue
        }

        expect chosen <= cost(place, planned, earlier, limits)
      }
    }
  }
}

test "the middle of a star is eased, and its points stay" {
  tips = points("40 0, 0 40, -40 0, 0 -40, 30 30, -30 -30")
  star = tips.flat_map(tip => [Move.stitch(Point(0, 0)), Move.stitch(tip)])
  output = clean(star, defaults)

  // Two of these are the first hole and its lock.
  expect output.count(move => move == :stitch(Point(0, 0))) == 3
  expect tips.all(tip => output.has(:stitch(tip)))
}

test "the fourth hole in one spot is moved aside" {
  expect cleaned("40 0, 0 0, 0 40, 0 0, -40 0, 0 0, 0 -40, 0 0, 30 30")
    == "jump 40 0, 40 0, 33 0, 27 0, 33 0, 40 0, 0 0, 0 40, 0 0, -40 0, 0 0, 0 -40, -1 -2, "
      + "30 30, 26 26, 22 22, 26 26, 30 30, cut"
}

test "a thread that starts in a crowded spot is eased, along with its lock" {
  expect cleaned("0 0, 14 0, color gold, 14 14")
    .starts_with("{first_thread}, color gold, jump 13 -2, 13 -2, 13 3, 14 9, 13 3, 13 -2, 14 14, ")
}

test "after a thread ends in an eased hole, the needle returns to the design's position" {
  expect cleaned("0 0, 14 0, jump 14 40, 14 0").ends_with(", 13 -2, cut, jump 14 0")
}

test "a satin column is eased, with more holes than are remembered" {
  design = List.filled_by(400, i => Move.stitch(Point(i % 2 * 12, (i % 140 - 70).abs() / 4)))
  check_easing(design, defaults)
  expect clean(design, defaults) != clean(design, Limits { ..defaults, max_nudge: 0 })
}

test "both ends of a short jump are eased" {
  dash = [Move.jump(Point(0, 0)), Move.stitch(Point(28, 0))]
  check_easing(List.filled_by(40, i => dash[i % 2]), defaults)
}

test "each hole of any design goes to the nearest of its least crowded places" (
  steps: List<Step>,
  choices: Choices,
) {
  check_easing(design_of(steps), each(defaults, choices.limits()))
}
