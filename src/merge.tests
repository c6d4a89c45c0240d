import random
import ./helpers/designs { Twitch, wander }
import ./helpers/notation { points }
import ./helpers/running { merged }
import ./retrace { Retracer }

const tip = Point(0, 0)

// Joins the corners with stitches of one grid step.
fn crawl(corners: [Point]) -> List<Point> {
  var at = corners[0], run: List<Point> = [at]
  for corner in corners {
    while at != corner {
      at = Point(at.x + (corner.x - at.x).sign(), at.y + (corner.y - at.y).sign())
      run.push(at)
    }
  }

  run
}

fn rounded(x: F64, y: F64) -> Point {
  Point(x.round().to_int_clamped(-999, 999), y.round().to_int_clamped(-999, 999))
}

fn polar(length: Int, degrees: Int) -> Point {
  angle = F64(degrees).to_radians()
  rounded(F64(length) * angle.cos(), F64(length) * angle.sin())
}

// Joins the corners as a shrunken design does, with even stitches that are rounded to the grid.
fn shrunken(corners: [Point], stitch: F64) -> List<Point> {
  var run: List<Point> = [corners[0]]
  for i in 1..corners.size {
    (from, to) = (corners[i - 1], corners[i])
    count = (from.distance(to) / stitch).ceil().to_int_clamped(1, 999)
    for done in 1..=count {
      part = F64(done) / F64(count)
      run.push(
        rounded(F64(from.x) + F64(to.x - from.x) * part, F64(from.y) + F64(to.y - from.y) * part)
      )
    }
  }

  run
}

// How far along a line each of its holes is. The last stitch is whatever is left over.
fn spacing(length: F64, stitch: F64) -> List<F64> {
  count = (length / stitch).ceil().to_int_clamped(1, 999)
  List.filled_by(count, i => F64(i) * stitch) + [length]
}

// The corners of a line whose sides are all at least one and a half minimums long. Most of its
// turns double back, and some go right back along the side before.
fn scribble(edit rng: random.Rng, shortest: Minimum) -> List<Point> {
  var at = Point(0, 0), corners: List<Point> = [at], heading = rng.below(360)
  while corners.size < 7 {
    spread = [0, 30, 90, 180][rng.below(4)]
    turn = 180 - spread + rng.below(2 * spread + 1)
    side = polar(shortest + rng.below(2 * shortest), heading + turn)
    if 4 * side.squared_distance(Point(0, 0)) < 9 * shortest * shortest { continue }

    heading += turn
    at = Point(at.x + side.x, at.y + side.y)
    corners.push(at)
  }

  corners
}

// Lines and knots.

test "tiny stitches on a line are merged, and its ends stay" {
  expect merged(crawl(points("0 0, 14 0"))) == points("0 0, 4 0, 8 0, 14 0")
}

test "stitches of the minimum length or more are left alone" {
  run = points("0 0, 4 0, 8 0, 8 4, 8 0, 50 0")
  expect merged(run) == run
}

test "a knot of tiny stitches becomes one hole" {
  run = points("0 0, 20 0, 21 1, 20 1, 21 -1, 20 0, 20 0, 40 0")
  expect merged(run) == points("0 0, 20 0, 40 0")
}

test "a cluster that's wider than the minimum keeps a hole on each side" {
  run = points("0 0, 20 0, 20 3, 20 -3, 40 20")
  expect merged(run) == points("0 0, 20 3, 20 -3, 40 20")
}

test "a long stitch leaves a wide knot on the same side as the design's does" {
  run = points("0 0, 57 54, 60 55, 60 56, 58 51, 57 55, 58 59, 9 71")
  expect merged(run) == points("0 0, 60 56, 58 51, 57 55, 58 59, 9 71")
}

test "a long stitch enters a wide knot on the same side as the design's does" {
  run = points("-4 -4, 24 -16, 24 -14, 24 -13, 24 -11, 26 -15, 14 -26")
  expect merged(run, 3) == points("-4 -4, 24 -16, 24 -11, 26 -15, 14 -26")
}

test "a needle that dithers for a long time doesn't fill the memory" {
  var run = Retracer(Point(0, 0), 4)
  for i in 0..10_000 { expect run.add(Point(20 + i % 3, i % 2)).is_empty() }
  expect run.merger.held.size == 7  // Its six holes, and the one that it's at.
}

test "a knot that stays around its first hole doesn't gain holes as it goes on" {
  knot = points("20 0, 22 0, 20 2, 18 0, 20 -2")
  run = List.filled_by(1000, i => knot[i % knot.size])
  expect merged([Point(0, 0)] + run).size <= 3
}

test "merging goes to the end, and leaves no tiny stitch" (steps: [(Twitch, Twitch)]) {
  (run, shortest) = (wander(steps), each(1, 2, 4, 7))
  kept = merged(run, shortest)
  expect kept[kept.size - 1].is_closer_than(shortest, run[run.size - 1])
  expect kept.all(hole => run.has(hole))
  expect run.all(hole => kept.any(near => near.is_closer_than(shortest, hole)))
  for i in 1..kept.size { expect not kept[i].is_closer_than(shortest, kept[i - 1]) }
}

test "each hole merges in its turn, and not into an earlier stroke" (steps: [(Twitch, Twitch)]) {
  // Going over the very same holes again is dithering, which may be left out.
  run = Set.of(wander(steps)).keys()
  shortest = each(2, 4, 7)
  kept = merged(run, shortest)
  var at = 0
  for hole in run {
    while at < kept.size and not kept[at].is_closer_than(shortest, hole) { at += 1 }
    expect at < kept.size
  }
}

// Corners.

test "a corner is kept, whichever end of a tiny stitch it's at" {
  expected = points("0 0, 22 0, 22 20")
  expect merged(points("0 0, 20 0, 22 0, 22 20")) == expected
  expect merged(points("0 0, 22 0, 22 2, 22 20")) == expected
}

test "shapes of tiny stitches keep every corner, at any size" {
  side = each(6..40)
  corners = each(
    points("0 0, {side} 0, {side} {side}, 0 {side}, 0 0"),
    points("0 0, {side} {side}, {2 * side} 0, {side} {-side}, 0 0"),
    points("0 0, {2 * side} 0, {side} {side}, 0 0"),
    points("0 0, {side} 0, 0 0, {side} 0"),
  )

  expect merged(crawl(corners)).filter(hole => corners.has(hole)) == corners
}

test "a right angle on a slope keeps its tip" {
  side = points("-6 5, -6 4, -5 4, -4 3, -3 2, -2 2, -2 1, -1 1, 0 0")
  other_side = points("1 1, 1 2, 2 2, 2 3, 3 4, 4 5, 4 6")
  expect merged(side + other_side) == points("-6 5, 0 0, 4 6")
}

test "a line that doubles back keeps its second corner" {
  way_in = points("0 0, -1 -2, -3 -4, -4 -7, -6 -9, -7 -11")
  way_back = points("-5 -9, -2 -8, 0 -6")
  way_out = points("1 -9, 3 -11, 4 -14, 5 -17")
  kept = merged(way_in + way_back + way_out)
  expect kept.has(Point(-7, -11)) and kept.has(Point(0, -6))
}

test "a corner is kept just after a step back over the same holes" {
  way_in = points("0 0, 2 3, 4 6, 6 9, 8 12, 10 15")
  way_back = points("8 12, 6 9")
  way_out = points("8 12, 11 14, 13 17, 16 14, 19 12, 22 9")
  expect merged(way_in + way_back + way_out).has(Point(13, 17))
}

test "a step back of the minimum or more doesn't cost the line its next corner" {
  (side, back, forward) = (each(8..16), each(4..8), each(6..12))
  x = side - back + forward
  run = crawl(points("0 0, {side} 0, {side - back} 0, {x} 0, {x} 9"))
  expect merged(run).has(Point(x, 0))
}

test "the stem of a T starts on its bar" {
  bar = points("0 0, 3 0, 6 0, 9 0, 12 0, 15 0, 12 0, 9 0")
  stem = points("9 3, 9 6, 9 9")
  expect merged(bar + stem).last_items(3) == points("15 0, 9 0, 9 9")
}

test "a right angle or a sharper one keeps its tip, at every slope" {
  (shortest, angle, stitch) = (each(3, 4, 7), each(20, 45, 70, 90, -90), each(0.5, 1.0, 1.4, 2.5))
  for slope in 0..360 {
    // The first side's length sets where in a cluster the tip falls.
    for side in 2 * shortest..3 * shortest {
      corners = [polar(side, slope), tip, polar(2 * shortest + slope % 7, slope + angle)]
      expect merged(shrunken(corners, stitch), shortest).has(tip)
    }
  }
}

// Stitches of under a unit can round to a flat tip, whose two holes are equally sharp. At a blunt
// corner, or with a minimum of 2, rounding can even make the next hole the sharper one.
test "where rounding blurs a tip, it or the hole beside it is kept" {
  (shortest, angle, stitch) = (each(2, 3, 4, 7), each(20, 70, 90, 120), each(0.7, 0.8, 1.0, 2.5))
  for slope in 0..360 {
    corners = [polar(2 * shortest + slope % 7, slope), tip, polar(3 * shortest, slope + angle)]
    expect merged(shrunken(corners, stitch), shortest).any(hole => hole.squared_distance(tip) <= 2)
  }
}

test "small squares, triangles and stairs keep every corner, at every slope" {
  (shortest, stitch) = (each(3, 4, 7), each(0.5, 1.0, 1.4, 2.5))
  for x in -3 * shortest..=3 * shortest {
    for y in -3 * shortest..=3 * shortest {
      if 4 * (x * x + y * y) < 9 * shortest * shortest { continue }  // Under 1.5 minimums.

      start: List<Point> = [Point(0, 0), Point(x, y), Point(x - y, x + y)]
      square = start + [Point(-y, x), Point(0, 0)]
      triangle = start + [Point(0, 0)]
      stairs = start + [Point(2 * x - y, x + 2 * y), Point(2 * (x - y), 2 * (x + y))]
      for corners in [square, triangle, stairs] {
        kept = merged(shrunken(corners, stitch), shortest)
        expect kept.filter(hole => corners.has(hole)) == corners
      }
    }
  }
}

test "two corners in a row are both kept, however the line doubles back" {
  (shortest, stitch) = (each(4, 7), each(1.0, 2.5))
  (first_angle, second_angle) = (each(0, 20, 45, 90), each(-90, -45, 45, 90))

  // Unit stitches may leave the second corner by a hole of the first side, which blurs it.
  blur = if stitch == 1.0 and first_angle == 0 { 2 } else { 0 }
  for slope in 0..360 {
    second = polar(shortest * 3 / 2 + 1 + slope % 5, slope)
    away = polar(3 * shortest, slope + 180 + second_angle)
    end = Point(second.x + away.x, second.y + away.y)
    for side in 3 * shortest..4 * shortest {
      corners = [polar(side, slope + first_angle), tip, second, end]
      kept = merged(shrunken(corners, stitch), shortest)
      expect kept.find(tip) is some(at)
        and kept[at..].any(hole => hole.squared_distance(second) <= blur)
    }
  }
}

test "any outline keeps its end, and its right and sharper corners in order" {
  (shortest, stitch) = (each(3, 4, 7), each(1.0, 1.4, 2.0, 2.5, 3.0, 3.6, 5.0))
  blur = if stitch < 2.0 { 2 } else { 0 }
  var rng = random.new(1)
  for _ in 0..10_000 {
    corners = scribble(edit rng, shortest)
    kept = merged(shrunken(corners, stitch), shortest)
    expect kept.last() == corners.last()

    var at = 0
    for i in 1..corners.size - 1 {
      if not corners[i].turns_sharply(corners[i - 1], corners[i + 1]) { continue }

      while at < kept.size and kept[at].squared_distance(corners[i]) > blur { at += 1 }
      expect at < kept.size
    }
  }
}

// The end of a run.

test "a straight line keeps its exact end, at any length and slope" {
  (length, stitch) = (each(5..30), each(1.0, 2.5))
  for slope in 0..360 {
    end = polar(length, slope)
    expect merged(shrunken([Point(0, 0), end], stitch)).last() == end
  }
}

test "rounding near the end of a straight line isn't taken for a corner" {
  run = points("0 0, 0 2, -1 3, -2 4, -2 6, -3 7, -3 9, -4 10, -5 11")
  expect merged(run).last() == Point(-5, 11)
}

test "a corner is kept just before the end of a run" {
  expect merged(points("0 0, 20 0, 20 3")) == points("0 0, 20 0")
}

test "a run only stops short at a turn of a right angle or more, that's 2 or more from its end" {
  side = each(points("0 0, 20 0"), points("0 0, 15 0, 17 0, 20 0"))
  for end in points("20 2, 19 3, 18 0") { expect merged(side + [end]).last() == Point(20, 0) }

  for end in points("21 3, 22 2, 20 1, 19 1") { expect merged(side + [end]).last() == end }
}

test "a run reaches its end just after a step back" {
  way_in = points("0 0, 2 -3, 5 -6, 8 -4, 10 -1, 13 1")
  way_back = points("11 -2, 9 -4")
  way_out = points("11 -1, 14 1, 16 4")
  expect merged(way_in + way_back + way_out).last() == Point(16, 4)
}

test "a straight line reaches its end, wherever it lies between the grid's lines" {
  (shortest, stitch) = (each(3, 4, 7), each(0.7, 1.0, 1.5, 2.0, 2.5, 3.0, 3.5, 5.0))
  (x, y) = each((0.0, 0.0), (0.4, 0.1), (0.5, 0.5))
  for slope in 0..360 {
    angle = F64(slope).to_radians()
    for length in shortest + 2..5 * shortest {
      run = spacing(F64(length), stitch)
        .map(along => rounded(x + along * angle.cos(), y + along * angle.sin()))
      expect merged(run, shortest).last() == run.last()
    }
  }
}

test "a ring of radius 5 or more is closed, wherever it starts" {
  (shortest, stitch) = (each(2, 3, 4, 7), each(0.7, 1.0, 1.5, 2.0, 2.5, 3.0, 3.5, 4.0, 5.0))
  (x, y) = each((0.0, 0.0), (0.4, 0.1), (0.5, 0.5))
  for size in [5.0, 5.5, 6.0, 7.0, 8.0, 12.0, 20.0] {
    radius = size * F64(max(shortest, 4)) / 4.0
    for start in 0..360 {
      ring = spacing(radius * F64(360).to_radians(), stitch).map(along => {
        angle = F64(start).to_radians() + along / radius
        rounded(x + radius * angle.cos(), y + radius * angle.sin())
      })

      expect merged(ring, shortest).last() == ring.last()
    }
  }
}
