fn points(pairs: [(i16, i16)]) -> List<Point> { pairs.map(((x, y)) => Point(x, y)) }

fn merged(run: [Point], shortest: Length = 4) -> List<Point> {
  var merger = Merger(run[0], shortest), kept: List<Point> = [run[0]]
  for hole in run[1..] {
    if merger.add(hole) is some(settled) { kept.push(settled) }
  }

  kept + merger.finish()
}

// Joins the corners with stitches of one grid step.
fn crawl(corners: [Point]) -> List<Point> {
  var at = corners[0], run: List<Point> = [at]
  for corner in corners {
    while at != corner {
      at = Point(at.x + (corner.x - at.x).sign(), at.y + (corner.y - at.y).sign())
      run.push(at)
    }
  }

  run
}

test "tiny stitches on a line are merged, and its ends stay" {
  expect merged(crawl(points([(0, 0), (14, 0)]))) == points([(0, 0), (4, 0), (8, 0), (14, 0)])
}

test "stitches of the minimum length or more are left alone" {
  run = points([(0, 0), (4, 0), (8, 0), (8, 4), (8, 0), (50, 0)])
  expect merged(run) == run
}

test "a knot of tiny stitches becomes one hole" {
  run = points([(0, 0), (20, 0), (21, 1), (20, 1), (21, -1), (20, 0), (20, 0), (40, 0)])
  expect merged(run) == points([(0, 0), (20, 0), (40, 0)])
}

test "a corner is kept, whichever end of a tiny stitch it's at" {
  expected = points([(0, 0), (22, 0), (22, 20)])
  expect merged(points([(0, 0), (20, 0), (22, 0), (22, 20)])) == expected
  expect merged(points([(0, 0), (22, 0), (22, 2), (22, 20)])) == expected
}

test "a corner is kept just before the end of a run" {
  run = points([(0, 0), (20, 0), (20, 3)])
  expect merged(run) == run
}

test "shapes of tiny stitches keep every corner, at any size" {
  side = i16(each(6..40))
  corners = each(
    points([(0, 0), (side, 0), (side, side), (0, side), (0, 0)]),
    points([(0, 0), (side, side), (2 * side, 0), (side, -side), (0, 0)]),
    points([(0, 0), (2 * side, 0), (side, side), (0, 0)]),
    points([(0, 0), (side, 0), (0, 0), (side, 0)]),
  )

  expect merged(crawl(corners)).filter(hole => corners.has(hole)) == corners
}

test "a needle that dithers for a long time doesn't fill the memory" {
  var merger = Merger(Point(0, 0), 4)
  for i in 0..10_000 { expect merger.add(Point(20 + i % 3, i % 2)) is none }
  expect merger.cluster?.others.size == 6
}

type Twitch = Int where -4 <= it <= 4

test "merging keeps the ends, and leaves no tiny stitch but the last" (steps: [(Twitch, Twitch)]) {
  shortest = each(1, 2, 4, 7)
  var at = Point(0, 0), run: List<Point> = [at]
  for (x, y) in steps {
    at = Point(at.x + x, at.y + y)
    run.push(at)
  }

  kept = merged(run, shortest)
  expect kept.last() == at and kept.all(hole => run.has(hole))
  expect run.all(hole => kept.any(near => near.is_closer_than(2 * shortest, hole)))
  for i in 1..kept.size - 1 { expect not kept[i].is_closer_than(shortest, kept[i - 1]) }
}
