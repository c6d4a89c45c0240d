import ./helpers/checks { distance_to_line }
import ./helpers/notation { points }
import ./thin_model { Patch }

fn thin_and_count(run: [Point], gap: RowGap, shortest: Minimum) -> (List<Point>, Tally) {
  var thinner = Thinner(run[0], gap, shortest), kept: List<Point> = [run[0]]
  for hole in run[1..] {
    kept.append(thinner.add(hole))
    expect thinner.held.size <= 501
  }

  kept.append(thinner.finish())
  (kept, thinner.tally)
}

fn thin(run: [Point], gap: RowGap, shortest: Minimum = 4) -> List<Point> {
  thin_and_count(run, gap, shortest).0
}

fn stays(run: Str, gap: RowGap, shortest: Minimum = 4) -> Bool {
  thin(points(run), gap, shortest) == points(run)
}

test "rows are dropped beside the same first row until the gap is used up" {
  satin = "0 0, 1 20, 2 0, 3 20, 4 0, 5 20, 6 0, 7 20"
  expect stays(satin, 3)
  expect thin(points(satin), 4) == points("0 0, 1 20, 4 0, 5 20, 6 0, 7 20")
  expect thin(points(satin), 6) == points("0 0, 1 20, 6 0, 7 20")
}

test "fewer than five rows are kept" {
  expect stays(each("0 0", "0 0, 1 20", "0 0, 1 20, 2 0, 3 20, 4 0"), 100)
}

test "an edge may slant by up to three times the gap" {
  expect thin(points("0 0, 0 40, 0 6, 0 46, 0 12, 0 52"), 4) == points("0 0, 0 40, 0 12, 0 52")
  expect stays("0 0, 0 40, 0 6, 0 46, 1 12, 0 52", 4)
  expect stays("0 0, 0 40, 0 6, 0 46, 0 12, 1 52", 4)
}

test "a point or a notch in either edge is kept" {
  expect thin(points("0 0, 0 20, 2 -2, 2 18, 4 0, 4 20"), 4) == points("0 0, 0 20, 4 0, 4 20")
  middle = each("2 -3, 2 20", "2 3, 2 20", "2 0, 2 23", "2 0, 2 17")
  expect stays("0 0, 0 20, {middle}, 4 0, 4 20", 4)
}

test "a drop never leaves a tiny stitch" {
  fill = "0 0, 0 20, 1 0, 1 22, 0 17, 2 0, 2 22"
  expect thin(points(fill), 4, shortest: 3) == points("0 0, 0 20, 0 17, 2 0, 2 22")
  expect stays(fill, 4, shortest: 4)
}

// Rows that go to and fro, each a unit further on, with this many stitches in each.
fn fill(stitches: [Int]) -> List<Point> {
  var run: List<Point> = [Point(0, 0)]
  for row, count in stitches {
    for i in 1..=count {
      along = 2000 * i / count
      run.push(Point(if row % 2 == 0 { along } else { 2000 - along }, row))
    }
  }

  run
}

test "each of the five rows may have 100 stitches, and no more" {
  var stitches = [1; 5]
  count = each(100, 101, 102, 200, 201)
  stitches[each(0..5)] = count
  run = fill(stitches)
  expect (thin(run, 5) == run) == (count > 100)
}

test "each of the five rows has to be straight" {
  var run = fill([2; 5])
  expect thin(run, 5).size == run.size - 4
  run[2 * each(0..5) + 1].y += 3
  expect thin(run, 5) == run
}

test "a row that ends where it starts isn't plain" {
  open = "0 0, 0 6, 0 0, 0 6, 0 0, 0 1, 1 1, 1 0"
  expect thin(points(open), 4, shortest: 1) == points("0 0, 0 6, 0 0, 0 1, 1 1, 1 0")
  expect stays("{open}, 0 0", 4, shortest: 1)
}

test "thinning goes on after a row that's too long" {
  run = fill([450, 100, 100, 100, 100, 100])
  expect thin(run, 5) == run[..551] + run[751..]
}

test "a row stays plain when its new start bends it" {
  // From 0 40, the row through 5 30 is no longer straight.
  expect thin(points("0 0, 0 40, 2 0, 5 40, 5 30, 5 0, 6 40, 7 0, 8 40"), 8)
    == points("0 0, 0 40, 7 0, 8 40")
}

test "nothing is dropped beside a row whose new start is also its end" {
  rest = "15 0, 10 0, 20 2, 15 1, 30 4, 25 3"
  expect thin(points("-9 0, 10 0, 5 0, 20 0, {rest}"), 7) == points("-9 0, 10 0, {rest}")
}

test "a row or a run of any length is held a short stretch at a time" {
  line = List.filled_by(2000, i => Point(4 * i, 0))
  expect thin(line, 5) == line

  on_the_spot = List.filled_by(2000, i => Point(i % 2 * 20, 0))
  expect thin(on_the_spot, 5) == on_the_spot[..4]
}

test "rows that share a spot don't fill the memory with their dropped ends" {
  var thinner = Thinner(Point(0, 0), 5, 4)
  for i in 1..10_000 { expect thinner.add(Point(i % 2 * 20, i / 2 % 3)).is_empty() }
  expect thinner.dropped_from_edge_a.size == 3 and thinner.dropped_from_edge_b.size == 3
}

type SmallGap = Int where 1 <= it <= 12

test "any patch is thinned and counted as the slow model says, and is never bared" (
  patch: Patch,
  gap: SmallGap,
) {
  shortest = each(1, 4)
  run = patch.run(shortest)
  (kept, dropped) = thin_model.split_rows(run, gap, shortest)
  (holes, tally) = thin_and_count(run, gap, shortest)
  expect holes == [run[0]] + kept.flat_map(row => row.holes) and holes.last() == run.last()
  expect tally == Tally { rows: dropped.size, holes: dropped.sum(row => row.holes.size) }
  for gone in dropped {
    expect kept.any(row => row.covers(gone.start, gap) and row.covers(gone.end(), gap))
  }
}

test "in any patch, a dropped end is within 2 of the edge that's left" (
  patch: Patch,
  gap: SmallGap,
) {
  run = patch.run(4)
  (kept, dropped) = thin_model.split_rows(run, gap, 4)
  expect thin(run, gap) == [run[0]] + kept.flat_map(row => row.holes)
  for gone in dropped {
    edge = kept.filter(row => row.number % 2 == gone.number % 2)
    before = edge.last_where(row => row.number < gone.number)?.end() else run[0]
    expect edge.first_where(row => row.number > gone.number) is some(after)
      and distance_to_line(gone.end(), before, after.end()) <= 2.0
  }
}
