// Thinning as NOTES.md words it, on a whole run at once and with its own arithmetic.
import random
import ./grid { Point }

pub data Row { number: Int, start: Point, holes: List<Point>, is_plain: Bool }

pub fn Row.end(self) -> Point { @holes[@holes.size - 1] }

// Whether this row keeps the cloth from showing at the end of a dropped one.
pub fn Row.covers(self, end: Point, gap: Int) -> Bool {
  near_line(end, @start, @end(), gap) and (near(end, @start, 3 * gap) or near(end, @end(), 3 * gap))
}

// Returns the rows that are kept, and those that are dropped.
pub fn split_rows(run: [Point], gap: Int, shortest: Int) -> (List<Row>, List<Row>) {
  var rows = rows_of(run), dropped = List<Row>(), first = 0
  while first + 5 <= rows.size {
    if should_drop(rows[first..first + 5], gap, shortest) and keeps_edges(rows, first, dropped) {
      dropped.extend(rows[first + 1..first + 3])
      rows[first + 3].start = rows[first].end()
      rows.remove_range(first + 1, first + 3)
    } else {
      first += 1
    }
  }

  (rows, dropped)
}

fn rows_of(run: [Point]) -> List<Row> {
  var rows = List<Row>(), start = 0
  for i in 1..run.size {
    if i + 1 < run.size and dot(run[i], run[i - 1], run[i + 1]) <= 0 { continue }

    holes = run[start + 1..i + 1]
    is_plain = run[start] != run[i]
      and holes.size <= 100
      and holes.all(hole => near_segment(hole, run[start], run[i], 2))
    rows.push(Row { number: rows.size, start: run[start], holes, is_plain })
    start = i
  }

  rows
}

fn should_drop(five: [Row], gap: Int, shortest: Int) -> Bool {
  a = five[0].start
  [b, c, d, e, f] = five.map(row => row.end()) else panic("there are five rows")
  next = five[3].holes[0]
  five.all(row => row.is_plain and near_line(row.end(), a, b, gap))
    and [(c, a), (e, a), (d, b), (f, b)].all(((end, other)) => near(end, other, 3 * gap))
    and near_segment(c, a, e, 2)
    and near_segment(d, b, f, 2)
    and dot(b, next, next) >= shortest * shortest
}

// Every end that's been dropped between A and E is near AE, and likewise for B and F.
fn keeps_edges(rows: [Row], first: Int, dropped: [Row]) -> Bool {
  [first, first + 1].all(at => {
    (from, to) = (rows.get(at - 1)?.number else -1, rows[at + 3].number)
    dropped
      .filter(gone => from < gone.number < to and gone.number % 2 == to % 2)
      .all(gone => near_segment(gone.end(), rows[at].start, rows[at + 3].end(), 2))
  })
}

// The dot product of the two ways from `origin`.
fn dot(origin: Point, a: Point, b: Point) -> Int {
  (a.x - origin.x) * (b.x - origin.x) + (a.y - origin.y) * (b.y - origin.y)
}

fn near(a: Point, b: Point, reach: Int) -> Bool { dot(a, b, b) <= reach * reach }

// This goes by Pythagoras, where the code goes by a cross product.
fn near_line(hole: Point, a: Point, b: Point, reach: Int) -> Bool {
  a != b and (dot(a, hole, hole) - reach * reach) * dot(a, b, b) <= dot(a, hole, b).pow(2)
}

fn near_segment(hole: Point, a: Point, b: Point, reach: Int) -> Bool {
  near(hole, a, reach)
    or near(hole, b, reach)
    or (0 <= dot(a, hole, b) <= dot(a, b, b) and near_line(hole, a, b, reach))
}

pub type Few = Int where 0 <= it <= 3

// A satin or a fill with ragged rows, since holes at random would hardly ever be thinned.
pub data Patch { across: (i8, i8), step: (Few, Few), inner_holes: Few, noise: Few, seed: u32 }

// Its holes, leaving out any that would make a tiny stitch.
pub fn Patch.run(self, shortest: Int) -> List<Point> {
  var rng = random.new(@seed), run: List<Point> = [Point(0, 0)]
  for row in 0..40 {
    count = 1 + rng.below(@inner_holes + 1)
    for i in 1..=count {
      part = if row % 2 == 0 { i } else { count - i }
      hole = Point(
        Int(@across.0) * part / count + @step.0 * row / 2 + rng.below(2 * @noise + 1),
        Int(@across.1) * part / count + @step.1 * row / 2 + rng.below(2 * @noise + 1),
      )

      if dot(run[run.size - 1], hole, hole) >= shortest * shortest { run.push(hole) }
    }
  }

  run
}
