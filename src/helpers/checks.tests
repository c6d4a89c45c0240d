// Checks that read the output as a machine would, with their own arithmetic.
import ../grid { Point }
import ../limits { Limits }
import ../moves { Move }
import ./notation { destination }
import ./running { clean }

// Rounding to the grid moves a hole by up to half a unit each way.
pub const rounding = 0.71

pub fn distance(a: Point, b: Point) -> F64 { F64((a.x - b.x).pow(2) + (a.y - b.y).pow(2)).sqrt() }

// To the nearest part of a straight stitch. A whole distance comes out exactly.
pub fn distance_to_line(hole: Point, from: Point, to: Point) -> F64 {
  (x, y) = (hole.x - from.x, hole.y - from.y)
  (width, height) = (to.x - from.x, to.y - from.y)
  along = x * width + y * height
  if along <= 0 { return distance(hole, from) }
  if along >= width * width + height * height { return distance(hole, to) }

  F64((x * height - y * width).abs()) / distance(from, to)
}

expect distance_to_line(Point(5, 3), Point(0, 0), Point(10, 0)) == 3.0
expect distance_to_line(Point(12, 0), Point(0, 0), Point(10, 0)) == 2.0
expect distance_to_line(Point(3, 4), Point(0, 0), Point(0, 0)) == 5.0

// A hole of the output. The locks' holes are only listed beside the one that they secure.
pub data Hole {
  at: Point,
  position: Int,        // Among all of the output's holes.
  from: Point? = none,  // The hole before it on the same thread.
  by_jump: Bool = false,
  opening_lock: List<Point> = [],
  closing_lock: List<Point> = [],
}

// The two ends of the stitch that makes this hole, which are the same if a jump leads to it.
pub fn Hole.line(self) -> (Point, Point) {
  (if @by_jump { @at } else { @from else @at }, @at)
}

pub fn holes_of(output: [Move], limits: Limits) -> List<Hole> {
  var holes = List<Hole>(), thread = List<Hole>(), position = 0
  for i, move in output {
    if move is :stitch(at) {
      thread.push(Hole {
        at,
        position,
        from: thread.last()?.at,
        by_jump: output[i - 1] is :jump(_),
      })

      position += 1
    }

    if move is :cut {
      places = thread.map(hole => hole.at)
      start = 1 + check_lock(places, limits)
      end = places.size - check_lock(places.reversed(), limits)
      holes.push(Hole { ..thread[0], opening_lock: places[1..start] })
      holes.extend(thread[start..end])
      holes[holes.size - 1].closing_lock = places[end..]
      thread.clear()
    }
  }

  holes
}

// Returns the number of stitches in the lock that these holes have to start with.
fn check_lock(holes: [Point], limits: Limits) -> Int {
  count = if holes[2] == holes[0] { 2 } else { 4 }
  expect holes[count] == holes[0]
  for i in 0..count {
    expect 0.0 < distance(holes[i], holes[i + 1]) <= F64(limits.lock_stitch)
  }

  count
}

pub fn check_machine_rules(output: [Move], limits: Limits) {
  var at: Point? = none, holes = List<Point>()
  for move in output {
    match move {
      :stitch(to) => {
        expect at is some(from) and distance(from, to) <= F64(limits.max_stitch)
        if holes.last() is some(hole) { expect distance(hole, to) <= F64(limits.max_stitch) }
        holes.push(to)
      }
      :jump(to) => if holes.last() is some(hole) {
        expect distance(hole, to) <= F64(limits.max_jump)
      }
      :color(_) => { expect holes.is_empty() }
      :cut => {
        expect check_lock(holes, limits) + check_lock(holes.reversed(), limits) < holes.size
        holes.clear()
      }
    }

    at = destination(move) else at
  }

  expect holes.is_empty()
}

pub fn check_safety(design: [Move], limits: Limits) {
  output = clean(design, limits)
  check_machine_rules(output, limits)
  expect output.filter(move => move is :color(_)) == design.filter(move => move is :color(_))
  expect output.filter_map(destination).last() == design.filter_map(destination).last()
}

pub fn check_nothing_is_tiny(design: [Move], limits: Limits) {
  shortest = F64(limits.min_stitch)
  holes = holes_of(clean(design, limits), limits)
  for hole in holes {
    if hole.from is some(from) { expect distance(from, hole.at) >= shortest }

    var from = hole.at
    for to in hole.opening_lock + hole.closing_lock {
      expect distance(from, to) >= min(shortest, F64(limits.lock_stitch - 2))
      from = to
    }
  }
}
