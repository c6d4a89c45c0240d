import ./limits { defaults }

fn clean(design: [Move], limits: Limits) -> List<Move> {
  var cleaner = Cleaner(limits), output = List<Move>()
  for move in design { output.append(cleaner.add(move)) }
  output + cleaner.finish()
}

// Cleans moves that are separated by commas, where "3 4" is short for "stitch 3 4".
fn cleaned(design: Str, limits: Limits = defaults) -> Text {
  parsed = design.split_text(", ").filter_map(line => {
    moves.parse(if line[0].is_letter() { "{line}" } else { "stitch {line}" })
  })

  clean(parsed, limits).map(move => move.line().replace("stitch ", "")).join(", ")
}

// A stitch from 0 0 to 14 0, with its locks and its cut.
const first_thread = "jump 0 0, 0 0, 7 0, 14 0, 7 0, 0 0, 14 0, 7 0, 0 0, 7 0, 14 0, cut"

test "a design starts with a lock, and ends with a lock and a cut" {
  expect cleaned(each("0 0, 14 0", "jump 0 0, 14 0", "jump 0 0, 0 0, 14 0")) == first_thread
}

test "a long jump gains a cut, with a lock on each side" {
  expect cleaned("0 0, 14 0, jump 90 0, 90 14")
    == "{first_thread}, jump 90 0, 90 0, 90 7, 90 14, 90 7, 90 0, "
      + "90 14, 90 7, 90 0, 90 7, 90 14, cut"
}

test "a color change gains a cut, and the new thread starts where the old one ended" {
  expect cleaned("0 0, 14 0, color gold, 14 14", Limits { ..defaults, max_nudge: 0 })
    == "{first_thread}, color gold, 14 0, 14 7, 14 14, 14 7, 14 0, "
      + "14 14, 14 7, 14 0, 14 7, 14 14, cut"
}

test "the design's own cut is locked, and one with no thread to cut is dropped" {
  expect cleaned("cut, 0 0, 14 0, cut, cut, jump 50 50, cut") == "{first_thread}, jump 50 50"
}

test "a lone hole is locked on both sides" {
  expect cleaned("0 0") == "jump 0 0, 0 0, 4 0, 8 0, 4 0, 0 0, 4 0, 8 0, 4 0, 0 0, cut"
}

test "a color is kept even if it repeats or sews nothing" {
  expect cleaned("color red, color red, color navy") == "color red, color red, color navy"
}

test "a short jump keeps its thread" {
  expect cleaned("0 0, 14 0, jump 44 0, 58 0").contains(", 14 0, jump 44 0, 44 0, 58 0, ")
  expect cleaned("0 0, 14 0, jump 45 0, 58 0").starts_with("{first_thread}, jump 45 0, ")
}

test "short jumps that add up to a long one are cut where the sewing stopped" {
  expect cleaned("0 0, 14 0, jump 34 0, jump 54 0, jump 15 0")
    == "{first_thread}, jump 34 0, jump 54 0, jump 15 0"
}

test "a cut after a short jump is made where the sewing stopped" {
  expect cleaned("0 0, 14 0, jump 20 0, color red") == "{first_thread}, jump 20 0, color red"
}

test "tiny jumps are merged as tiny stitches are" {
  expect cleaned("0 0, jump 1 0, 1 0, jump 2 1, 2 0, 14 0") == first_thread
}

test "after a tiny last stitch, the lock follows the stitch before it" {
  expect cleaned("0 0, 20 0, 20 3").ends_with(", 20 0, 20 3, 15 2, 10 2, 15 2, 20 3, cut")
}

test "the middle of a star is eased, and its points stay" {
  tips = [Point(40, 0), Point(0, 40), Point(-40, 0), Point(0, -40), Point(30, 30), Point(-30, -30)]
  star = tips.flat_map(tip => [Move.stitch(Point(0, 0)), Move.stitch(tip)])
  output = clean(star, defaults)

  // Two of these are the first hole and its lock.
  expect output.count(move => move == :stitch(Point(0, 0))) == 3
  expect tips.all(tip => output.has(:stitch(tip)))
}

test "a thread that starts in a crowded spot is eased, along with its lock" {
  expect cleaned("0 0, 14 0, color gold, 14 14")
    .starts_with("{first_thread}, color gold, jump 13 -2, 13 -2, 13 3, 14 9, 13 3, 13 -2, 14 14, ")
}

test "after a thread ends in an eased hole, the needle returns to the design's position" {
  expect cleaned("0 0, 14 0, jump 14 40, 14 0").ends_with(", 13 -2, cut, jump 14 0")
}

test "an outline of short stitches closes exactly" {
  expect cleaned("0 0, 5 0, 5 5, 0 5, 0 0")
    == "jump 0 0, 0 0, 5 0, 0 0, 5 0, 5 5, 0 5, 0 0, 0 5, 0 0, cut"
}

test "locks don't stray along a short jump between two lone holes" {
  expect cleaned("0 0, jump 22 2, 22 2")
    == "jump 0 0, 0 0, 4 0, 8 0, 4 0, 0 0, jump 22 2, 22 2, 18 2, 14 2, 18 2, 22 2, cut"
}

test "the locks of a short diagonal have no tiny stitch" {
  expect cleaned("0 0, 5 5") == "jump 0 0, 0 0, 3 3, 0 0, 5 5, 2 2, 5 5, cut"
}

// Generated designs mix tiny moves with long ones, so that clusters and short jumps are common.
type Twitch = Int where -5 <= it <= 5
type Small = Int where 0 <= it <= 6
type Offset = tiny(Twitch, Twitch) | long(i8, i8)
type Step = stitches(List<Offset>) | jump(Offset) | color(Bool) | cut

fn moved(from: Point, offset: Offset) -> Point {
  match offset {
    :tiny(x, y) => Point(from.x + x, from.y + y)
    :long(x, y) => Point(from.x + x, from.y + y)
  }
}

fn design_of(steps: [Step]) -> List<Move> {
  var design = List<Move>(), at = Point(0, 0)
  for step in steps {
    match step {
      :stitches(offsets) => for offset in offsets {
        at = moved(at, offset)
        design.push(:stitch(at))
      }
      :jump(offset) => {
        at = moved(at, offset)
        design.push(:jump(at))
      }
      :color(is_red) => design.push(:color(if is_red { "red" } else { "navy" }))
      :cut => design.push(:cut)
    }
  }

  design
}

data Choices {
  min: Small,
  stitch: Small,
  lock: Small,
  jump: Small,
  radius: Small,
  holes: Small,
  nudge: Small,
}

fn Choices.limits(self) -> Limits {
  min_stitch = 1 + @min
  max_stitch = 2 * min_stitch + 2 + @stitch * @stitch
  Limits {
    min_stitch,
    max_stitch,
    lock_stitch: min(2 + @lock, max_stitch),
    max_jump: min(@jump * @jump, max_stitch),
    crowd_radius: @radius,
    crowd_holes: 1 + @holes,
    max_nudge: @nudge,
  }
}

// These checks read the output as a machine would, with their own arithmetic.
fn distance(a: Point, b: Point) -> F64 { F64((a.x - b.x).pow(2) + (a.y - b.y).pow(2)).sqrt() }

fn destination(move: Move) -> Point? {
  match move {
    :stitch(to) | :jump(to) => to
    :color(_) | :cut => none
  }
}

// Returns the number of stitches in the lock that these holes have to start with.
fn check_lock(holes: [Point], limits: Limits) -> Int {
  count = if holes[2] == holes[0] { 2 } else { 4 }
  expect holes[count] == holes[0]
  for i in 0..count {
    expect 0.0 < distance(holes[i], holes[i + 1]) <= F64(limits.lock_stitch)
  }

  count
}

fn check_machine_rules(output: [Move], limits: Limits) {
  var at: Point? = none, holes = List<Point>()
  for move in output {
    match move {
      :stitch(to) => {
        expect at is some(from) and distance(from, to) <= F64(limits.max_stitch)
        if holes.last() is some(hole) { expect distance(hole, to) <= F64(limits.max_stitch) }
        holes.push(to)
      }
      :jump(to) => if holes.last() is some(hole) {
        expect distance(hole, to) <= F64(limits.max_jump)
      }
      :color(_) => { expect holes.is_empty() }
      :cut => {
        expect check_lock(holes, limits) + check_lock(holes.reversed(), limits) < holes.size
        holes.clear()
      }
    }

    at = destination(move) else at
  }

  expect holes.is_empty()
}

test "any design comes out safe, in its own colors, and ends in place" (
  steps: List<Step>,
  choices: Choices,
) {
  design = design_of(steps)
  limits = each(defaults, choices.limits())
  output = clean(design, limits)
  check_machine_rules(output, limits)
  expect output.filter(move => move is :color(_)) == design.filter(move => move is :color(_))
  expect output.filter_map(destination).last() == design.filter_map(destination).last()
}

// The two ends of each stitch.
fn sewn_lines(stream: [Move]) -> List<(Point, Point)> {
  var lines = List<(Point, Point)>(), at: Point? = none
  for move in stream {
    if move is :stitch(to) { lines.push((at else to, to)) }
    at = destination(move) else at
  }

  lines
}

fn is_near_a_line(hole: Point, lines: [(Point, Point)], reach: Int) -> Bool {
  lines.any(((from, to)) => hole.squared_distance_to_stitch(from, to) <= F64(reach * reach))
}

test "any design keeps its shape: nothing is left out, and nothing strays" (steps: List<Step>) {
  design = design_of(steps)
  (wanted, sewn) = (sewn_lines(design), sewn_lines(clean(design, defaults)))

  // A cluster is under two minimum stitches across, and the hole that's kept may be eased.
  reach = 2 * defaults.min_stitch + defaults.max_nudge
  for (_, hole) in wanted { expect is_near_a_line(hole, sewn, reach) }
  for (_, hole) in sewn { expect is_near_a_line(hole, wanted, reach) }
}
