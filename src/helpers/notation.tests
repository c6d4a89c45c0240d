// How the tests write designs and holes: "0 0, 3 4, jump 9 9, cut", where "3 4" is "stitch 3 4".
import ../grid { Point }
import ../moves { Move }

pub fn parsed(design: Str) -> List<Move> {
  design.split_text(", ").filter_map(line => {
    moves.parse(if line[0].is_letter() { "{line}" } else { "stitch {line}" })
  })
}

pub fn spelled(design: [Move]) -> Text {
  design.map(move => move.line().replace("stitch ", "")).join(", ")
}

// The holes of a run of stitches.
pub fn points(run: Str) -> List<Point> { parsed(run).filter_map(destination) }

pub fn destination(move: Move) -> Point? {
  match move {
    :stitch(to) | :jump(to) => to
    :color(_) | :cut => none
  }
}

expect points("0 0, 3 -4") == [Point(0, 0), Point(3, -4)]

// A stitch from 0 0 to 14 0, with its locks and its cut.
pub const first_thread = "jump 0 0, 0 0, 7 0, 14 0, 7 0, 0 0, 14 0, 7 0, 0 0, 7 0, 14 0, cut"
