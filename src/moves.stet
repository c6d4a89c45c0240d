// The moves of a stitch stream, and the line of text for each.
import ./grid { Coordinate, Point }

pub type Move =
  | stitch(Point)  // Sews from where the needle is, and makes a hole here.
  | jump(Point)    // Goes here without sewing.
  | color(Text)
  | cut

pub table Problem | message: LogLine {
  not_utf8        | "the line isn't UTF-8"
  bad_line_break  | "lines must end with LF or CR LF"
  unknown_move    | "expected stitch X Y, jump X Y, color NAME or cut"
  bad_coordinate  | "X and Y must be whole numbers from -1000000 to 1000000"
}

// Returns none for a blank line or a comment.
pub fn parse(line: [u8]) -> Move? {
  text = (line.utf8() else fail Problem.not_utf8).trim()
  if text.chars.any(is_other_line_break) { fail Problem.bad_line_break }
  if text.is_empty() or text.starts_with("#") { return none }

  match text.words().list() {
    ["stitch", x, y] => :stitch(Point(parse_coordinate(x), parse_coordinate(y)))
    ["jump", x, y] => :jump(Point(parse_coordinate(x), parse_coordinate(y)))
    ["color", _, ..] => :color(text.trim_prefix("color").trim())
    ["cut"] => :cut
    else => fail Problem.unknown_move
  }
}

// The moves after one of these would be taken for part of a comment, or of a color's name.
fn is_other_line_break(char: Char) -> Bool {
  char is '\r' | '\u{b}' | '\u{c}' | '\u{85}' | '\u{2028}' | '\u{2029}'
}

fn parse_coordinate(word: Str) -> Coordinate {
  number = word.to_int() else fail Problem.bad_coordinate
  Coordinate.of(number) else fail Problem.bad_coordinate
}

pub fn Move.line(self) -> Text {
  match self {
    :stitch(to) => "stitch {to.x} {to.y}"
    :jump(to) => "jump {to.x} {to.y}"
    :color(name) => "color {name}"
    :cut => "cut"
  }
}
