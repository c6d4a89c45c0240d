test "a move reads back from its line" (to: Point) {
  move = each(Move.stitch(to), Move.jump(to), Move.color("royal blue"), Move.cut)
  expect parse(move.line()) == move
}

test "spacing is free, and blank lines and comments hold no move" {
  expect parse("  stitch\t+3   -4 ") == Move.stitch(Point(3, -4))
  expect parse(each("", " \t", "# the shield")) is none
  expect parse("color #ffd700") == Move.color("#ffd700")
}

test "a line that isn't a move is refused" {
  line = each("sew 1 2", "stitch 1", "jump 1 2 3", "color", "colorful red", "cut 1")
  expect parse(line) fails Problem.unknown_move
  expect parse([0xff]) fails Problem.not_utf8
}

test "a position off the grid is refused" {
  word = each("1.5", "x", "1000001", "-1000001", "99999999999999999999")
  expect parse("stitch 0 {word}") fails Problem.bad_coordinate
  expect parse("jump {word} 0") fails Problem.bad_coordinate
}

test "no move can hide behind another kind of line break" (first: Move, words: Text, hidden: Move) {
  start = each(first.line(), "color red{words}", "#{words}")
  line_break = each("\r", "\u{b}", "\u{c}", "\u{85}", "\u{2028}", "\u{2029}")
  expect parse("{start}{line_break}{hidden.line()}") fails _
}
