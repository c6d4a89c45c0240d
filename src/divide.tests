test "a stitch is divided only if it's over the limit" {
  expect divide(Point(0, 0), Point(30, 40), 50) == [Point(30, 40)]
  expect divide(Point(0, 0), Point(30, 40), 49) == [Point(15, 20), Point(30, 40)]
}

test "the remainder is spread along the stitch" {
  expect divide(Point(0, 0), Point(-100, 1), 40) == [Point(-33, 0), Point(-67, 1), Point(-100, 1)]
}

test "rounding doesn't stretch a piece over the limit" {
  // Two exact halves would be 4.95 long, but on the grid one of them would be 5.66.
  expect divide(Point(0, 0), Point(7, 7), 5) == [Point(2, 2), Point(5, 5), Point(7, 7)]
}

test "the pieces are short, stay on the line and end at its end" (x: i16, y: i16, extra: u8) {
  longest = Int(extra) + 2
  ends = divide(Point(0, 0), Point(x, y), longest)
  var last = Point(0, 0)
  for done, end in ends {
    expect (end.x - last.x).pow(2) + (end.y - last.y).pow(2) <= longest.pow(2)
    expect 2 * (end.x * ends.size - Int(x) * (done + 1)).abs() <= ends.size
    expect 2 * (end.y * ends.size - Int(y) * (done + 1)).abs() <= ends.size
    last = end
  }

  expect last == Point(x, y)
}
