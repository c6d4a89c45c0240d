import ./limits { defaults }

fn clean(design: [Move], limits: Limits) -> List<Move> {
  var cleaner = Cleaner(limits), output = List<Move>()
  for move in design { output.append(cleaner.add(move)) }
  output + cleaner.finish()
}

// Cleans moves that are separated by commas, where "3 4" is short for "stitch 3 4".
fn cleaned(design: Str, limits: Limits = defaults) -> Text {
  parsed = design.split_text(", ").filter_map(line => {
    moves.parse(if line[0].is_letter() { "{line}" } else { "stitch {line}" })
  })

  clean(parsed, limits).map(move => move.line().replace("stitch ", "")).join(", ")
}

// A stitch from 0 0 to 14 0, with its locks and its cut.
const first_thread = "jump 0 0, 0 0, 7 0, 14 0, 7 0, 0 0, 14 0, 7 0, 0 0, 7 0, 14 0, cut"

test "a design starts with a lock, and ends with a lock and a cut" {
  expect cleaned(each("0 0, 14 0", "jump 0 0, 14 0", "jump 0 0, 0 0, 14 0")) == first_thread
}

test "a long jump gains a cut, with a lock on each side" {
  expect cleaned("0 0, 14 0, jump 90 0, 90 14")
    == "{first_thread}, jump 90 0, 90 0, 90 7, 90 14, 90 7, 90 0, "
      + "90 14, 90 7, 90 0, 90 7, 90 14, cut"
}

test "a color change gains a cut, and the new thread starts where the old one ended" {
  expect cleaned("0 0, 14 0, color gold, 14 14")
    == "{first_thread}, color gold, 14 0, 14 7, 14 14, 14 7, 14 0, "
      + "14 14, 14 7, 14 0, 14 7, 14 14, cut"
}

test "the design's own cut is locked, and one with no thread to cut is dropped" {
  expect cleaned("cut, 0 0, 14 0, cut, cut, jump 50 50, cut") == "{first_thread}, jump 50 50"
}

test "a lone hole is locked on both sides" {
  expect cleaned("0 0") == "jump 0 0, 0 0, 4 0, 8 0, 4 0, 0 0, 4 0, 8 0, 4 0, 0 0, cut"
}

test "a color is kept even if it repeats or sews nothing" {
  expect cleaned("color red, color red, color navy") == "color red, color red, color navy"
}
