// How --cut-jumps reads and writes cuts.
import ./grid { Point }
import ./helpers/checks { check_machine_rules, holes_of }
import ./helpers/designs { Choices, Offset, Small, Step, Twitch, design_of, stitches }
import ./helpers/notation { destination }
import ./helpers/running { clean, clean_and_count, cleaned }
import ./limits { CutJumps, Limits, defaults }
import ./moves { Move }
import ./thin_model { Patch }

fn cutting_by(cut_jumps: CutJumps) -> Limits { Limits { ..defaults, cut_jumps } }

// A short jump and a stitch. Generated steps seldom have one of these after some sewing.
data Hop { x: Twitch, y: Twitch, stitch: Offset }

fn Hop.steps(self) -> List<Step> { [:jump(:long(i8(6 * @x), i8(@y))), :stitches([@stitch])] }

fn design_with_hops(steps: [Step], hops: [Hop]) -> List<Move> {
  design_of(steps + hops.flat_map(hop => hop.steps()) + steps)
}

// Some short jumps, which often go nowhere, and then what ends them.
data Pause { jumps: List<(Twitch, Twitch)?>, then: Step }

fn Pause.steps(self) -> List<Step> {
  jumps = @jumps.map(offset => Step.jump(:tiny(offset?.0 else 0, offset?.1 else 0)))
  [Step.stitches([:long(20, 0)])] + jumps + [@then] + jumps
}

// Adds a `cut` line wherever the design's last `count` moves were all jumps.
fn design_with_cut_lines(design: [Move], count: CutJumps) -> List<Move> {
  var edited = List<Move>()
  for move in design {
    edited.push(move)
    if edited.last_items(count).count(each => each is :jump(_)) == count { edited.push(:cut) }
  }

  edited
}

// Replaces each `cut` line of a cleaned design with `count` jumps, as someone would by hand.
fn output_for_machine(output: [Move], count: CutJumps) -> List<Move> {
  var edited = List<Move>()
  for i, move in output {
    if move is :cut and output[i - 1] is :stitch(hole) {
      edited.grow_by(count, :jump(hole))
    } else {
      edited.push(move)
    }
  }

  edited
}

// From 2 up, the option does just what editing the design and then the output would.
fn check_cut_jumps(design: [Move], limits: Limits) {
  for cut_jumps in 2..=9 {
    (output, tally) = clean_and_count(design_with_cut_lines(design, cut_jumps), limits)
    expect clean_and_count(design, Limits { ..limits, cut_jumps })
      == (output_for_machine(output, cut_jumps), tally)
  }
}

// What a machine that's set to `count` does. It leaves out the jumps that go nowhere.
fn as_sewn(output: [Move], count: CutJumps) -> List<Move> {
  var sewn = List<Move>(), at: Point? = none, jumps = 0, has_thread = false
  for move in output {
    if not (move is :jump(to) and at == to) { sewn.push(move) }
    at = destination(move) else at
    jumps = if move is :jump(_) { jumps + 1 } else { 0 }
    if move is :stitch(_) { has_thread = true }
    if has_thread and jumps == count {
      sewn.push(:cut)
      has_thread = false
    }
  }

  sewn
}

test "an added cut and the last one are written as jumps that go nowhere" {
  expect cleaned("color navy, jump 0 0, 21 0, jump 200 0, 200 21", cutting_by(3))
    == "color navy, jump 0 0, 0 0, 7 0, 14 0, 7 0, 0 0, 21 0, 14 0, 7 0, 14 0, 21 0, "
      + "jump 21 0, jump 21 0, jump 21 0, jump 200 0, 200 0, 200 7, 200 14, 200 7, 200 0, "
      + "200 21, 200 14, 200 7, 200 14, 200 21, jump 200 21, jump 200 21, jump 200 21"
}

test "the design's own cut is written as jumps, unless there's no thread to cut" {
  design = "cut, color navy, 0 0, 21 0, cut, cut, 21 21, color old gold, 0 21"
  expect cleaned(design, cutting_by(2))
    == "color navy, jump 0 0, 0 0, 7 0, 14 0, 7 0, 0 0, 21 0, 14 0, 7 0, 14 0, 21 0, "
      + "jump 21 0, jump 21 0, 21 0, 21 7, 21 14, 21 7, 21 0, 21 21, 21 14, 21 7, 21 14, 21 21, "
      + "jump 21 21, jump 21 21, color old gold, 21 21, 14 21, 7 21, 14 21, 21 21, "
      + "0 21, 7 21, 14 21, 7 21, 0 21, jump 0 21, jump 0 21"
}

test "the jump that follows a cut doesn't count toward it" {
  expect cleaned("0 0, 21 0, jump 100 0, 100 21", cutting_by(1))
    == "jump 0 0, 0 0, 7 0, 14 0, 7 0, 0 0, 21 0, 14 0, 7 0, 14 0, 21 0, jump 21 0, jump 100 0, "
      + "100 0, 100 7, 100 14, 100 7, 100 0, 100 21, 100 14, 100 7, 100 14, 100 21, jump 100 21"
  expect cleaned("-10 5, -9 5", cutting_by(9))
    == "jump -10 5, -10 5, -6 5, -2 5, -6 5, -10 5, -6 5, -2 5, -6 5, -10 5, "
      + "jump -10 5, ".repeat(9)
      + "jump -9 5"
}

test "jumps in a row ask for a cut, even if they're short and go somewhere" {
  expect cleaned("0 0, 21 0, jump 26 0, jump 31 0, jump 36 0, 57 0, jump 60 5", cutting_by(3))
    == "jump 0 0, 0 0, 7 0, 14 0, 7 0, 0 0, 21 0, 14 0, 7 0, 14 0, 21 0, "
      + "jump 21 0, jump 21 0, jump 21 0, jump 36 0, 36 0, 43 0, 50 0, 43 0, 36 0, "
      + "57 0, 50 0, 43 0, 50 0, 57 0, jump 57 0, jump 57 0, jump 57 0, jump 60 5"
}

test "jumps in a row ask for no cut if --cut-jumps is 0 or 1" {
  (cut_jumps, cut) = each((0, "cut"), (1, "jump 42 0"))
  expect cleaned("0 0, 21 0, jump 21 0, jump 21 0, jump 21 0, 42 0", cutting_by(cut_jumps))
    == "jump 0 0, 0 0, 7 0, 14 0, 7 0, 0 0, 21 0, 42 0, 35 0, 28 0, 35 0, 42 0, {cut}"
}

test "a design's cut that's written as jumps is kept, and fewer jumps aren't a cut" {
  design = "0 0, 21 0, jump 21 0, jump 21 0, jump 21 0, jump 46 0, 67 0, jump 72 0, jump 77 0, "
    + "98 0, jump 108 0, 129 0"
  expect cleaned(design, cutting_by(3))
    == "jump 0 0, 0 0, 7 0, 14 0, 7 0, 0 0, 21 0, 14 0, 7 0, 14 0, 21 0, "
      + "jump 21 0, jump 21 0, jump 21 0, jump 46 0, 46 0, 53 0, 60 0, 53 0, 46 0, 67 0, "
      + "jump 77 0, 77 0, 98 0, jump 108 0, 108 0, 129 0, 122 0, 115 0, 122 0, 129 0, "
      + "jump 129 0, jump 129 0, jump 129 0"
}

test "a machine that cuts at every jump gets locks at a short one too" {
  design = "0 0, 14 0, jump 30 0, 44 0"
  expect cleaned(design, cutting_by(1))
    == "jump 0 0, 0 0, 7 0, 14 0, 7 0, 0 0, 14 0, 7 0, 0 0, 7 0, 14 0, jump 14 0, jump 30 0, "
      + "30 0, 37 0, 44 0, 37 0, 30 0, 44 0, 37 0, 30 0, 37 0, 44 0, jump 44 0"
  expect cleaned(design, cutting_by(2)).contains(", 0 0, 14 0, jump 30 0, 30 0, 44 0, ")
  expect cleaned("0 0, jump 3 3, 3 3", cutting_by(1))
    == cleaned("0 0, cut, jump 3 3, 3 3", cutting_by(1))
}

test "a jump that's merged away isn't cut, even for a machine that cuts at every jump" {
  design = each(
    "0 0, 14 0, jump 17 0, 40 0",
    "0 0, 14 0, jump 30 0, jump 14 0, 40 0",
    "0 0, 14 0, 14 3, jump 14 -3, 40 0",
  )

  expect cleaned(design, cutting_by(1)) == cleaned(design).trim_suffix("cut") + "jump 40 0"
}

test "writing any design's cuts as jumps changes nothing else" (
  steps: List<Step>,
  hops: List<Hop>,
  patch: Patch,
  choices: Choices,
  row_gap: Small,
) {
  design = design_with_hops(steps, hops) + stitches(patch.run(1))
  check_cut_jumps(design, Limits { ..each(defaults, choices.limits()), row_gap })
}

test "any design is cut where its jumps would have made the machine cut, and nowhere else" (
  pauses: List<Pause>,
  choices: Choices,
) {
  design = design_of(pauses.flat_map(pause => pause.steps()))
  check_cut_jumps(design, each(defaults, choices.limits()))
}

test "a machine that cuts at jumps sews any design safely, with locks at each of its cuts" (
  steps: List<Step>,
  hops: List<Hop>,
  choices: Choices,
  row_gap: Small,
) {
  limits = Limits { ..each(defaults, choices.limits()), row_gap }
  for cut_jumps in 1..=9 {
    output = clean(design_with_hops(steps, hops), Limits { ..limits, cut_jumps })
    expect not output.has(:cut)
    check_machine_rules(as_sewn(output, cut_jumps), limits)
  }
}

test "a machine that cuts at every jump only gains a cut for each jump that had kept its thread" (
  steps: List<Step>,
  hops: List<Hop>,
  patch: Patch,
  choices: Choices,
  row_gap: Small,
) {
  design = design_with_hops(steps, hops) + stitches(patch.run(1))
  limits = Limits { ..each(defaults, choices.limits()), row_gap }
  (plain, tally) = clean_and_count(design, limits)
  (output, counted) = clean_and_count(design, Limits { ..limits, cut_jumps: 1 })
  uncut_jumps = holes_of(plain, limits).count(hole => hole.by_jump and hole.from is not none)
  expect counted == tally
  expect as_sewn(output, 1).count(move => move is :cut)
    == plain.count(move => move is :cut) + uncut_jumps
  if uncut_jumps == 0 { expect output == output_for_machine(plain, 1) }
}
