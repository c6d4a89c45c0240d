// restitch [OPTIONS] [FILE]
//
// Reads a stitch stream a line at a time, and prints each cleaned move as soon as it's settled.
must only panic explicitly

import cli
import io
import ./cleaner { Cleaner }
import ./grid { Length }
import ./limits { CutJumps, HoleCount, Limits, Minimum, Nudge, RowGap, StitchLimit, defaults }
import ./moves { Move }

// Cleans up an embroidery stitch stream, from FILE or standard input. Lengths are in grid units.
data Options {
  file: cli.File?,
  min_stitch: Minimum = defaults.min_stitch,        // merge stitches shorter than this
  max_stitch: StitchLimit = defaults.max_stitch,    // divide stitches longer than this
  lock_stitch: StitchLimit = defaults.lock_stitch,  // the longest locking stitch
  max_jump: Length = defaults.max_jump,             // cut the thread at jumps longer than this
  crowd_radius: Length = defaults.crowd_radius,     // holes this close share a spot
  crowd_holes: HoleCount = defaults.crowd_holes,    // how many holes a spot can take
  max_nudge: Nudge = defaults.max_nudge,            // how far to move a crowded hole, or 0
  row_gap: RowGap = defaults.row_gap,               // thin out rows that are this close, or 0
  cut_jumps: CutJumps = defaults.cut_jumps,         // write each cut as this many jumps, or 0
}
  where lock_stitch <= max_stitch, "--lock-stitch is above --max-stitch",
    // Otherwise half of a long stitch, once it's rounded to the grid, could be tiny.
    2 * min_stitch + 2 <= max_stitch, "--max-stitch must be at least twice --min-stitch, plus 2"

Options is cli.Cli { file as "FILE" }

type BadLine { number: Int, problem: moves.Problem }

fn Options.limits(self) -> Limits {
  Limits {
    min_stitch: @min_stitch,
    max_stitch: @max_stitch,
    lock_stitch: @lock_stitch,
    // The thread of an uncut jump lies on the cloth just as a stitch does.
    max_jump: min(@max_jump, @max_stitch),
    crowd_radius: @crowd_radius,
    crowd_holes: @crowd_holes,
    max_nudge: @max_nudge,
    row_gap: @row_gap,
    cut_jumps: @cut_jumps,
  }
}

spec fn listing(stream: [Move]) -> [u8] { stream.flat_map(move => "{move.line()}\n".bytes) }

fn print(settled: [Move]) {
  claim io.printed() == listing(settled)

  for move in settled { Console.print(move.line()) }
}

fn run(file: cli.File?, edit cleaner: Cleaner) {
  proved require cleaner.is_ready() and cleaner.returned().size == 0
  claim if succeeds {
    io.printed() == listing(cleaner.returned())
      and cleaner.limits() == (old cleaner).limits()
      and cleaner.machine().is_safe
      and cleaner.machine().colors == cleaner.design().colors
      and cleaner.has_caught_up()
  }

  // Each move that's read is cleaned, and no bad line is skipped.
  claim after moves.parse(_) returned some(parsed) { Cleaner.add(move: parsed) called }
  claim if succeeds { moves.parse never failed _ }

  var input = io.reader_or_stdin(file?.path()), number = 0
  while input.read_line() is some(line) {
    number += 1
    parsed = moves.parse(line) catch problem { fail BadLine { number, problem } }
    if parsed is some(move) { print(cleaner.add(move)) }
  }

  print(cleaner.finish())
}

fn main() -> u8 {
  // Output that's incomplete never passes for a finished design.
  claim if run failed _ { result != 0 }

  options = cli.read<Options>("restitch") catch e { return cli.report(e) }
  var cleaner = Cleaner(options.limits())
  run(options.file, edit cleaner) catch e {
    return match e {
      BadLine(bad) => io.report(1, "restitch: line {bad.number}: {bad.problem.message}")
      io.Error(reason) => io.report(2, "restitch: {reason}")
    }
  }

  // The count only follows output that's all been written. If some was lost, the exit code is 101.
  if options.row_gap > 0 and Stdout.flush() is :done {
    io.print_error("thinned: rows={cleaner.tally.rows} holes={cleaner.tally.holes}")
  }

  0
}
