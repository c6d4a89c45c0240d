// These tests run the real main on a simulated machine.
import server/scenarios { CommandResult, becomes_true, run_command, start_command, write_file }

fn with_tool(scene: fn()) {
  scenarios.run(main, autostart: false, files: [("in", "color navy\r\n\r\njump 1 2")], scene)
}

test "reads a file or standard input" with scenarios {
  with_tool(() => {
    expect run_command("in") == CommandResult { stdout: "color navy\njump 1 2\n" }
    expect run_command("", input: "jump 3 4\n") == CommandResult { stdout: "jump 3 4\n" }
    expect run_command("", input: "") == CommandResult {}
  })
}

test "a file with a comment and CR LF is merged, divided and locked" with scenarios {
  crest = "# the shield\r\n\r\ncolor old gold\r\njump 0 0\r\nstitch 1 0\r\nstitch 98 0\r\n"
    + "stitch 100 0\r\nstitch 100 21\r\n"
  with_tool(() => {
    write_file("crest.txt", crest)
    expect run_command("crest.txt") == CommandResult {
      stdout: "color old gold\njump 0 0\nstitch 0 0\nstitch 6 0\nstitch 13 0\nstitch 6 0\n"
        + "stitch 0 0\nstitch 50 0\nstitch 100 0\nstitch 100 21\nstitch 100 14\nstitch 100 7\n"
        + "stitch 100 14\nstitch 100 21\ncut\n",
    }
  })
}

test "--max-stitch divides long stitches" with scenarios {
  with_tool(() => {
    output = run_command("--max-stitch 20", input: "stitch 0 0\nstitch 60 0\n").stdout
    expect output.contains("stitch 0 0\nstitch 20 0\nstitch 40 0\nstitch 60 0\n")
  })
}

test "--lock-stitch sizes the locks, and can't be above the maximum" with scenarios {
  with_tool(() => {
    output = run_command("--lock-stitch 10", input: "stitch 0 0\nstitch 60 0\n").stdout
    expect output.ends_with("stitch 50 0\nstitch 40 0\nstitch 50 0\nstitch 60 0\ncut\n")

    refused = run_command("in --lock-stitch 71")
    expect refused.exit_code == 2 and refused.stderr.contains("--lock-stitch is above --max-stitch")
  })
}

test "a jump is cut if it's over --max-jump or --max-stitch" with scenarios {
  (arguments, cuts) = each(("", 1), ("--max-jump 24", 2), ("--max-stitch 24", 2))
  input = "stitch 0 0\nstitch 20 0\njump 45 0\nstitch 65 0\n"
  with_tool(() => {
    expect run_command(arguments, input: input).stdout.count("cut") == cuts
  })
}

test "--max-stitch and --lock-stitch work together, on both sides of a cut" with scenarios {
  input = "stitch 0 0\nstitch 60 0\njump 85 0\nstitch 85 20\n"
  with_tool(() => {
    expect run_command("--max-stitch 24 --lock-stitch 10", input: input) == CommandResult {
      stdout: "jump 0 0\nstitch 0 0\nstitch 10 0\nstitch 20 0\nstitch 10 0\nstitch 0 0\n"
        + "stitch 20 0\nstitch 40 0\nstitch 60 0\nstitch 50 0\nstitch 40 0\nstitch 50 0\n"
        + "stitch 60 0\ncut\njump 85 0\nstitch 85 0\nstitch 85 10\nstitch 85 20\nstitch 85 10\n"
        + "stitch 85 0\nstitch 85 20\nstitch 85 10\nstitch 85 0\nstitch 85 10\nstitch 85 20\ncut\n",
    }
  })
}

test "--min-stitch merges tiny stitches, and has to leave room to divide" with scenarios {
  input = "stitch 0 0\nstitch 5 0\nstitch 10 0\nstitch 15 0\nstitch 20 0\n"
  with_tool(() => {
    output = run_command("--min-stitch 10", input: input).stdout
    expect output.contains("stitch 0 0\nstitch 10 0\nstitch 20 0\n")
    expect run_command("in --min-stitch 34").exit_code == 0
    expect run_command("in --min-stitch 35").exit_code == 2

    refused = run_command("--min-stitch 35", input: "stitch 0 0\n")
    expect refused.exit_code == 2 and refused.stdout == ""
    expect refused.stderr.contains("--max-stitch")
  })
}

test "the options say when a spot is crowded, and how far a hole may move" with scenarios {
  (arguments, holes) =
    each(("", 3), ("--crowd-holes 1", 1), ("--max-nudge 0", 5), ("--crowd-radius 3", 5))
  input = "stitch 40 0\n" + "stitch 0 0\nstitch 40 0\n".repeat(5)
  with_tool(() => {
    expect run_command(arguments, input: input).stdout.count("stitch 0 0") == holes
  })
}

const satin = "stitch 0 0\nstitch 1 20\nstitch 2 0\nstitch 3 20\nstitch 4 0\nstitch 5 20\n"

test "--row-gap turns thinning on" with scenarios {
  (arguments, is_thinned) =
    each(("", false), ("--row-gap 0", false), ("--row-gap 4", true), ("--row-gap 100", true))
  with_tool(() => {
    output = run_command(arguments, input: satin).stdout
    expect output.contains("stitch 1 20\nstitch 4 0\n") == is_thinned
  })
}

test "with thinning on, a run that succeeds ends with a count for the whole design" with scenarios {
  with_tool(() => {
    twice = run_command("--row-gap 4", input: "{satin}color gold\njump 0 0\n{satin}")
    expect twice.exit_code == 0 and twice.stderr == "thinned: rows=4 holes=4\n"
    expect run_command("--row-gap 4", input: "")
      == CommandResult { stderr: "thinned: rows=0 holes=0\n" }
    expect run_command("--row-gap 0", input: satin).stderr == ""
  })
}

test "a run that fails gives no count" with scenarios {
  with_tool(() => {
    refused = run_command("--row-gap 4", input: "{satin}cut\nsew\n")
    expect refused.exit_code == 1 and not refused.stderr.contains("thinned")

    process = start_command("in --row-gap 4")
    process.close_output()
    expect process.wait_for_exit(1m) == 141 and process.stderr() == ""
  })
}

test "--row-gap has to be a whole number from 0 to 100" with scenarios {
  gap = each("101", "-1", "2.5", "five", "")
  with_tool(() => {
    refused = run_command("--row-gap {gap}", input: "stitch 0 0\n")
    expect refused.exit_code == 2 and refused.stdout == "" and refused.stderr.contains("--row-gap")
  })
}

test "--cut-jumps 0 is the default, and writes a cut line" with scenarios {
  arguments = each("", "--cut-jumps 0")
  with_tool(() => {
    expect run_command(arguments, input: "stitch 0 0\nstitch 21 0\n") == CommandResult {
      stdout: "jump 0 0\nstitch 0 0\nstitch 7 0\nstitch 14 0\nstitch 7 0\nstitch 0 0\n"
        + "stitch 21 0\nstitch 14 0\nstitch 7 0\nstitch 14 0\nstitch 21 0\ncut\n",
    }
  })
}

test "--cut-jumps works along with --row-gap and its count" with scenarios {
  input = "stitch 0 0\nstitch 1 20\nstitch 2 0\nstitch 2 20\n"
    + "stitch 3 0\nstitch 4 20\nstitch 5 0\nstitch 6 20\n"
  with_tool(() => {
    expect run_command("--cut-jumps 3 --row-gap 5", input: input) == CommandResult {
      stdout: "jump 0 0\nstitch 0 0\nstitch 0 5\nstitch 1 10\nstitch 0 5\nstitch 0 0\n"
        + "stitch 1 20\nstitch 5 0\nstitch 6 20\nstitch 6 15\nstitch 6 10\nstitch 6 15\n"
        + "stitch 6 20\njump 6 20\njump 6 20\njump 6 20\n",
      stderr: "thinned: rows=4 holes=4\n",
    }
  })
}

test "blank lines and comments don't break up a cut that's written as jumps" with scenarios {
  input = "jump 5 5\njump 0 0\nstitch 21 0\njump 22 1\n\n# trim\njump 21 0\nstitch 21 21\n"
  with_tool(() => {
    expect run_command("--cut-jumps 2", input: input) == CommandResult {
      stdout: "jump 5 5\njump 0 0\nstitch 0 0\nstitch 7 0\nstitch 14 0\nstitch 7 0\nstitch 0 0\n"
        + "stitch 21 0\nstitch 14 0\nstitch 7 0\nstitch 14 0\nstitch 21 0\njump 21 0\njump 21 0\n"
        + "stitch 21 0\nstitch 21 7\nstitch 21 14\nstitch 21 7\nstitch 21 0\nstitch 21 21\n"
        + "stitch 21 14\nstitch 21 7\nstitch 21 14\nstitch 21 21\njump 21 21\njump 21 21\n",
    }
  })
}

test "--cut-jumps has to be a whole number from 0 to 9" with scenarios {
  count = each("10", "-1", "2.5", "three", "")
  with_tool(() => {
    refused = run_command("--cut-jumps {count}", input: "stitch 0 0\nstitch 21 0\n")
    expect refused.exit_code == 2 and refused.stdout == ""
    expect refused.stderr.contains("--cut-jumps")
  })
}

test "--help lists --cut-jumps" with scenarios {
  with_tool(() => {
    expect run_command("--help").stdout.contains("--cut-jumps N")
  })
}

test "a bad line stops the run, and is named by its number" with scenarios {
  with_tool(() => {
    expect run_command("", input: "color red\n\nsew 1 2\ncolor blue\n") == CommandResult {
      exit_code: 1,
      stdout: "color red\n",
      stderr: "restitch: line 3: expected stitch X Y, jump X Y, color NAME or cut\n",
    }
  })
}

test "a position off the grid stops the run" with scenarios {
  with_tool(() => {
    expect run_command("", input: "color red\n\nstitch 1000001 0\ncolor navy\n") == CommandResult {
      exit_code: 1,
      stdout: "color red\n",
      stderr: "restitch: line 3: X and Y must be whole numbers from -1000000 to 1000000\n",
    }
  })
}

test "a design whose lines end in a lone CR is refused" with scenarios {
  first_line = each("color red", "# the shield")
  with_tool(() => {
    expect run_command("", input: "{first_line}\rstitch 0 0\rstitch 900 0\r") == CommandResult {
      exit_code: 1,
      stderr: "restitch: line 1: lines must end with LF or CR LF\n",
    }
  })
}

test "a missing file is reported" with scenarios {
  with_tool(() => {
    expect run_command("x")
      == CommandResult { exit_code: 2, stderr: "restitch: \"x\": no such file or folder\n" }
  })
}

test "a reader that goes away ends the tool with 141" with scenarios {
  with_tool(() => {
    process = start_command("in")
    process.close_output()
    expect process.wait_for_exit(1m) == 141
  })
}

test "moves come out while the input is still open" with scenarios {
  with_tool(() => {
    process = start_command("")
    process.type_text("stitch 0 0\nstitch 20 0\nstitch 40 0\nstitch 60 0\n")
    expect becomes_true(1s, () => process.stdout().ends_with("stitch 20 0\n"))

    process.close_input()
    expect process.wait_for_exit(1s) == 0
    expect process.stdout().ends_with("stitch 60 0\ncut\n")
  })
}
