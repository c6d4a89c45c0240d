import ./helpers/designs { Twitch, wander }
import ./helpers/notation { points }
import ./helpers/running { merged }

// Sews each stitch forward, and then back and forward this many times.
fn retraced(run: [Point], times: Int) -> List<Point> {
  var holes: List<Point> = [run[0]]
  for i in 1..run.size {
    holes.push(run[i])
    for _ in 0..times { holes.extend(run[i - 1..i + 1]) }
  }

  holes
}

test "a full stitch keeps its three passes beside a tiny one" {
  run = retraced(points("0 0, 2 0, 20 0, 22 0, 22 20"), 1)
  expect merged(run) == points("0 0, 20 0, 2 0, 22 0, 22 20, 22 0, 22 20")
}

test "a side of one stitch keeps all its passes, though it ends beside a held hole" {
  run = points("0 0, 3 2, 5 4, 1 1, 5 4, 1 1, 5 4, 3 6, 0 7")
  expect merged(run, 3) == points("0 0, 5 4, 1 1, 5 4, 1 1, 5 4, 0 7")
}

test "triple stitch with nothing tiny is left alone" (steps: [(Twitch, Twitch)]) {
  full = steps.filter(((x, y)) => x * x + y * y >= 16)
  run = retraced(wander(full), each(1, 2))
  expect merged(run) == run
}

test "any run keeps the same holes, in order, however often its stitches are retraced" (
  steps: [(Twitch, Twitch)],
) {
  (run, shortest, times) = (wander(steps), each(1, 2, 4, 7), each(1, 2))
  (once, bold) = (merged(run, shortest), merged(retraced(run, times), shortest))
  expect bold.last() == once.last()

  var found = 0
  for hole in bold {
    if once.get(found) == hole { found += 1 }
  }

  expect found == once.size

  // Tiny stitches keep none of their extra passes.
  tiny = wander(steps.filter(((x, y)) => x * x + y * y < shortest * shortest))
  expect merged(retraced(tiny, times), shortest) == merged(tiny, shortest)
}
