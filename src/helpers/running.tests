// Runs a whole design through the cleaner, or a whole run through its merging alone.
import ../cleaner { Cleaner }
import ../grid { Point }
import ../limits { Limits, Minimum, defaults }
import ../moves { Move }
import ../retrace { Retracer }
import ../thin { Tally }
import ./notation { parsed, spelled }

pub fn clean_and_count(design: [Move], limits: Limits) -> (List<Move>, Tally) {
  var cleaner = Cleaner(limits), output = List<Move>()
  for move in design { output.append(cleaner.add(move)) }
  output.append(cleaner.finish())
  (output, cleaner.tally)
}

pub fn clean(design: [Move], limits: Limits) -> List<Move> { clean_and_count(design, limits).0 }

pub fn cleaned(design: Str, limits: Limits = defaults) -> Text {
  spelled(clean(parsed(design), limits))
}

pub fn merged(run: [Point], shortest: Minimum = 4) -> List<Point> {
  var retracer = Retracer(run[0], shortest), kept: List<Point> = [run[0]]
  for hole in run[1..] { kept.append(retracer.add(hole)) }
  kept + retracer.finish()
}
