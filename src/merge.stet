// Merges the tiny stitches of one run of sewing.
//
// Holes in a row that are all too close to the first of them form a cluster. One hole of each is
// kept: its corner if it has one, or else its first. A corner is judged against the holes on either
// side of the whole cluster, since between tiny stitches on a grid nearly every turn is sharp.
import ./grid { Length, Point }

// Rounding to the grid can put a hole of a straight line this far off it.
const grid_noise = 1.0

type Cluster { first: Point, others: Set<Point> = Set() }

pub type Merger {
  shortest: Length,
  pub readonly kept: Point,  // The last hole that was kept.
  pub readonly last: Point,  // The last hole that was added.
  cluster: Cluster? = none,
}

// The caller sews `start`, which is always kept.
pub fn Merger.new(start: Point, shortest: Length) -> Merger {
  Merger { shortest, kept: start, last: start }
}

// If this hole ends a cluster, returns the one to keep from that cluster.
pub fn Merger.add(edit self, hole: Point) -> Point? {
  claim @last == hole and @kept == (result else old @kept)

  @last = hole
  var settled: Point? = none
  if edit @cluster is some(cluster) {
    if hole.is_closer_than(@shortest, cluster.first) {
      // Keeping a hole that's back near the last kept one would leave a tiny stitch.
      if not hole.is_closer_than(@shortest, @kept) { cluster.others.add(hole) }
      return none
    }

    @kept = cluster.corner(@kept, hole) else cluster.first
    settled = @kept
  }

  @cluster = if hole.is_closer_than(@shortest, @kept) { none } else { Cluster { first: hole } }
  settled
}

// Returns the rest of the holes to keep. The run's end is always kept, and so is a corner before
// it.
pub fn Merger.finish(self) -> List<Point> {
  claim (result.last() else @kept) == @last

  var holes = List<Point>()
  if @cluster?.corner(@kept, @last) is some(corner) { holes.push(corner) }
  if @last != (holes.last() else @kept) { holes.push(@last) }
  holes
}

// The hole that stands out most from a straight stitch past the cluster, if any stands out.
fn Cluster.corner(self, before: Point, after: Point) -> Point? {
  var corner = @first, furthest = @first.squared_distance_to_stitch(before, after)
  for hole in @others {
    distance = hole.squared_distance_to_stitch(before, after)
    if distance > furthest {
      corner = hole
      furthest = distance
    }
  }

  if furthest > grid_noise * grid_noise { corner } else { none }
}
