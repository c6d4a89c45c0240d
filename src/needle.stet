// Every move of the output is made here, so that no thread is started or cut without its lock.
import ./ease { RecentHoles }
import ./grid { Point }
import ./limits { Limits }
import ./lock { lock }
import ./moves { Move }

type Thread =
  | loose(at: Point?)                // It's cut. Before the first move, the place isn't known.
  | entered(at: Point)               // It's in one hole. The next shows which way to lock it.
  | sewing(at: Point, guide: Point)  // A lock before a cut would point toward `guide`.

pub type Needle {
  pub readonly limits: Limits,
  pub readonly recent: RecentHoles = RecentHoles(),
  thread: Thread = :loose(none),
  unsent: List<Move> = [],
}

pub fn Needle.new(limits: Limits) -> Needle { Needle { limits } }

// The hole that the thread comes out of, or none if it's cut.
pub fn Needle.hole(self) -> Point? {
  match @thread {
    :loose(_) => none
    :entered(at) | :sewing(at, _) => at
  }
}

// Makes the first hole of a thread.
pub fn Needle.enter(edit self, at: Point) {
  require @hole() is none

  @jump(at)
  @punch(at)
  @thread = :entered(at)
}

// Takes the thread to its next hole. `by_jump` keeps a short jump of the design as a jump.
pub fn Needle.stitch(edit self, to: Point, by_jump: Bool) {
  from = @hole() else panic("a stitch needs a hole to start from")
  if @thread is :entered(_) { @sew_lock(from, to) }
  if by_jump { @unsent.push(:jump(to)) }
  @punch(to)

  // A tiny stitch has no room for a lock, so that would go along the stitch before it.
  is_tiny = from.is_closer_than(@limits.min_stitch, to)
  guide = if is_tiny and @thread is :sewing(_, earlier) { earlier } else { from }
  @thread = :sewing(to, guide)
}

// Goes to a place with the thread cut, unless the needle is there already.
pub fn Needle.jump(edit self, to: Point) {
  require @hole() is none

  if @thread != :loose(to) { @unsent.push(:jump(to)) }
  @thread = :loose(to)
}

// Locks the thread and cuts it, unless it's cut already.
pub fn Needle.cut(edit self) {
  (at, guide) = match @thread {
    :loose(_) => return
    :entered(hole) => (hole, hole)
    :sewing(hole, earlier) => (hole, earlier)
  }

  if @thread is :entered(_) { @sew_lock(at, guide) }  // Its start hasn't been locked yet.
  @sew_lock(at, guide)
  @unsent.push(:cut)
  @thread = :loose(at)
}

pub fn Needle.change_color(edit self, name: Str) {
  require @hole() is none

  @unsent.push(:color(name))
}

// Returns the moves that were made since the last call.
pub fn Needle.take_moves(edit self) -> List<Move> { replace(edit @unsent, []) }

fn Needle.sew_lock(edit self, anchor: Point, guide: Point) {
  for hole in lock(anchor, guide, @limits) { @punch(hole) }
}

fn Needle.punch(edit self, hole: Point) {
  @unsent.push(:stitch(hole))
  @recent.add(hole)
}
