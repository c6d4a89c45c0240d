// Every move of the output is made here, so that no thread is started or cut without its lock.
import ./grid { Point, spans_at_most }
import ./limits { Limits }
import ./moves { Move }
import ./output { Output }
import ./rules { Machine, is_tiny }

type Thread =
  | loose(at: Point?)                // It's cut. Before the first move, the place isn't known.
  | entered(at: Point)               // It's in one hole. The next shows which way to lock it.
  | sewing(at: Point, guide: Point)  // A lock before a cut would point toward `guide`.

spec fn Thread.describes(self, machine: Machine, limits: Limits) -> Bool {
  match self {
    :loose(at) => machine.at == at and machine.holes.size == 0
    :entered(at) => machine.at == at and machine.holes == [at] and machine.jumps == 0
    :sewing(at, _) => machine.at == at
      and machine.holes.last() == at
      and machine.jumps == 0
      and machine.is_sound_up_to(machine.holes.size - 1, limits)
  }
}

pub type Needle { pub readonly output: Output, thread: Thread = :loose(none) }
  claim @output.machine().is_safe
  claim @thread.describes(@output.machine(), @output.limits)

pub fn Needle.new(limits: Limits) -> Needle { Needle { output: Output(limits) } }

pub fn Needle.limits(self) -> Limits { @output.limits }

// The hole that the thread comes out of, or none if it's cut.
pub fn Needle.hole(self) -> Point? {
  match @thread {
    :loose(_) => none
    :entered(at) | :sewing(at, _) => at
  }
}

// What stitches, jumps and cuts leave alone.
pub spec fn Needle.continues(self, before: Needle) -> Bool {
  @output.limits == before.output.limits
    and @output.sent == before.output.sent
    and @output.machine().colors == before.output.machine().colors
    and before.output.machine().marks.is_prefix_of(@output.machine().marks)
}

pub spec fn Needle.has_pierced(self, at: Point) -> Bool {
  @output.machine().marks.has(@output.machine().mark(at))
}

// Makes the first hole of a thread.
pub fn Needle.enter(edit self, at: Point) {
  proved require @hole() is none
  claim @continues(old self) and @hole() == at and @has_pierced(at)

  @jump(at)
  @output.add(:stitch(at))
  @thread = :entered(at)
}

// Takes the thread to its next hole. `by_jump` keeps a short jump of the design as a jump.
pub fn Needle.stitch(edit self, to: Point, by_jump: Bool) {
  proved require @hole() is some(hole) and spans_at_most(hole, to, @limits().reach(by_jump))
  proved require @hole() is some(hole) and not is_tiny(hole, to, @limits())
  claim @continues(old self) and @hole() == to and @has_pierced(to)

  from = @hole() else panic("a stitch needs a hole to start from")

  // A jump is no line of the design, so a lock doesn't follow it.
  (ahead, behind) = if by_jump { (from, to) } else { (to, from) }
  if @thread is :entered(_) { @output.add_lock(from, ahead) }
  if by_jump { @output.add(:jump(to)) }

  // Without this step, the proof takes a long search.
  prove @output.machine().is_safe and @output.machine().allows(:stitch(to), @output.limits) by {
    cases by_jump
  }

  @output.add(:stitch(to))
  @thread = :sewing(to, behind)
}

// Goes to a place with the thread cut, unless the needle is there already.
pub fn Needle.jump(edit self, to: Point) {
  proved require @hole() is none
  claim @continues(old self) and @hole() is none and @output.machine().at == to

  if @thread != :loose(to) { @output.add(:jump(to)) }
  @thread = :loose(to)
}

// Locks the thread and cuts it, unless it's cut already.
pub fn Needle.cut(edit self) {
  claim @continues(old self) and @hole() is none

  (at, guide) = match @thread {
    :loose(_) => return
    :entered(hole) => (hole, hole)
    :sewing(hole, earlier) => (hole, earlier)
  }

  if @thread is :entered(_) { @output.add_lock(at, guide) }  // Its start hasn't been locked yet.
  @output.add_lock(at, guide)
  @output.add_cut(at)
  @thread = :loose(at)
}

pub fn Needle.change_color(edit self, name: Text) {
  proved require @hole() is none
  claim @limits() == (old self).limits() and @output.sent == old @output.sent and @hole() is none
  claim @output.machine() == (old @output).machine().after(:color(name), @limits())

  @output.add(:color(name))
}

pub fn Needle.take_moves(edit self) -> List<Move> {
  claim @output.sent == old @output.sent + result and @output.unsent.size == 0
  claim @limits() == (old self).limits() and @hole() == (old self).hole()
  claim @output.machine() == (old @output).machine()

  @output.take_moves()
}
