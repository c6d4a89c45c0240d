// The moves that have been made, and the holes that they left.
import ./ease { RecentHoles }
import ./grid { Point }
import ./limits { Limits }
import ./lock { lock }
import ./moves { Move }
import ./rules { Machine, has_lock, replay }

pub type Output {
  pub readonly limits: Limits,
  pub readonly recent: RecentHoles = RecentHoles(),
  pub readonly sent: ProofOnly<List<Move>> = proof_only([]),
  pub readonly unsent: List<Move> = [],
}
  claim @recent.are_latest_of(replay(@sent + @unsent, @limits).marks)

pub fn Output.new(limits: Limits) -> Output { Output { limits } }

pub spec fn Output.machine(self) -> Machine { replay(@sent + @unsent, @limits) }

pub fn Output.add(edit self, move: Move) {
  claim @limits == old @limits and @sent == old @sent
  claim @machine() == (old self).machine().after(move, @limits)

  if move is :stitch(hole) { @recent.add(hole) }
  @unsent.push(move)
}

pub fn Output.add_lock(edit self, anchor: Point, guide: Point) {
  proved require @machine().at == anchor and @machine().holes.last() == anchor
  proved require @machine().jumps == 0
  spec before = old @machine()
  claim @limits == old @limits and @sent == old @sent
  claim @machine() == Machine {
    ..before,
    holes: before.holes + lock(anchor, guide, @limits),
    marks: @machine().marks,
  }

  claim before.marks.is_prefix_of(@machine().marks)
  claim has_lock(@machine().holes, before.holes.size - 1, @machine().holes.size - 1, @limits)

  holes = lock(anchor, guide, @limits)
  for done, hole in holes {
    invariant @machine() == Machine {
      ..before,
      at: if done == 0 { anchor } else { holes[done - 1] },
      holes: before.holes + holes[..done],
      marks: @machine().marks,
    }

    invariant before.marks.is_prefix_of(@machine().marks)

    @add(:stitch(hole))
  }
}

// A machine that has no cut command is given jumps that stay at the thread's last hole.
pub fn Output.add_cut(edit self, hole: Point) {
  proved require @machine().at == hole and @machine().holes.last() == hole
  proved require @machine().jumps == 0 and @machine().can_cut(@limits)
  spec before = old @machine()
  claim @limits == old @limits and @sent == old @sent
  claim @machine() == Machine { ..before, holes: [], jumps: @limits.cut_jumps }

  if @limits.cut_jumps == 0 { return @add(:cut) }

  for done in 0..@limits.cut_jumps {
    invariant @machine() == Machine {
      ..before,
      holes: if done == @limits.cut_jumps { [] } else { before.holes },
      jumps: done,
    }

    @add(:jump(hole))
  }
}

// Returns the moves that were made since the last call.
pub fn Output.take_moves(edit self) -> List<Move> {
  claim @limits == old @limits and @sent == old @sent + result and @unsent.size == 0
  claim @machine() == (old self).machine()

  @sent = proof_only(@sent + @unsent)
  replace(edit @unsent, [])
}
