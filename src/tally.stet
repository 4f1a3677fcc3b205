// Works out the highest checkpoint that every member of one launch has reported saving.
import ./protocol { MachineId }

pub type Tally {
  pub readonly members: List<MachineId>,
  pub readonly saved_by_all: Int = 0,
  reported: Map<MachineId, Int> = Map(),

  // The position of the first member that has saved no more than the rest. Keeping it spares a wide
  // gang a pass over its members for each report.
  slowest: Size = 0,
}
  // It's the lowest that any member has got to.
  claim every member in @members { @saved_by_all <= highest_of(member, @reported) }
  claim @slowest < @members.size and highest_of(@members[@slowest], @reported) == @saved_by_all
  claim every member in @members[..@slowest] { @saved_by_all < highest_of(member, @reported) }

pub fn Tally.new(members: [MachineId]) -> Tally {
  require members.size > 0

  Tally { members }
}

pub fn Tally.saved_by(self, machine: MachineId) -> Int { highest_of(machine, @reported) }

fn highest_of(machine: MachineId, reported: Map<MachineId, Int>) -> Int {
  reported.get(machine) else 0
}

// Reports arrive in any order, so only a member's highest counts.
pub fn Tally.record(edit self, machine: MachineId, saved: Int) {
  claim @members == old @members
  claim @saved_by(machine) == max(saved, (old self).saved_by(machine))
  claim every other: MachineId {
    other == machine or @saved_by(other) == (old self).saved_by(other)
  }

  if saved <= @saved_by(machine) { return }

  @reported[machine] = saved
  while highest_of(@members[@slowest], @reported) > @saved_by_all {
    @slowest += 1
    if @slowest == @members.size {
      @saved_by_all =
        @members.map(member => highest_of(member, @reported)).min() else panic("a gang isn't empty")
      @slowest = 0
    }
  }
}
