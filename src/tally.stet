// Works out the highest checkpoint that every member of one launch has reported saving.
import ./protocol { MachineId }

pub type Tally {
  pub readonly members: List<MachineId>,
  pub readonly saved_by_all: Int = 0,
  highest: Map<MachineId, Int> = Map(),

  // The position of the first member that has saved no more than the rest. Keeping it spares a wide
  // gang a pass over its members for each report.
  slowest: Size = 0,
}

pub fn Tally.new(members: [MachineId]) -> Tally {
  require members.size > 0

  Tally { members }
}

pub fn Tally.saved_by(self, machine: MachineId) -> Int { @highest.get(machine) else 0 }

// Reports arrive in any order, so only a member's highest counts.
pub fn Tally.record(edit self, machine: MachineId, saved: Int) {
  if saved <= @saved_by(machine) { return }

  @highest[machine] = saved
  while @saved_by(@members[@slowest]) > @saved_by_all {
    @slowest += 1
    if @slowest == @members.size {
      @saved_by_all =
        @members.map(member => @saved_by(member)).min() else panic("a gang isn't empty")
      @slowest = 0
    }
  }
}
