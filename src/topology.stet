// Which machines are under which switch. Machines are numbered from 0, switch by switch, and people
// know them by names such as a.1, the first under switch a.
import ./protocol { MachineId }

// It connects the machines `first..end`.
pub data Switch { name: Text, first: MachineId, end: MachineId } where first < end

pub fn Switch.size(self) -> Int { @end - @first }
pub fn Switch.has(self, machine: MachineId) -> Bool { @first <= machine < @end }
