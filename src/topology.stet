// Which machines are under which switch. Machines are numbered from 0, switch by switch, and people
// know them by names such as a.1, the first under switch a.
import ./protocol { MachineId }

// It connects the machines `first..end`.
pub data Switch { name: Text, first: MachineId, end: MachineId } where first < end

pub fn Switch.size(self) -> Int { @end - @first }

// Looks up a switch's name, for all of its machines, or one machine's.
pub fn machines_named(switches: Map<Text, Switch>, name: Str) -> List<MachineId>? {
  (switch_name, digits) = name.cut('.')
  switch = try switches.get(switch_name)
  text =
    digits else return List.filled_by(switch.size(), offset => MachineId(switch.first + offset))
  number = try text.to_int()
  if 1 <= number <= switch.size() { [switch.first + number - 1] } else { none }
}

// Names machines that are in ascending order, as in "a.1-3, b.2".
pub fn names(switches: [Switch], machines: [MachineId]) -> Text {
  var runs = List<Text>(), at = 0
  while at < machines.size {
    first = machines[at]
    switch = switches[switches.partition_point(each => each.end <= first)]
    var count = 1
    while first + count < switch.end and machines.get(at + count) == first + count { count += 1 }
    number = first - switch.first + 1
    range = if count == 1 { "{number}" } else { "{number}-{number + count - 1}" }
    runs.push("{switch.name}.{range}")
    at += count
  }

  runs.join(", ")
}
