// Keeps track of which of a scenario's faults are in force on each machine.
import ./protocol { MachineId, Tick }
import ./scenario { Fault }

pub type Condition = up | cut_off | down

// Faults may overlap, so this counts those that are in force.
pub data Host { crashes: Int = 0, cuts: Int = 0 }

fn Host.condition(self) -> Condition {
  if @crashes > 0 { :down } else if @cuts > 0 { :cut_off } else { :up }
}

// Each side of a fault adds `change` to its machines' counts.
table Side  | change: Int {
  beginning | 1
  end       | -1
}

data Edge { at: Tick, side: Side, fault: Size }

pub type Faults {
  all: [Fault],
  edges: List<Edge>,  // those still to come, with the next one last
  pub readonly hosts: List<Host>,
}

pub fn Faults.new(all: [Fault], machines: Size) -> Faults {
  var edges = List<Edge>()
  for id, fault in all {
    edges.push(Edge { at: fault.at, side: :beginning, fault: id })
    if fault.until is some(at) { edges.push(Edge { at, side: :end, fault: id }) }
  }

  Faults { all, edges: edges.sorted_by(edge => -edge.at), hosts: List.filled(machines, Host {}) }
}

pub fn Faults.condition(self, machine: MachineId) -> Condition { @hosts[machine].condition() }

pub fn Faults.is_up(self, machine: MachineId) -> Bool { @condition(machine) == :up }

// Whether no cut is in force. A crash alone doesn't stop the messages that are on their way.
pub fn Faults.is_connected(self, machine: MachineId) -> Bool { @hosts[machine].cuts == 0 }

pub fn Faults.is_due(self, now: Tick) -> Bool { @edges.last()?.at == now }

// Begins and ends this tick's faults. Returns each condition that some machines have newly entered.
pub fn Faults.advance(edit self, now: Tick) -> List<(Condition, List<MachineId>)> {
  before = @hosts.map(host => host.condition())
  while @edges.last() is some(edge) and edge.at == now {
    @apply(edge)
    _ = @edges.pop()
  }

  var changes = List<(Condition, List<MachineId>)>()
  for condition in Condition.all {
    var changed = List<MachineId>()
    for id, host in @hosts {
      if host.condition() == condition and before[id] != condition { changed.push(id) }
    }

    if not changed.is_empty() { changes.push((condition, changed)) }
  }

  changes
}

fn Faults.apply(edit self, edge: Edge) {
  fault = @all[edge.fault]
  for id in fault.machines {
    match fault.kind {
      :crash => @hosts[id].crashes += edge.side.change
      :cut => @hosts[id].cuts += edge.side.change
    }
  }
}
