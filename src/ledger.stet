// The scheduler's side of the prepare-and-start exchange: which launch holds each machine, what
// each has answered, and what it may be told. Whatever decides which jobs run has to go through it.
import ./protocol { Command, LaunchId, Lease, MachineId, Order, Phase, Report, Tick }

pub type Stage = preparing | started | stopping
pub data Launch { members: List<MachineId>, lease: Lease, stage: Stage }

// The furthest that a machine is known to have got in the launch that holds it.
pub type Answer = awaited | joined | running | stopped
pub data Hold { launch: LaunchId, answer: Answer }

pub type Ledger { pub readonly holds: List<Hold?>, pub readonly launches: List<Launch> }
  claim every held in @holds {
    if held is some(hold) { hold.launch < @launches.size }
  }

pub fn Ledger.new(machines: Size) -> Ledger {
  Ledger { holds: List.filled(machines, none), launches: [] }
}

// Returns none if this launch doesn't hold the machine.
pub fn Ledger.answer(self, launch: LaunchId, machine: MachineId) -> Answer? {
  if @holds[machine] is some(hold) and hold.launch == launch { hold.answer } else { none }
}

// Begins a launch on machines that nothing holds.
pub fn Ledger.open(edit self, members: [MachineId], lease: Lease) -> LaunchId {
  require every member in members { member < @holds.size and @holds[member] is none }

  claim @launches == old @launches + [Launch { members, lease, stage: :preparing }]
  claim result == old @launches.size

  launch = @launches.size
  @launches.push(Launch { members, lease, stage: :preparing })
  for member in members { @holds[member] = Hold { launch, answer: :awaited } }
  launch
}

// Reports arrive in any order, so an answer only ever moves forward.
table updated(answer: Answer, phase: Phase) -> Answer {
  _        | :finished or :out_of_time or :stopped => :stopped
  :stopped | _                                     => :stopped
  :running | _                                     => :running
  _        | :running                              => :running
  _        | :joined                               => :joined
}

// A report counts only for the launch that it names.
pub fn Ledger.record(edit self, report: Report) {
  standing = report.standing else return
  answer = @answer(standing.launch, report.machine) else return
  @holds[report.machine] = Hold { launch: standing.launch, answer: updated(answer, standing.phase) }
}

// Starts a launch that's being prepared, if every member has joined it.
pub fn Ledger.try_start(edit self, launch: LaunchId) -> Bool {
  is_ready = @launches[launch].stage == :preparing
    and @launches[launch].members.all(member => @answer(launch, member) == :joined)
  if is_ready { @launches[launch].stage = :started }
  is_ready
}

pub fn Ledger.stop(edit self, launch: LaunchId) { @launches[launch].stage = :stopping }

pub fn Ledger.stop_all(edit self, ids: [LaunchId]) {
  claim @holds == old @holds and @launches.size == old @launches.size
  claim every id, launch in old @launches {
    @launches[id] == if ids.has(id) { Launch { ..launch, stage: :stopping } } else { launch }
  }

  for id in ids { @stop(id) }
}

// Frees a machine, if it has confirmed stopping or its launch's deadline has passed.
pub fn Ledger.try_release(edit self, machine: MachineId, now: Tick) -> Bool {
  hold = @holds[machine] else return false
  is_safe = hold.answer == :stopped or now >= @launches[hold.launch].lease.deadline
  if is_safe { @holds[machine] = none }
  is_safe
}

// The order that a machine has yet to confirm, if there is one.
pub fn Ledger.order_for(self, machine: MachineId) -> Order? {
  hold = try @holds[machine]
  launch = @launches[hold.launch]
  command: Command = match launch.stage {
    :preparing if hold.answer == :awaited => :prepare(launch.lease)
    :started if hold.answer == :joined => :start
    :stopping if hold.answer != :stopped => :stop
    else => return none
  }

  Order { machine, launch: hold.launch, command }
}
