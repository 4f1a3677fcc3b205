// The scheduler's side of the prepare-and-start exchange: which launch holds each machine, what
// each has answered, and what it may be told. Whatever decides which jobs run has to go through it.
import ./protocol { Command, LaunchId, Lease, MachineId, Order, Phase, Report, Tick }

pub type Stage = preparing | started | stopping
pub data Launch { members: List<MachineId>, lease: Lease, prepared_at: Tick, stage: Stage }

// The furthest that a machine is known to have got in the launch that holds it.
pub type Answer = awaited | joined | running | stopped
pub data Hold { launch: LaunchId, answer: Answer }

pub type Ledger { pub readonly holds: List<Hold?>, pub readonly launches: List<Launch> }
  claim every held in @holds {
    if held is some(hold) { hold.launch < @launches.size }
  }
  claim every machine, held in @holds {
    if held is some(hold) { @launches[hold.launch].members.has(machine) }
  }

// All that a scheduler may do to its ledger between two reports, whatever its policy.
pub spec fn Ledger.may_follow(self, earlier: Ledger, now: Tick) -> Bool {
  opaque
  @releases_safely(earlier, now) and @starts_safely(earlier)
}

// A hold ends only when its machine has confirmed stopping, or its launch's deadline has passed.
pub spec fn Ledger.releases_safely(self, earlier: Ledger, now: Tick) -> Bool {
  @holds.size == earlier.holds.size and every machine, held in earlier.holds {
    if @holds[machine] != held {
      (if held is some(hold) {
        hold.answer == :stopped or now >= earlier.launches[hold.launch].lease.deadline
      }) and (if @holds[machine] is some(hold) { hold.answer == :awaited })
    }
  }
}

// A launch keeps its members and its lease, and starts only when each has answered that it joined.
pub spec fn Ledger.starts_safely(self, earlier: Ledger) -> Bool {
  earlier.launches.size <= @launches.size
    and (every id, launch in earlier.launches {
      @launches[id].members == launch.members and @launches[id].lease == launch.lease
    })
    and every id, launch in @launches {
      if launch.stage == :started and earlier.launches.get(id)?.stage != :started {
        every member in launch.members {
          member < earlier.holds.size
            and earlier.holds[member] is some(hold)
            and hold.launch == id
            and hold.answer == :joined
        }
      }
    }
}

// A report changes only its own machine's answer, to what it says of the launch that holds that.
pub spec fn Ledger.learns_only(self, earlier: Ledger, report: Report) -> Bool {
  @holds.size == earlier.holds.size and every machine, held in earlier.holds {
    if @holds[machine] != held {
      machine == report.machine
        and report.standing is some(said)
        and held is some(before)
        and @holds[machine] is some(after)
        and before.launch == said.launch
        and after.launch == said.launch
        and (after.answer == :stopped) == (said.phase is :finished | :out_of_time | :stopped)
    }
  }
}

pub fn Ledger.new(machines: Size) -> Ledger {
  Ledger { holds: List.filled(machines, none), launches: [] }
}

// Returns none if this launch doesn't hold the machine.
pub fn Ledger.answer(self, launch: LaunchId, machine: MachineId) -> Answer? {
  if @holds[machine] is some(hold) and hold.launch == launch { hold.answer } else { none }
}

pub spec fn Ledger.held_until(self, machine: MachineId) -> Tick? {
  if machine < @holds.size and @holds[machine] is some(hold) {
    @launches[hold.launch].lease.deadline
  } else {
    none
  }
}

// Nothing holds this machine past that tick.
pub spec fn Ledger.is_free_by(self, machine: MachineId, tick: Tick) -> Bool {
  machine < @holds.size and (@held_until(machine) else tick) <= tick
}

// Begins a launch on machines that nothing holds.
pub fn Ledger.open(edit self, members: [MachineId], lease: Lease, now: Tick) -> LaunchId {
  require every member in members { member < @holds.size and @holds[member] is none }

  claim @launches
    == old @launches + [Launch { members, lease, prepared_at: now, stage: :preparing }]
  claim result == old @launches.size
  claim @holds.size == old @holds.size and every machine, held in old @holds {
    @holds[machine]
      == if members.has(machine) { Hold { launch: result, answer: :awaited } } else { held }
  }

  launch = @launches.size
  @launches.push(Launch { members, lease, prepared_at: now, stage: :preparing })
  for member in members { @holds[member] = Hold { launch, answer: :awaited } }
  launch
}

// Reports arrive in any order, so an answer only ever moves forward.
table updated(answer: Answer, phase: Phase) -> Answer {
  _        | :finished or :out_of_time or :stopped => :stopped
  :stopped | _                                     => :stopped
  :running | _                                     => :running
  _        | :running                              => :running
  _        | :joined                               => :joined
}

// A report counts only for the launch that it names.
pub fn Ledger.record(edit self, report: Report) {
  standing = report.standing else return
  answer = @answer(standing.launch, report.machine) else return
  @holds[report.machine] = Hold { launch: standing.launch, answer: updated(answer, standing.phase) }
}

// Starts a launch that's being prepared, if every member has joined it.
pub fn Ledger.try_start(edit self, launch: LaunchId) -> Bool {
  is_ready = @launches[launch].stage == :preparing
    and @launches[launch].members.all(member => @answer(launch, member) == :joined)
  if is_ready { @launches[launch].stage = :started }
  is_ready
}

pub fn Ledger.stop(edit self, launch: LaunchId) { @launches[launch].stage = :stopping }

pub fn Ledger.stop_all(edit self, ids: [LaunchId]) {
  claim @holds == old @holds and @launches.size == old @launches.size
  claim every id, launch in old @launches {
    @launches[id] == if ids.has(id) { Launch { ..launch, stage: :stopping } } else { launch }
  }

  for id in ids { @stop(id) }
}

// Frees a machine, if it has confirmed stopping or its launch's deadline has passed.
pub fn Ledger.try_release(edit self, machine: MachineId, now: Tick) -> Bool {
  hold = @holds[machine] else return false
  is_safe = hold.answer == :stopped or now >= @launches[hold.launch].lease.deadline
  if is_safe { @holds[machine] = none }
  is_safe
}

// An order goes only to a machine that its launch holds, and only for that launch's stage.
pub spec fn Ledger.allows(self, order: Order) -> Bool {
  order.machine < @holds.size
    and @holds[order.machine] is some(hold)
    and hold.launch == order.launch
    and match order.command {
      :prepare(lease) => @launches[hold.launch].stage == :preparing
        and hold.answer != :stopped
        and lease == @launches[hold.launch].lease
      :start => @launches[hold.launch].stage == :started
      :stop => @launches[hold.launch].stage == :stopping
    }
}

// The order that a machine has yet to confirm, if there is one.
pub fn Ledger.order_for(self, machine: MachineId) -> Order? {
  claim if result is some(order) { @allows(order) }

  hold = try @holds[machine]
  launch = @launches[hold.launch]
  command: Command = match launch.stage {
    :preparing if hold.answer == :awaited => :prepare(launch.lease)
    :started if hold.answer == :joined => :start
    :stopping if hold.answer != :stopped => :stop
    else => return none
  }

  Order { machine, launch: hold.launch, command }
}

pub proof fn steps_chain(first: Ledger, second: Ledger, third: Ledger, now: Tick) {
  require second.may_follow(first, now), third.may_follow(second, now)

  claim third.may_follow(first, now)
}
