// The proof that the exchange is safe as a whole. A World joins the real Ledger to any number of
// real Machines, and has a method for each thing that can happen. Every message ever sent stays in
// it, to be delivered at any time, many times or never. The program doesn't run this module.
import ./ledger { Ledger }
import ./machine { Machine }
import ./protocol { LaunchId, Lease, MachineId, Order, Report, Tick }

pub type World {
  now: Tick,
  ledger: Ledger,
  machines: List<Machine>,
  orders: List<Order>,
  reports: List<Report>,
  joins: List<(MachineId, LaunchId)>,  // which machines have really joined which launches
}
  claim @machines.size == @ledger.holds.size

  // No machine runs a launch until all of its members have joined that launch.
  claim every node in @machines {
    if node.phase == :running and node.launch is some(launch) {
      all_joined(@ledger, @joins, launch)
    }
  }

  // While a machine is busy with a launch, that launch holds it, so no other can be given it.
  claim every id, node in @machines {
    if node.phase is :joined | :running
        and @now < node.lease.deadline
        and node.launch is some(launch) {
      is_held(@ledger, id, launch, node.lease)
    }
  }

  // The rest say why those two stay true. Whatever anyone believes about a join is so.
  claim every id, node in @machines {
    if node.phase.is_active and node.launch is some(launch) { @joins.has((id, launch)) }
  }
  claim every id, held in @ledger.holds {
    if held is some(hold) and hold.answer == :joined { @joins.has((id, hold.launch)) }
  }
  claim every id, launch in @ledger.launches {
    if launch.stage == :started { all_joined(@ledger, @joins, id) }
  }

  // A report stays true however late it comes.
  claim every report in @reports {
    report.machine < @machines.size and is_true(report, @machines[report.machine], @joins)
  }

  // A prepare either can't be accepted any more, or is for the launch that holds its machine.
  claim every order in @orders { order.machine < @machines.size }
  claim every order in @orders {
    if order.command is :prepare(lease) {
      @now >= lease.deadline
        or @machines[order.machine].has_reached(order.launch)
        or is_held(@ledger, order.machine, order.launch, lease)
    }
  }
  claim every order in @orders {
    if order.command == :start { all_joined(@ledger, @joins, order.launch) }
  }

spec fn all_joined(books: Ledger, joins: [(MachineId, LaunchId)], launch: LaunchId) -> Bool {
  launch < books.launches.size
    and every member in books.launches[launch].members { joins.has((member, launch)) }
}

spec fn is_held(books: Ledger, id: MachineId, launch: LaunchId, lease: Lease) -> Bool {
  id < books.holds.size
    and books.holds[id] is some(hold)
    and hold.launch == launch
    and hold.answer != :stopped
    and launch < books.launches.size
    and books.launches[launch].lease == lease
}

spec fn is_true(report: Report, sender: Machine, joins: [(MachineId, LaunchId)]) -> Bool {
  standing = report.standing else return true
  if standing.phase.is_active { return joins.has((report.machine, standing.launch)) }
  sender.has_reached(standing.launch)
    and not (sender.launch == standing.launch and sender.phase.is_active)
}

pub fn World.new(size: Size) -> World {
  World {
    now: 0,
    ledger: Ledger(size),
    machines: List.filled(size, Machine()),
    orders: [],
    reports: [],
    joins: [],
  }
}

pub fn World.pass_time(edit self) { @now += 1 }

// What a scheduler can do, whatever its policy.

pub fn World.open(edit self, members: [MachineId], lease: Lease) {
  _ = @ledger.open(members, lease)
}

pub fn World.start(edit self, launch: LaunchId) { _ = @ledger.try_start(launch) }
pub fn World.stop(edit self, launch: LaunchId) { @ledger.stop(launch) }
pub fn World.release(edit self, id: MachineId) { _ = @ledger.try_release(id, @now) }
pub fn World.deliver_report(edit self, which: Size) { @ledger.record(@reports[which]) }

pub fn World.send_order(edit self, id: MachineId) {
  if @ledger.order_for(id) is some(order) { @orders.push(order) }
}

// What can happen on a machine.

pub fn World.crash(edit self, id: MachineId) { @machines[id].halt() }
pub fn World.watch_deadline(edit self, id: MachineId) { @machines[id].watch_deadline(@now) }
pub fn World.compute(edit self, id: MachineId, work: Int) { @machines[id].compute(work, @now) }

pub fn World.send_report(edit self, id: MachineId) {
  @reports.push(Report { machine: id, standing: @machines[id].standing(), sent_at: @now })
}

pub fn World.deliver_order(edit self, which: Size) {
  order = @orders[which]
  @machines[order.machine].obey(order, @now)
  node = @machines[order.machine]
  if node.phase == :joined and node.launch is some(launch) { @joins.push((order.machine, launch)) }
}
