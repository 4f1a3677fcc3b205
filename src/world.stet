// The scheduler and its machines, with the proof that their exchange is safe as a whole. A World
// has a method for each thing that can happen, and the simulation can change its nodes in no other
// way. Any message that has ever been sent may be delivered at any time, many times or never.
import ./ledger { Ledger }
import ./machine { Machine }
import ./protocol { JobId, LaunchId, Lease, MachineId, Order, Report, Tick }
import ./scenario { Job }
import ./scheduler { Notice, Scheduler }
import ./topology { Switch }

data Save { machine: MachineId, launch: LaunchId, checkpoint: Int }

pub type World {
  pub readonly now: Tick = 0,
  pub readonly scheduler: Scheduler,
  pub readonly machines: List<Machine>,
  pub readonly work: List<Int> = [],  // how many steps each job really takes
  pub readonly orders: ProofOnly<List<Order>> = proof_only([]),
  pub readonly reports: ProofOnly<List<Report>> = proof_only([]),

  // Which machines have really joined which launches.
  joins: ProofOnly<List<(MachineId, LaunchId)>> = proof_only([]),

  // The saves that machines have really finished.
  saves: ProofOnly<List<Save>> = proof_only([]),

  // Which steps of which jobs have really been computed, in any launch. The first step is 1.
  computed: ProofOnly<List<(JobId, Int)>> = proof_only([]),
}
  claim @machines.size == @scheduler.ledger.holds.size
  claim @work.size == @scheduler.jobs.size

  // No machine runs a launch until all of its members have joined that launch.
  claim every node in @machines {
    if node.phase == :running and node.launch is some(launch) {
      all_joined(@scheduler.ledger, @joins, launch)
    }
  }

  // While a machine is busy with a launch, that launch holds it, so no other can be given it.
  claim every id, node in @machines {
    if node.phase is :joined | :running
        and @now < node.lease.deadline
        and node.launch is some(launch) {
      is_held(@scheduler.ledger, id, launch, node.lease)
    }
  }

  // A launch resumes only from what all the members of an earlier launch of its job have saved.
  claim every id, launch in @scheduler.ledger.launches {
    launch.lease.resumes_from == 0 or any earlier in 0..id {
      all_saved(@scheduler.ledger, @saves, earlier, launch.lease.job, launch.lease.resumes_from)
    }
  }

  // No job finishes before all its work has been computed.
  claim every notice in @scheduler.notices {
    if notice is :ended(job, :finished) { is_done(@computed, @work, job) }
  }

  // A cancel is told of on the tick that it happens.
  claim every notice in @scheduler.notices {
    if notice is :ended(job, :cancelled) { @scheduler.cancelled_at.get(job) == @now }
  }

  // No machine's progress passes the limit of its launch.
  claim every node in @machines { node.lease.resumes_from + node.steps <= node.lease.limit }
  claim every node in @machines {
    if node.phase != :stopped {
      node.launch is some(launch) and @scheduler.ledger.launches.get(launch)?.lease == node.lease
    }
  }

  // No reserved or protected start goes by without the scheduler acting on it.
  claim every promise in @scheduler.planner.promised() { @now <= promise.booking.start }

  // Only `compute` advances a calculation.
  claim every method except [compute, compute_on] {
    @machines.size == old @machines.size and every id, node in old @machines {
      @machines[id].steps == node.steps or @machines[id].steps == 0
    }
  }

  // The rest say why the rules above stay true. Whatever anyone believes about a join is so.
  claim every id, node in @machines {
    if node.phase.is_active and node.launch is some(launch) { @joins.has((id, launch)) }
  }
  claim every id, held in @scheduler.ledger.holds {
    if held is some(hold) and hold.answer == :joined { @joins.has((id, hold.launch)) }
  }
  claim every id, launch in @scheduler.ledger.launches {
    if launch.stage == :started { all_joined(@scheduler.ledger, @joins, id) }
  }

  // A report stays true however late it comes.
  claim every report in @reports {
    report.machine < @machines.size and is_true(report, @machines[report.machine], @joins)
  }

  // A prepare either can't be accepted any more, or is for the launch that holds its machine.
  claim every order in @orders { order.machine < @machines.size }
  claim every order in @orders {
    if order.command is :prepare(lease) {
      @now >= lease.deadline
        or @machines[order.machine].has_reached(order.launch)
        or is_held(@scheduler.ledger, order.machine, order.launch, lease)
    }
  }
  claim every order in @orders {
    if order.command == :start { all_joined(@scheduler.ledger, @joins, order.launch) }
  }

  // Whatever anyone believes about a save is so.
  claim every id, node in @machines {
    if node.launch is some(launch) {
      saved_up_to(@scheduler.ledger, @saves, id, launch, node.saved)
    }
  }
  claim every report in @reports {
    if report.standing is some(said) {
      saved_up_to(@scheduler.ledger, @saves, report.machine, said.launch, said.saved)
    }
  }
  claim every launch: LaunchId {
    every id: MachineId {
      saved_up_to(@scheduler.ledger, @saves, id, launch, @scheduler.known_save(launch, id))
    }
  }
  claim every id, job in @scheduler.jobs {
    job.checkpoint == 0 or any launch in 0..@scheduler.ledger.launches.size {
      all_saved(@scheduler.ledger, @saves, launch, id, job.checkpoint)
    }
  }

  // No progress, checkpoint or result skips a step.
  claim every node in @machines {
    progress = node.lease.resumes_from + node.steps
    is_computed(@computed, node.lease.job, progress)
      and (if node.phase.is_active { progress < node.lease.limit })
      and if node.phase == :finished { is_done(@computed, @work, node.lease.job) }
  }
  claim every save in @saves {
    @scheduler.ledger.launches.get(save.launch) is some(launch)
      and is_computed(@computed, launch.lease.job, save.checkpoint)
  }
  claim every id, job in @scheduler.jobs { is_computed(@computed, id, job.checkpoint) }
  claim every launch in @scheduler.ledger.launches {
    launch.lease.resumes_from < launch.lease.limit
      and is_computed(@computed, launch.lease.job, launch.lease.resumes_from)
  }
  claim every report in @reports {
    if report.standing is some(said) and said.phase == :finished {
      @scheduler.ledger.launches.get(said.launch) is some(launch)
        and is_done(@computed, @work, launch.lease.job)
    }
  }

spec fn is_computed(computed: [(JobId, Int)], job: JobId, progress: Int) -> Bool {
  every step in 1..=progress { computed.has((job, step)) }
}

spec fn is_done(computed: [(JobId, Int)], work: [Int], job: JobId) -> Bool {
  job < work.size and is_computed(computed, job, work[job])
}

spec fn has_saved(saves: [Save], machine: Int, launch: Int, checkpoint: Int) -> Bool {
  any save in saves {
    save.machine == machine and save.launch == launch and save.checkpoint == checkpoint
  }
}

spec fn all_saved(books: Ledger, saves: [Save], id: Int, job: Int, checkpoint: Int) -> Bool {
  books.launches.get(id) is some(launch)
    and launch.lease.job == job
    and launch.lease.saves_at(checkpoint)
    and every member in launch.members { has_saved(saves, member, id, checkpoint) }
}

// The machine has saved this checkpoint, and each one before it in this launch.
spec fn saved_up_to(books: Ledger, saves: [Save], machine: Int, id: Int, highest: Int) -> Bool {
  highest == 0
    or (books.launches.get(id) is some(launch)
      and launch.lease.saves_at(highest)
      and every point in 1..=highest {
        if launch.lease.saves_at(point) { has_saved(saves, machine, id, point) }
      })
}

spec fn all_joined(books: Ledger, joins: [(MachineId, LaunchId)], launch: LaunchId) -> Bool {
  launch < books.launches.size
    and every member in books.launches[launch].members { joins.has((member, launch)) }
}

spec fn is_held(books: Ledger, id: MachineId, launch: LaunchId, lease: Lease) -> Bool {
  id < books.holds.size
    and books.holds[id] is some(hold)
    and hold.launch == launch
    and hold.answer != :stopped
    and launch < books.launches.size
    and books.launches[launch].lease == lease
}

spec fn is_true(report: Report, sender: Machine, joins: [(MachineId, LaunchId)]) -> Bool {
  standing = report.standing else return true
  if standing.phase.is_active { return joins.has((report.machine, standing.launch)) }
  sender.has_reached(standing.launch)
    and not (sender.launch == standing.launch and sender.phase.is_active)
}

pub fn World.new(switches: [Switch], timeout: Int) -> World {
  scheduler = Scheduler(switches, timeout)
  World { machines: List.filled(scheduler.ledger.holds.size, Machine()), scheduler }
}

// The scheduler has passed on all its notices, and acted on each promised start that has come.
pub spec fn World.is_tick_done(self) -> Bool {
  @scheduler.notices.is_empty()
    and every promise in @scheduler.planner.promised() { @now < promise.booking.start }
}

pub fn World.pass_time(edit self) {
  proved require @is_tick_done()

  @now += 1
}

// What can happen at the scheduler.

pub fn World.submit(edit self, job: Job) {
  claim @work == old @work + [job.work]
  claim @scheduler.jobs.size == old @scheduler.jobs.size + 1
  claim (old @scheduler.jobs).is_prefix_of(@scheduler.jobs)
  claim @scheduler.jobs.last() is some(entry)
    and entry.request.size == job.size
    and entry.limit == job.limit
    and entry.save_plan == job.save_plan

  @scheduler.submit(job.size, job.limit, job.save_plan)
  @work.push(job.work)
}

pub fn World.deliver_report(edit self, report: Report) {
  proved require @reports.has(report)

  claim @scheduler.jobs.size == old @scheduler.jobs.size
    and every id, job in old @scheduler.jobs { @scheduler.jobs[id].asks_the_same_as(job) }
  claim every id, job in old @scheduler.jobs {
    if job.has_ended { @scheduler.jobs[id].has_ended }
  }

  @scheduler.receive(report)
}

pub fn World.cancel(edit self, job: JobId) {
  claim @scheduler.jobs.size == old @scheduler.jobs.size
    and every id, was in old @scheduler.jobs { @scheduler.jobs[id].asks_the_same_as(was) }
  claim every id, at in @scheduler.cancelled_at {
    (old @scheduler.cancelled_at).get(id) == at or (id == job and at == @now)
  }

  @scheduler.cancel(job, @now)
}

pub fn World.schedule(edit self) -> (List<Order>, List<Notice>) {
  claim @orders == old @orders + result.0 and @scheduler.jobs == old @scheduler.jobs
  claim @are_all_done(result.1)
  claim every notice in result.1 { @scheduler.agrees_with(notice) }
  claim every notice in result.1 {
    if notice is :ended(job, :cancelled) { @scheduler.cancelled_at.get(job) == @now }
  }

  (orders, notices) = @scheduler.tick(@now)
  @orders = proof_only(@orders + orders)
  (orders, notices)
}

// Each job that these notices call finished has had all its work computed.
pub spec fn World.are_all_done(self, notices: [Notice]) -> Bool {
  every notice in notices {
    if notice is :ended(job, :finished) { is_done(@computed, @work, job) }
  }
}

// What can happen on a machine.

pub fn World.crash(edit self, id: MachineId) { @machines[id].halt() }
pub fn World.watch_deadline(edit self, id: MachineId) { @machines[id].watch_deadline(@now) }

pub fn World.report_from(edit self, id: MachineId) -> Report {
  claim @reports == old @reports + [result]

  report = Report { machine: id, standing: @machines[id].standing(), sent_at: @now }
  @reports = proof_only(@reports + [report])
  report
}

pub fn World.deliver_order(edit self, order: Order) {
  proved require @orders.has(order)

  @machines[order.machine].obey(order, @now)
  node = @machines[order.machine]
  if node.phase == :joined and node.launch is some(launch) {
    @joins = proof_only(@joins + [(order.machine, launch)])
  }
}

// Whether this machine is ready to compute for a launch, and so is each of that launch's members.
pub spec fn World.is_in_whole_gang(self, id: Int) -> Bool {
  @machines.get(id)?.launch is some(launch) and @is_ready(id, launch) and @is_whole(launch)
}

spec fn World.is_whole(self, launch: LaunchId) -> Bool {
  launch < @scheduler.ledger.launches.size
    and every member in @scheduler.ledger.launches[launch].members { @is_ready(member, launch) }
}

spec fn World.is_ready(self, id: Int, launch: LaunchId) -> Bool {
  @machines.get(id) is some(node)
    and node.launch == launch
    and node.phase == :running
    and @now < node.lease.deadline
    and node.saving_for <= 0
}

// The members of a gang exchange data at each step, so it stalls unless all of them are running
// and none is saving.
pub fn World.who_can_compute(self) -> List<Bool> {
  claim result.size == @machines.size
  claim every id, can_compute in result { can_compute == @is_in_whole_gang(id) }

  var is_whole = Map<LaunchId, Bool>(), answers = List.filled(@machines.size, false)
  for id, node in @machines {
    invariant every launch, known in is_whole { known == @is_whole(launch) }

    if not node.is_ready(@now) { continue }
    launch = node.launch else continue
    answers[id] = is_whole.get_or_insert_by(launch, () => @all_ready(launch))
  }

  answers
}

fn World.all_ready(self, launch: LaunchId) -> Bool {
  claim result == @is_whole(launch)

  @scheduler.ledger.launches[launch].members.all(
    member => @machines[member].launch == launch and @machines[member].is_ready(@now)
  )
}

// Spends a tick on each machine that can compute or is saving.
pub fn World.compute(edit self, can_compute: [Bool]) {
  proved require can_compute.size == @machines.size
  proved require every id, answer in can_compute { answer == @is_in_whole_gang(id) }

  // Each member of a whole gang advances one step, and no other machine does.
  claim @machines.size == old @machines.size and every id, node in old @machines {
    @machines[id].steps == node.steps + Int((old self).is_in_whole_gang(id))
  }

  for id, answer in can_compute {
    invariant @machines.size == old @machines.size and every other, node in old @machines {
      @machines[other].steps == node.steps + Int(other < id and can_compute[other])
    }

    if answer { @compute_on(id) } else if @machines[id].is_saving(@now) { @save_on(id) }
  }
}

spec fn World.differs_only_at(self, id: MachineId, earlier: World) -> Bool {
  id < @machines.size
    and @machines.size == earlier.machines.size
    and every other, node in earlier.machines { other == id or @machines[other] == node }
}

fn World.compute_on(edit self, id: MachineId) {
  claim @differs_only_at(id, old self) and @machines[id].steps == (old @machines)[id].steps + 1

  edit node = @machines[id]
  node.compute(@work[node.lease.job], @now)
  @computed = proof_only(@computed + [(node.lease.job, node.progress())])
}

fn World.save_on(edit self, id: MachineId) {
  claim @differs_only_at(id, old self) and @machines[id].steps == (old @machines)[id].steps

  edit node = @machines[id]
  node.save(@now)
  if node.saving_for == 0 and node.launch is some(launch) {
    @saves = proof_only(@saves + [Save { machine: id, launch, checkpoint: node.saved }])
  }
}
