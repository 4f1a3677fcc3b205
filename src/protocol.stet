// What the scheduler and the machines say to each other. Any message may be lost, repeated or
// overtaken, so each names its launch and is safe to receive at any later time.
import ./saves { SavePlan }

pub type Tick = Int
pub type MachineId = Size

// Jobs are numbered by age, so the oldest has the lowest number.
pub type JobId = Size

// A launch is one attempt to run a job. A later launch has a higher number.
pub type LaunchId = Size

// What a machine agrees to when it joins a launch.
pub data Lease {
  job: JobId,
  limit: Int,      // the furthest that the job's progress may go
  deadline: Tick,  // when the machine stops by itself, whatever it has or hasn't heard
  save_plan: SavePlan? = none,
  resumes_from: Size = 0,  // a checkpoint, or 0
} where limit >= 1

// Whether a launch saves at this progress, if it has more to compute.
pub spec fn Lease.saves_at(self, progress: Int) -> Bool {
  @save_plan is some(plan) and @resumes_from < progress < @limit and progress % plan.interval == 0
}

pub type Command = prepare(Lease) | start | stop

// From the scheduler to a machine.
pub data Order { machine: MachineId, launch: LaunchId, command: Command }

// Where a machine stands in a launch. Once it isn't active, it never is again in that launch.
pub table Phase | is_active: Bool {
  joined        | true
  running       | true
  finished      | false
  out_of_time   | false
  stopped       | false
}

// `saved` is the highest checkpoint that the machine has saved in this launch, or 0.
pub data Standing { launch: LaunchId, phase: Phase, saved: Int = 0 }

// From a machine to the scheduler, as an answer and as a heartbeat. A machine that has heard of no
// launch yet has no standing.
pub data Report { machine: MachineId, standing: Standing?, sent_at: Tick }
