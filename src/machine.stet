// The rules that each machine follows.
import ./protocol { LaunchId, Lease, Order, Phase, Standing, Tick }

pub type Machine {
  // The newest launch that it has heard of. This is on disk, so that even after a crash a late
  // order can't revive a launch that the machine has said it stopped.
  pub readonly launch: LaunchId? = none,
  pub readonly phase: Phase = :stopped,
  pub readonly lease: Lease = Lease { job: 0, limit: 1, deadline: 0 },
  pub readonly steps: Int = 0,       // computed in this launch
  pub readonly saving_for: Int = 0,  // the ticks left of the save that it last began
  pub readonly saved: Int = 0,       // its highest checkpoint in this launch, which is on disk too
}
  claim if @phase.is_active { @launch is not none }
  claim @steps >= 0

  // It saves at each of its lease's checkpoints in turn, and nowhere else.
  claim @saved == 0 or (@lease.saves_at(@saved) and @saved <= @lease.resumes_from + @steps)
  claim if @saving_for > 0 { @lease.saves_at(@lease.resumes_from + @steps) }
  claim if @phase.is_active {
    every point in @saved + 1..=@lease.resumes_from + @steps {
      if @lease.saves_at(point) { point == @lease.resumes_from + @steps and @saving_for > 0 }
    }
  }

pub fn Machine.new() -> Machine { Machine {} }

pub fn Machine.progress(self) -> Int { @lease.resumes_from + @steps }

pub fn Machine.is_busy(self, now: Tick) -> Bool { @phase.is_active and now < @lease.deadline }

fn Machine.is_running(self, now: Tick) -> Bool { @phase == :running and now < @lease.deadline }

pub fn Machine.is_saving(self, now: Tick) -> Bool { @is_running(now) and @saving_for > 0 }

// Whether it could compute, if the rest of its gang could.
pub fn Machine.is_ready(self, now: Tick) -> Bool { @is_running(now) and not @is_saving(now) }

// Whether it has heard of this launch or a later one.
pub fn Machine.has_reached(self, launch: LaunchId) -> Bool {
  @launch is some(newest) and newest >= launch
}

pub fn Machine.standing(self) -> Standing? {
  Standing { launch: try @launch, phase: @phase, saved: @saved }
}

pub fn Machine.obey(edit self, order: Order, now: Tick) {
  // It only begins to run when it's told to start the very launch that it has joined.
  claim if @phase == :running and self != old self {
    order.command == :start and old @phase == :joined and old @launch == order.launch
  }

  // It never goes back to a launch that it has left.
  claim if @phase.is_active and not (old @phase).is_active {
    not (old self).has_reached(order.launch)
  }

  is_new = not @has_reached(order.launch) and not @is_busy(now)
  is_current = @launch == order.launch and @is_busy(now)
  match order.command {
    :prepare(lease) => if is_new and now < lease.deadline {
      self = Machine { launch: order.launch, phase: :joined, lease }
    }
    :start => if is_current { @phase = :running }
    // A stop may overtake its prepare, which must then be refused when it comes.
    :stop if is_new => self = Machine { launch: order.launch, phase: :stopped }
    :stop => if is_current { @phase = :stopped }
  }
}

// Computes one step of a calculation that takes `work` steps in all.
pub fn Machine.compute(edit self, work: Int, now: Tick) {
  require @is_ready(now)

  progress = @progress() + 1
  @steps += 1
  if progress >= work {
    @phase = :finished
  } else if progress >= @lease.limit {
    @phase = :out_of_time
  } else if @lease.save_plan is some(plan) and progress % plan.interval == 0 {
    @saving_for = plan.duration
  }
}

// Spends one tick on the save that's under way.
pub fn Machine.save(edit self, now: Tick) {
  require @is_saving(now)

  if @saving_for == 1 { @saved = @progress() }
  @saving_for -= 1
}

pub fn Machine.watch_deadline(edit self, now: Tick) {
  if now >= @lease.deadline { @halt() }
}

// Drops the calculation and any unfinished save, as a crash does. A result or a checkpoint that it
// already has is kept.
pub fn Machine.halt(edit self) {
  if @phase.is_active { @phase = :stopped }
}
