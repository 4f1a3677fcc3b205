// Tells a run's events in words, with an explanation of each change to a reservation.
import ./booking { Booking }
import ./planner { Change, Reason }
import ./protocol { JobId, LaunchId, MachineId }
import ./scenario { Scenario }
import ./scheduler { Notice, Outcome, Trouble }
import ./simulation { Happening, Run }
import ./topology

type Narrator { scenario: read Scenario, run: read Run }

// One line for each event. A star marks those that are about reservations.
pub fn tell(scenario: Scenario, run: Run) -> Text {
  narrator = Narrator { scenario, run }
  width = "{run.last_tick}".size
  var text = ""
  for event in run.events {
    tick = "{event.at}".pad_start(width)
    mark = if event.what is :notice(:reservation_changed(_)) { "*" } else { " " }
    text.add("{tick} {mark} {narrator.happening(event.what)}\n")
  }

  text
}

pub table outcome_text(outcome: Outcome) -> Str {
  :finished    => "finished"
  :out_of_time => "stopped at its time limit"
  :too_large   => "refused, as no switch has that many machines"
  :cancelled   => "cancelled"
}

fn Narrator.names(self, machines: [MachineId]) -> Text {
  topology.names(@scenario.switches, machines)
}

fn Narrator.job(self, job: JobId) -> Str { @scenario.jobs[job].name }

fn Narrator.launch(self, launch: LaunchId) -> Text {
  "{@job(@run.launches[launch].lease.job)}: launch {launch + 1}"
}

fn Narrator.happening(self, what: Happening) -> Text {
  match what {
    :notice(notice) => @notice(notice)
    :condition(:down, machines) => "({@names(machines)} crashed)"
    :condition(:cut_off, machines) => "({@names(machines)} cut off from the scheduler)"
    :condition(:up, machines) => "({@names(machines)} up and connected again)"
  }
}

fn Narrator.notice(self, notice: Notice) -> Text {
  match notice {
    :submitted(id) => {
      job = @scenario.jobs[id]
      "{job.name}: submitted, size {job.size}, limit {job.limit}"
    }
    :reservation_changed(change) =>
      "{@job(change.job)}: {@change(change)}: {@reason(change.reason)}"
    :prepared(id, ahead_of) => {
      launch = @run.launches[id]
      var text = "{@launch(id)} prepares on {@names(launch.members)}"
      if launch.lease.resumes_from > 0 { text.add(" from checkpoint {launch.lease.resumes_from}") }
      text.add(", deadline {launch.lease.deadline}")
      turn = ahead_of else return text
      side = if launch.lease.deadline <= turn.start { "before" } else { "beside" }
      "{text}, in a gap {side} {@job(turn.job)}'s reservation"
    }
    :started(id) => "{@launch(id)} starts, as all its members have joined"
    :saved(id, checkpoint) => "{@launch(id)} saved checkpoint {checkpoint}"
    :failed(id, trouble) => "{@launch(id)} failed, as {@trouble(trouble)}; back in the queue"
    :confirmed(id, machines) => "{@launch(id)} releases {@names(machines)}: stop confirmed"
    :expired(id, machines) => "{@launch(id)} releases {@names(machines)}: deadline passed"
    :ended(job, outcome) => "{@job(job)}: {outcome_text(outcome)}"
    :silent(machines) => "{@names(machines)} went silent"
    :back(machines) => "{@names(machines)} answered again"
  }
}

fn Narrator.trouble(self, trouble: Trouble) -> Text {
  match trouble {
    :dropped_out(machine) => "{@names([machine])} dropped out"
    :silent(machines) => "{@names(machines)} went silent"
    :not_joined(machines) => "{@names(machines)} didn't confirm joining in time"
    :overdue => "no result came by its deadline"
  }
}

fn Narrator.booking(self, booking: Booking) -> Text {
  "{booking.start} on {@names(booking.machines)}"
}

fn Narrator.change(self, change: Change) -> Text {
  match (change.before, change.after) {
    (none, none) => "can't be reserved"
    (none, some(after)) => "reserved for {@booking(after)}"
    (some(before), none) => "reservation for {@booking(before)} withdrawn"
    (some(before), some(after)) if before == after => "reservation for {@booking(before)} at risk"
    (some(before), some(after)) => "moved from {@booking(before)} to {@booking(after)}"
  }
}

fn Narrator.reason(self, reason: Reason) -> Text {
  match reason {
    :oldest(busy) => "it's next in line, and {@names(busy)} may be held until then"
    :moved(lost, freed, returned) => {
      var causes = List<Text>()
      if not lost.is_empty() { causes.push("{@names(lost)} went silent") }
      if not freed.is_empty() { causes.push("{@names(freed)} came free early") }
      if not returned.is_empty() { causes.push("{@names(returned)} answered again") }
      causes.join(", and ")
    }
    :at_risk(lost) => "{@names(lost)} went silent, and there's no replacement"
    :no_room => "no switch has enough machines that answer"
    :displaced(older) => "{@job(older)} is older, and is back in line"
    :ended => "the result of an earlier launch came in"
    :cancelled => "it was cancelled"
  }
}
