// Reads a printed log back into events, so that tests can judge the words that a user sees. It
// shares no code with the narrator, and panics at any line that it doesn't know.
import ./booking { Booking }
import ./ledger { Launch }
import ./planner { Change, Reason, Turn }
import ./protocol { JobId, LaunchId, MachineId }
import ./scenario { Scenario }
import ./scheduler { Notice, Trouble }
import ./simulation { Event, Happening }

// Matches text against a form such as "moved from _ to _", and returns what fills each blank.
fn blanks(text: Str, form: Str) -> List<Text>? {
  (opening, after) = form.cut('_')
  var rest = try text.strip_prefix(opening), found = List<Text>()
  tail = after else return if rest.is_empty() { found } else { none }
  for words in tail.split('_') {
    if words.is_empty() {
      found.push(rest)
      return found
    }

    (blank, more) = rest.cut_text(words)
    found.push(blank)
    rest = try more
  }

  if rest.is_empty() { found } else { none }
}

fn number(text: Str) -> Int { text.to_int() else panic("{text} isn't a number") }

data Transcript { plot: read Scenario, launches: [Launch], reservation: Turn? = none }

// What a line says of a job or a launch is checked against `plot` and `launches`.
pub fn read_log(log: Str, plot: Scenario, launches: [Launch]) -> List<Event> {
  var transcript = Transcript { plot, launches }, events = List<Event>()
  for line in log.lines() {
    (tick, some(rest)) = line.trim_start().cut(' ') else panic("{line} has no tick")
    what: Happening = if rest.strip_prefix("* ") is some(text) {
      :notice(:reservation_changed(transcript.change(text)))
    } else {
      transcript.happening(rest.trim_start())
    }

    events.push(Event { at: number(tick), what })
  }

  events
}

fn Transcript.job(self, name: Str) -> JobId {
  @plot.jobs.find_where(job => job.name == name) else panic("no job is named {name}")
}

fn Transcript.machines(self, text: Str) -> List<MachineId> {
  var machines = List<MachineId>()
  for group in text.split_text(", ") {
    (name, some(range)) = group.cut('.') else panic("{group} names no machine")
    switch = @plot.switches.first_where(each => each.name == name) else panic("no switch {name}")
    (low, high) = range.cut('-')
    for nth in number(low)..=number(high else low) {
      expect 1 <= nth <= switch.end - switch.first
      machines.push(switch.first + nth - 1)
    }
  }

  machines
}

// The machines in the form's one blank.
fn Transcript.named_in(self, text: Str, form: Str) -> List<MachineId>? {
  @machines((try blanks(text, form))[0])
}

fn Transcript.booking(self, text: Str) -> Booking {
  some([start, names]) = blanks(text, "_ on _") else panic("{text} isn't a booking")
  Booking { start: number(start), machines: @machines(names) }
}

fn Transcript.change(edit self, text: Str) -> Change {
  some([name, what, why]) = blanks(text, "_: _: _") else panic("{text} explains nothing")
  job = @job(name)
  (before, after) = @before_and_after(what)
  if after is some(booking) { @reservation = Turn { job, start: booking.start } }
  Change { job, before, after, reason: @reason(why) }
}

fn Transcript.before_and_after(self, text: Str) -> (Booking?, Booking?) {
  if blanks(text, "reserved for _") is some([made]) { return (none, @booking(made)) }
  if blanks(text, "reservation for _ withdrawn") is some([before]) {
    return (@booking(before), none)
  }

  if blanks(text, "reservation for _ at risk") is some([kept]) {
    return (@booking(kept), @booking(kept))
  }

  if blanks(text, "moved from _ to _") is some([before, next]) {
    expect before != next
    return (@booking(before), @booking(next))
  }

  expect text == "can't be reserved"
  (none, none)
}

fn Transcript.reason(self, text: Str) -> Reason {
  if @named_in(text, "it's next in line, and _ may be held until then") is some(busy) {
    return :oldest(busy)
  }

  if @named_in(text, "_ went silent, and there's no replacement") is some(lost) {
    return :at_risk(lost)
  }

  if blanks(text, "_ is older, and is back in line") is some([name]) {
    return :displaced(@job(name))
  }

  match text {
    "no switch has enough machines that answer" => :no_room
    "the result of an earlier launch came in" => :ended
    "it was cancelled" => :cancelled
    else => @causes_of_move(text)
  }
}

fn Transcript.causes_of_move(self, text: Str) -> Reason {
  causes = text.split_text(", and ").list()
  var named = List<List<MachineId>>(), used = 0
  for form in ["_ went silent", "_ came free early", "_ answered again"] {
    if causes.get(used) is some(cause) and @named_in(cause, form) is some(machines) {
      named.push(machines)
      used += 1
    } else {
      named.push([])
    }
  }

  if used < causes.size { panic("{text} isn't a reason") }
  :moved(named[0], named[1], named[2])
}

fn Transcript.happening(self, text: Str) -> Happening {
  if @named_in(text, "(_ crashed)") is some(ids) { return :condition(:down, ids) }
  if @named_in(text, "(_ up and connected again)") is some(ids) { return :condition(:up, ids) }
  if @named_in(text, "(_ cut off from the scheduler)") is some(ids) {
    return :condition(:cut_off, ids)
  }

  if blanks(text, "_: launch _ _") is some([name, nth, what]) {
    id = number(nth) - 1
    expect @launches[id].lease.job == @job(name)
    return :notice(@about_launch(id, what))
  }

  if blanks(text, "_: _") is some([name, what]) { return :notice(@about_job(@job(name), what)) }
  if @named_in(text, "_ went silent") is some(ids) { return :notice(:silent(ids)) }
  :notice(:back(@named_in(text, "_ answered again") else panic("{text} isn't an event")))
}

fn Transcript.about_job(self, id: JobId, text: Str) -> Notice {
  match text {
    "finished" => :ended(id, :finished)
    "stopped at its time limit" => :ended(id, :out_of_time)
    "refused, as no switch has that many machines" => :ended(id, :too_large)
    "cancelled" => :ended(id, :cancelled)
    else => {
      expect text == "submitted, size {@plot.jobs[id].size}, limit {@plot.jobs[id].limit}"
      :submitted(id)
    }
  }
}

fn Transcript.about_launch(self, id: LaunchId, text: Str) -> Notice {
  if text == "starts, as all its members have joined" { return :started(id) }
  if blanks(text, "saved checkpoint _") is some([saved]) { return :saved(id, number(saved)) }
  if @named_in(text, "releases _: stop confirmed") is some(ids) { return :confirmed(id, ids) }
  if @named_in(text, "releases _: deadline passed") is some(ids) { return :expired(id, ids) }
  if blanks(text, "failed, as _; back in the queue") is some([why]) {
    return :failed(id, @trouble(why))
  }

  (launch, gap) = text.cut_text(", in a gap ")
  some([start, deadline]) =
    blanks(launch, "prepares on _, deadline _") else panic("{text} isn't about a launch")
  (names, checkpoint) = start.cut_text(" from checkpoint ")
  expect checkpoint != "0" and number(checkpoint else "0") == @launches[id].lease.resumes_from
  expect @machines(names) == @launches[id].members
  expect number(deadline) == @launches[id].lease.deadline
  if gap is none { return :prepared(id, none) }

  turn = @reservation else panic("there's no gap without a reservation")
  side = if number(deadline) > turn.start { "beside" } else { "before" }
  expect gap == "{side} {@plot.jobs[turn.job].name}'s reservation"
  :prepared(id, turn)
}

fn Transcript.trouble(self, text: Str) -> Trouble {
  if @named_in(text, "_ dropped out") is some([id]) { return :dropped_out(id) }
  if @named_in(text, "_ went silent") is some(ids) { return :silent(ids) }
  if @named_in(text, "_ didn't confirm joining in time") is some(ids) { return :not_joined(ids) }
  expect text == "no result came by its deadline"
  :overdue
}
