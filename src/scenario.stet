// Reads a scenario: the switches, the jobs, and what goes wrong. README.md gives the format.
import ./booking { GangSize }
import ./network { Quality }
import ./protocol { MachineId, Tick }
import ./saves { SavePlan, running_time }
import ./topology { Switch, machines_named }

// These keep sums of times far from overflow, and a slip of the keyboard from using all memory.
const max_number = 1_000_000_000
const max_machines = 1_000_000

const default_timeout = 20

// `work` is how long the calculation really takes, which the scheduler isn't told.
pub data Job {
  name: Text,
  size: GangSize,
  limit: Int,
  work: Int,
  at: Tick,
  save_plan: SavePlan? = none,
  cancel_at: Tick? = none,
}

// A crash stops a machine. A cut leaves it computing, but out of the scheduler's reach.
pub type FaultKind = crash | cut
pub data Fault { kind: FaultKind, machines: List<MachineId>, at: Tick, until: Tick? }

pub data Scenario {
  switches: List<Switch> = [],
  jobs: List<Job> = [],  // oldest first
  faults: List<Fault> = [],
  quality: Quality = Quality {},
  timeout: Int = default_timeout,
}

pub data Invalid { message: Text }

// The words that a line can begin with.
type Keyword = switch | job | cancel | crash | cut | network

fn any_keyword() -> Text {
  names = Keyword.all.map(keyword => keyword.name)
  "{names[..names.size - 1].join(", ")} or {names[names.size - 1]}"
}

// The `key=number` words of a line that haven't been used yet.
type Fields { unused: Map<Text, Text> }

fn Fields.new(words: [Str]) -> Fields {
  var unused = Map<Text, Text>()
  for word in words {
    (key, some(value)) = word.cut('=')
      else fail Invalid { message: "expected key=number, not {word}" }
    if unused.has(key) { fail Invalid { message: "{key} is given twice" } }
    unused[key] = value
  }

  Fields { unused }
}

fn Fields.optional(edit self, key: Str, low: Int, high: Int = max_number) -> Int? {
  text = try @unused.swap_remove(key)
  if text.to_int() is some(number) and low <= number <= high { return number }
  fail Invalid { message: "{key} must be a whole number from {low} to {high.with_commas()}" }
}

fn Fields.required(edit self, key: Str, low: Int) -> Int {
  @optional(key, low) else fail Invalid { message: "{key} is missing" }
}

fn Fields.finish(self) {
  if @unused.keys().first() is some(key) { fail Invalid { message: "unknown key {key}" } }
}

// A scenario as far as it has been read. Its switches and jobs are by name, in the order written.
data Draft {
  switches: Map<Text, Switch> = Map(),
  machine_count: Size = 0,
  jobs: Map<Text, Job> = Map(),
  faults: List<Fault> = [],
  quality: Quality? = none,
  timeout: Int = default_timeout,
}

pub fn parse(text: Str) -> Scenario {
  var draft = Draft {}
  for index, line in text.lines() {
    words = line.cut('#').0.words().list()
    draft.add_line(words) catch problem {
      fail Invalid { message: "line {index + 1}: {problem.message}" }
    }
  }

  if draft.switches.is_empty() { fail Invalid { message: "the scenario has no switch" } }
  var jobs = draft.jobs.values()
  jobs.sort_by(job => job.at)
  Scenario {
    switches: draft.switches.values(),
    jobs,
    faults: take draft.faults,
    quality: draft.quality else Quality {},
    timeout: draft.timeout,
  }
}

fn Draft.add_line(edit self, words: [Str]) {
  first = words.first() else return
  keyword = Keyword.from_name(first)
    else fail Invalid { message: "expected {any_keyword()}, not {first}" }
  match keyword {
    :network => {
      if @quality is not none { fail declared_twice("the network") }
      @set_network(Fields(words[1..]))
    }
    :switch => {
      name = new_name(words)
      if @switches.has(name) { fail declared_twice("switch {name}") }
      @add_switch(name, Fields(words[2..]))
    }
    :job => {
      name = new_name(words)
      if @jobs.has(name) { fail declared_twice("job {name}") }
      @add_job(name, Fields(words[2..]))
    }
    :cancel => @add_cancel(subject(words), Fields(words[2..]))
    :crash => @add_fault(:crash, subject(words), Fields(words[2..]))
    :cut => @add_fault(:cut, subject(words), Fields(words[2..]))
  }
}

fn declared_twice(what: Str) -> Invalid { Invalid { message: "{what} is declared twice" } }

fn subject(words: [Str]) -> Str {
  if words.get(1) is some(name) and not name.contains("=") { return name }
  fail Invalid { message: "expected a name after {words[0]}" }
}

fn new_name(words: [Str]) -> Str {
  name = subject(words)
  if name.char_list().any(letter => letter.is_unsafe_to_print()) {
    fail Invalid { message: "a name can't have control characters" }
  }

  name
}

fn Draft.set_network(edit self, take fields: Fields) {
  quality = Quality {
    loss: fields.optional("loss", 0, 100) else 0,
    duplicate: fields.optional("duplicate", 0, 100) else 0,
    late: fields.optional("late", 0, 100) else 0,
    delay: fields.optional("delay", 1) else 1,
  }

  @quality = quality
  @timeout = fields.optional("timeout", 1) else max(default_timeout, 5 * quality.delay)
  fields.finish()
}

fn Draft.add_switch(edit self, name: Str, take fields: Fields) {
  if name.contains(".") { fail Invalid { message: "a switch's name can't have a dot" } }
  first = @machine_count
  end = first + fields.required("machines", 1)
  if end > max_machines {
    fail Invalid { message: "more than {max_machines.with_commas()} machines" }
  }

  @switches[name] = Switch { name, first, end }
  @machine_count = end
  fields.finish()
}

fn Draft.add_job(edit self, name: Str, take fields: Fields) {
  size = fields.required("size", 1)
  limit = fields.required("limit", 1)
  work = fields.optional("work", 1) else limit
  at = fields.optional("at", 0) else 0
  interval = fields.optional("checkpoint", 1)
  duration = fields.optional("save", 1)
  fields.finish()
  if interval is none and duration is not none { fail Invalid { message: "save needs checkpoint" } }

  save_plan = interval.map(ticks => SavePlan { interval: ticks, duration: duration else 1 })
  if running_time(0, limit, save_plan) > max_number {
    fail Invalid { message: "limit and saves come to over a billion ticks" }
  }

  @jobs[name] = Job { name, size, limit, work, at, save_plan }
}

fn Draft.add_cancel(edit self, name: Str, take fields: Fields) {
  edit job = @jobs.get(name) else fail Invalid { message: "no job above is named {name}" }
  at = fields.required("at", 0)
  fields.finish()

  if at < job.at {
    fail Invalid { message: "{name} is cancelled before it's submitted" }
  }

  if job.cancel_at is not none { fail Invalid { message: "{name} is cancelled twice" } }
  job.cancel_at = at
}

fn Draft.add_fault(edit self, kind: FaultKind, name: Str, take fields: Fields) {
  machines = machines_named(@switches, name)
    else fail Invalid { message: "no switch or machine above is named {name}" }
  at = fields.required("at", 0)
  @faults.push(Fault {
    kind,
    machines,
    at,
    until: fields.optional("for", 1).map(ticks => at + ticks),
  })

  fields.finish()
}
