import ./fixtures { free_at, silent, switches }

const wide = Request { job: 1, size: 3, ticks: 100 }
const first = Booking { start: 30, machines: [0, 1, 2] }

fn Planner.round(edit self, now: Tick, queue: [Request], ticks: [Int]) -> List<Decision> {
  var outlooks = free_at(ticks)
  @plan(queue, Map(), edit outlooks, now)
}

fn reserved() -> Planner {
  var planner = Planner(switches)
  _ = planner.round(0, [wide], [0, 30, 30, 90, 90, 90])
  planner
}

fn changed(after: Booking?, reason: Reason) -> Decision {
  :change(Change { job: wide.job, before: first, after, reason })
}

test "the oldest job gets a reservation, and launches on it" {
  var planner = Planner(switches)
  expect planner.round(0, [wide], [0, 30, 30, 90, 90, 90])
    == [:change(Change { job: 1, before: none, after: first, reason: :oldest([1, 2]) })]
  expect planner.round(10, [wide], [10, 30, 30, 90, 90, 90]).is_empty()
  expect planner.round(30, [wide], [30, 30, 30, 90, 90, 90])
    == [:launch(Placement { job: 1, machines: [0, 1, 2], deadline: 130 })]
  expect planner.reservation is none
}

test "a machine that's freed early brings the reservation forward" {
  var planner = reserved()
  expect planner.round(10, [wide], [10, 30, 10, 10, 90, 90]) == [
    changed(Booking { start: 10, machines: [0, 2, 3] }, :moved([], [2, 3], [])),
    :launch(Placement { job: 1, machines: [0, 2, 3], deadline: 110 }),
  ]
}

test "a silent machine is replaced, and its return undoes the delay" {
  var planner = reserved()
  later = Booking { start: 90, machines: [1, 2, 3] }
  expect planner.round(10, [wide], [silent, 30, 30, 90, 90, 90])
    == [changed(later, :moved([0], [], []))]
  expect planner.round(20, [wide], [20, 30, 30, 90, 90, 90])
    == [:change(Change { job: 1, before: later, after: first, reason: :moved([], [], [0]) })]
}

test "a reservation that can't be repaired stands until its start, and then others go ahead" {
  var planner = reserved()
  queue = [wide, Request { job: 2, size: 1, ticks: 500 }]
  expect planner.round(10, queue, [10, silent, 30, silent, 90, 90])
    == [changed(first, :at_risk([1]))]
  expect planner.round(29, queue, [29, silent, 30, silent, 90, 90]).is_empty()
  expect planner.round(30, queue, [30, silent, 30, silent, 90, 90])
    == [changed(none, :no_room), :launch(Placement { job: 2, machines: [0], deadline: 530 })]
  expect planner.round(31, [wide], [530, silent, 31, silent, 90, 90]).is_empty()
}

test "an older job that comes back takes the reservation" {
  var planner = reserved()
  decisions = planner.round(10, [Request { ..wide, job: 0 }, wide], [10, 30, 30, 90, 90, 90])
  expect decisions[0] == changed(none, :displaced(0))
  expect planner.reservation == Promise { job: 0, booking: first }
}

test "a job that has left the queue gives up its reservation" {
  var planner = reserved()
  expect planner.round(10, [], [10, 30, 30, 90, 90, 90]) == [changed(none, :ended)]
}

test "a younger job fills a gap, and the reservation stays as it is" {
  var planner = reserved()
  reservation = Promise { job: 1, booking: first }
  expect planner.round(10, [wide, Request { job: 2, size: 1, ticks: 20 }], [10, 30, 30, 90, 90, 90])
    == [:fill(Placement { job: 2, machines: [0], deadline: 30 }, Turn { job: 1, start: 30 })]
  expect planner.round(11, [wide], [30, 30, 30, 90, 90, 90]).is_empty()
  expect planner.reservation == reservation
}

const long = Request { job: 2, size: 1, ticks: 50 }

// The reservation has moved to 90, and `first` is protected, which holds `long` back.
fn put_off() -> Planner {
  var planner = reserved()
  expect planner.round(10, [wide, long], [10, silent, 30, 90, 90, 90])
    == [changed(Booking { start: 90, machines: [0, 2, 3] }, :moved([1], [], []))]
  planner
}

fn fills(decisions: [Decision]) -> Bool { decisions.any(decision => decision is :fill(_, _)) }

test "a protection ends on the tick of its start" {
  var planner = put_off()
  expect not planner.is_due(29) and planner.is_due(30)
  expect planner.round(29, [wide, long], [29, silent, 30, 90, 90, 90]).is_empty()
  expect fills(planner.round(30, [wide, long], [30, silent, 30, 90, 90, 90]))
}

test "a move leaves no protection if it's to the same tick, or the start has come" {
  var same = reserved(), due = reserved()
  expect fills(same.round(10, [wide, long], [10, silent, 30, 30, 10, 90]))
  expect fills(due.round(30, [wide, long], [30, silent, 30, 90, 90, 90]))
  expect same.protections.list.is_empty() and due.protections.list.is_empty()
}

fn Planner.protected_starts(self) -> List<Tick> {
  @protections.list.map(protection => protection.booking.start)
}

test "a job keeps its protections, and gains one, when an older job takes the reservation" {
  var planner = put_off()
  older = Request { ..wide, job: 0 }
  expect not fills(planner.round(20, [older, wide, long], [20, silent, 30, 90, 90, 90]))
  expect planner.protected_starts() == [30, 90]
}

test "a job keeps its protections when the older job launches at once" {
  var planner = put_off()
  older = Request { job: 0, size: 2, ticks: 100 }
  expect not fills(planner.round(20, [older, wide, long], [20, silent, 30, 90, 20, 20]))
  expect planner.protected_starts() == [30]
}

test "a reservation that's withdrawn on the tick of its start leaves no protection" {
  var planner = reserved()
  older = Request { job: 0, size: 4, ticks: 100 }
  expect fills(planner.round(30, [older, wide, long], [30, 30, 30, 90, 90, 90]))
  expect planner.protections.list.is_empty()
}

test "a job's protections end with it, though another job has the reservation" {
  var planner = put_off()
  older = Request { ..wide, job: 0 }
  _ = planner.round(20, [older, wide, long], [20, silent, 30, 90, 90, 90])
  expect fills(planner.round(21, [older, long], [21, silent, 30, 90, 90, 90]))
  expect planner.protections.list.is_empty()
}

test "a start that was at risk is protected too, but not from the job that's next in line" {
  var planner = reserved()
  older = Request { job: 0, size: 2, ticks: 100 }
  _ = planner.round(10, [wide], [10, silent, 30, silent, 90, 90])
  _ = planner.round(11, [older, wide], [11, silent, 30, silent, 11, 11])
  expect planner.reservation is none and planner.protected_starts() == [30]

  // Reserving its machines doesn't end it, but launching on them does.
  pair = Request { job: 2, size: 2, ticks: 50 }
  _ = planner.round(12, [wide, pair], [12, silent, 30, silent, 111, 111])
  expect planner.reservation?.job == 2 and planner.protected_starts() == [30]
  expect planner.round(13, [wide, pair], [13, silent, 13, silent, 111, 111]).last()
    == :launch(Placement { job: 2, machines: [0, 2], deadline: 63 })
  expect planner.protections.list.is_empty()
}

test "a protection isn't handed on to the next job in line" {
  var planner = put_off()
  queue = [Request { ..wide, job: 2 }, Request { ..long, job: 3 }]
  expect fills(planner.round(20, queue, [20, silent, 30, 90, 90, 90]))
}

test "a protection outlasts an older job that has no room, and a reservation at risk" {
  var planner = put_off()
  queue = [Request { job: 0, size: 4, ticks: 100 }, wide, long]
  expect not fills(planner.round(20, queue, [20, silent, 30, 90, 90, 90]))
  expect not fills(planner.round(21, queue, [21, silent, 30, silent, 90, 90]))
  expect planner.protections.list == [Promise { job: 1, booking: first }]
}
