import ./fixtures { free_at, protection, silent, switches }

// Takes each job's size and length, at tick 10, with machines 0 to 2 reserved for tick 30. The jobs
// are numbered from 1.
fn filled(
  jobs: [(Int, Int)],
  ticks: [Int],
  protected: [Promise] = [],
) -> List<(Int, List<MachineId>)> {
  queue =
    List.filled_by(jobs.size, at => Request { job: at + 1, size: jobs[at].0, ticks: jobs[at].1 })
  var outlooks = free_at(ticks), protections = Protections(ticks.size)
  for promise in protected { protections.add(promise) }
  fill_gaps(
    queue,
    Booking { start: 30, machines: [0, 1, 2] },
    protections,
    switches,
    edit outlooks,
    10,
  ).map(placed => (Int(placed.job), placed.machines))
}

test "a job may hold a reserved machine up to the reserved start, and not a tick more" {
  expect filled([(1, 20)], [10, 30, 30, 90, 90, 90]) == [(1, [0])]
  expect filled([(1, 21)], [10, 30, 30, 90, 90, 90]).is_empty()
}

test "a short job leaves the unreserved machine for a long one" {
  expect filled([(1, 5), (1, 500), (1, 5)], [10, 30, 30, 10, 90, 90]) == [(1, [0]), (2, [3])]
}

test "a job that doesn't fit doesn't block the ones behind it" {
  expect filled([(2, 5), (1, 500), (1, 5)], [10, 30, 30, 90, 90, 90]) == [(3, [0])]
}

test "a refusal doesn't rule out a job that just fits, under any switch" {
  ticks = [10, 10, 10, 90, 10, 10]
  refused = each((4, 1), (3, 21))
  expect filled([refused, (3, 20), (2, 500)], ticks) == [(2, [0, 1, 2]), (3, [4, 5])]
}

test "a gap doesn't span switches or include a silent machine" {
  expect filled([(2, 5)], [10, 30, 30, silent, 10, 90]).is_empty()
}

test "a job may hold a protected machine up to its first protected start, and not a tick more" {
  early = protection(0, 20, [0, 3])
  late = protection(0, 25, [0, 1])
  protected = each([early, late], [late, early])
  expect filled([(1, 11), (1, 10)], [10, 30, 30, silent, 90, 90], protected) == [(2, [0])]
  expect filled([(1, 16), (1, 15)], [10, 10, 30, silent, 90, 90], protected) == [(2, [1])]
}

test "a short job prefers a reserved machine, but not one that's only protected" {
  protected = [protection(0, 20, [4, 5])]
  expect filled([(1, 5), (1, 5)], [10, 30, 30, 10, 10, silent], protected) == [(1, [0]), (2, [3])]
}

test "a protection holds back a younger job, and not its own or an older one" {
  ticks = [30, 30, 30, 10, 90, 90]
  expect filled([(1, 50)], ticks, [protection(0, 20, [3])]).is_empty()
  expect filled([(1, 50)], ticks, [protection(each(1, 2), 20, [3])]) == [(1, [3])]
}

test "a protection stops counting as soon as its job fills a gap, on any machines" {
  expect filled([(1, 5), (1, 50)], [10, 30, 30, 10, 90, 90], [protection(1, 20, [3])])
    == [(1, [0]), (2, [3])]
}

test "a protection stops counting as soon as an older job overruns it, by even a tick" {
  ticks = [30, 30, 30, 90, 10, 10]
  protected = [protection(2, 20, [4, 5])]
  expect filled([(1, 10), (2, 5), (1, 50)], ticks, protected) == [(1, [4])]
  expect filled([(1, 11), (2, 5), (1, 50)], ticks, protected) == [(1, [4]), (3, [5])]
}

test "a protection still holds the machines that it shared with one that has ended" {
  protected = [protection(1, 20, [3]), protection(2, 25, [3])]
  expect filled([(1, 5), (4, 5), (1, 16), (1, 15)], [10, 30, 30, 10, 90, 90], protected)
    == [(1, [0]), (4, [3])]
}
