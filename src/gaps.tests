import ./racks { free_at, silent, switches }

// Takes each job's size and length, at tick 10, with machines 0 to 2 reserved for tick 30.
fn filled(
  jobs: [(Int, Int)],
  ticks: [Int],
  protected: [Booking] = [],
) -> List<(Int, List<MachineId>)> {
  queue = List.filled_by(jobs.size, job => Request { job, size: jobs[job].0, ticks: jobs[job].1 })
  var outlooks = free_at(ticks)
  fill_gaps(
    queue,
    Booking { start: 30, machines: [0, 1, 2] },
    protected,
    switches,
    edit outlooks,
    10,
  ).map(placed => (Int(placed.job), placed.machines))
}

test "a job may hold a reserved machine up to the reserved start, and not a tick more" {
  expect filled([(1, 20)], [10, 30, 30, 90, 90, 90]) == [(0, [0])]
  expect filled([(1, 21)], [10, 30, 30, 90, 90, 90]).is_empty()
}

test "a short job leaves the unreserved machine for a long one" {
  expect filled([(1, 5), (1, 500), (1, 5)], [10, 30, 30, 10, 90, 90]) == [(0, [0]), (1, [3])]
}

test "a job that doesn't fit doesn't block the ones behind it" {
  expect filled([(2, 5), (1, 500), (1, 5)], [10, 30, 30, 90, 90, 90]) == [(2, [0])]
}

test "a gap doesn't span switches or include a silent machine" {
  expect filled([(2, 5)], [10, 30, 30, silent, 10, 90]).is_empty()
}

test "a job may hold a protected machine up to its first protected start, and not a tick more" {
  early = Booking { start: 20, machines: [0, 3] }
  late = Booking { start: 25, machines: [0, 1] }
  protected = each([early, late], [late, early])
  expect filled([(1, 11), (1, 10)], [10, 30, 30, silent, 90, 90], protected) == [(1, [0])]
  expect filled([(1, 16), (1, 15)], [10, 10, 30, silent, 90, 90], protected) == [(1, [1])]
}

test "a short job prefers a reserved machine, but not one that's only protected" {
  protected = [Booking { start: 20, machines: [4, 5] }]
  expect filled([(1, 5), (1, 5)], [10, 30, 30, 10, 10, silent], protected) == [(0, [0]), (1, [3])]
}
