import ./fixtures { free_at, silent, switches }

test "a gang waits for one switch, though enough machines are idle across two" {
  expect earliest(switches, free_at([0, 30, 20, 90, 0, 0]), 3)
    == Booking { start: 30, machines: [0, 1, 2] }
}

test "a booking leaves idle machines alone where it can" {
  expect earliest(switches, free_at([0, 30, 30, 30, 90, 90]), 3)
    == Booking { start: 30, machines: [1, 2, 3] }
}

test "a booking is kept, brought forward, repaired or lost" {
  current = Booking { start: 30, machines: [2, 3] }
  expect keep_or_replace(current, switches, free_at([30, 30, 30, 30, 30, 30]), 2) == current
  expect keep_or_replace(current, switches, free_at([30, 30, 30, 30, 10, 10]), 2)
    == Booking { start: 10, machines: [4, 5] }
  expect keep_or_replace(current, switches, free_at([30, 30, silent, 30, 90, 90]), 2)
    == Booking { start: 30, machines: [0, 3] }
  expect keep_or_replace(current, switches, free_at([silent, silent, silent, 30, silent, 0]), 2)
    is none
}

type FreeAt = Int where silent <= it <= 4
type Wanted = Int where 1 <= it <= 5

test "no gang could start sooner than the one that's found" (ticks: [FreeAt; 6], size: Wanted) {
  var expected: Tick? = none
  for start in reverse 0..5 {
    for switch in switches {
      ready = ticks[switch.first..switch.end].count(tick => tick != silent and tick <= start)
      if ready >= size { expected = start }
    }
  }

  expect earliest(switches, free_at(ticks.map(tick => Int(tick))), size)?.start == expected
}
