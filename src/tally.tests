type Position = Size where it < 3
type Checkpoint = Int where 0 <= it <= 5

test "a checkpoint counts once each member has reported it or a higher one" (
  reports: List<(Position, Checkpoint)>,
) {
  members: List<MachineId> = [7, 2, 4]
  var tally = Tally(members)
  for at, (position, saved) in reports {
    tally.record(members[position], saved)
    for checkpoint in 1..=6 {
      counts = [0, 1, 2].all(member => {
        reports[..at + 1].any(report => report.0 == member and report.1 >= checkpoint)
      })

      expect counts == (checkpoint <= tally.saved_by_all)
    }
  }
}

test "one member's reports never stand in for another's" {
  var tally = Tally([0, 1])
  for saved in [10, 20, 30] { tally.record(0, saved) }
  tally.record(2, 30)
  expect tally.saved_by_all == 0
  tally.record(1, 20)
  expect tally.saved_by_all == 20
}
