test "a machine's condition changes only when the faults that overlap on it allow" {
  all = [
    Fault { kind: :cut, machines: [0, 1], at: 1, until: 5 },
    Fault { kind: :crash, machines: [0], at: 2, until: 3 },
    Fault { kind: :crash, machines: [0], at: 3, until: 4 },
    Fault { kind: :crash, machines: [1], at: 5, until: none },
  ]

  var faults = Faults(all, 2)
  expect not faults.is_due(0) and faults.is_due(1)
  expect faults.advance(1) == [(:cut_off, [0, 1])]
  expect faults.advance(2) == [(:down, [0])]
  expect faults.advance(3).is_empty() and not faults.is_connected(0)
  expect faults.advance(4) == [(:cut_off, [0])]
  expect faults.advance(5) == [(:up, [0]), (:down, [1])]
  expect faults.is_connected(1) and not faults.is_up(1)
}
