import ./fixtures { switches }

expect names(switches, [0, 2, 3, 4, 5]) == "a.1, a.3-4, b.1-2"

test "a machine's name leads back to it" {
  machine: MachineId = each(0..6)
  by_name = Map.of(switches, switch => (switch.name, switch))
  expect machines_named(by_name, names(switches, [machine])) is some(found) and found == [machine]
}
