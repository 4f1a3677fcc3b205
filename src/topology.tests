import ./fixtures { switches }

expect names(switches, [0, 2, 3, 4, 5]) == "a.1, a.3-4, b.1-2"

test "a machine's name leads back to it" {
  machine: MachineId = each(0..6)
  places: Map<Text, Size> = Map.of_pairs([("a", 0), ("b", 1)])
  expect machines_named(switches, places, names(switches, [machine])) is some(found)
    and found == [machine]
}
