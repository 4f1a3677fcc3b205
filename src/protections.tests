import ./fixtures { protection }
import ./protocol { MachineId }

fn Protections.parts(self) -> List<List<MachineId>> { @trimmed.map(booking => booking.machines) }

test "each protection is trimmed to just what it adds, as others come and go" {
  var protections = Protections(5)
  protections.add(protection(1, 20, [0, 1, 2]))
  protections.add(protection(1, 30, [1, 2, 3]))
  expect protections.parts() == [[0, 1, 2], [3]]

  protections.add(protection(0, 30, [2, 3, 4]))
  expect protections.parts() == [[2, 3, 4], [0, 1, 2], []]

  protections.remove([false, true, false])
  expect protections.parts() == [[2, 3, 4], [1]]
}
