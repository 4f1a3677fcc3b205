// Sends the numbers below 1,000 at tick 0, and returns those that have arrived by `until`.
fn received(quality: Quality, until: Tick) -> List<Int> {
  var network = Network<Int>(quality, random.new(1))
  for number in 0..1000 { network.send(number, 0) }

  var numbers = List<Int>()
  for now in 1..=until { numbers.append(network.deliver(now)) }
  numbers
}

const sent: List<Int> = List.filled_by(1000, number => Int(number))

test "a perfect network delivers everything in order, a tick later" {
  expect received(Quality {}, 1) == sent
}

test "delays reorder messages, within their limit" {
  numbers = received(Quality { delay: 5 }, 5)
  expect numbers != sent and numbers.sorted() == sent
}

test "messages are lost and repeated at the stated rates" {
  expect received(Quality { loss: 100 }, 1).is_empty()
  expect 650 < received(Quality { loss: 30 }, 1).size < 750
  expect received(Quality { duplicate: 100 }, 1).size == 2000
}

test "a late message still arrives" {
  expect received(Quality { late: 50 }, 1).size < 600
  expect received(Quality { late: 50 }, lateness).sorted() == sent
}
