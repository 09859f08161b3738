test "a depot's truck takes one ready container, and the next is free after the gap" {
  var board = with_containers(3)
  for id in 1..=2 { board.change_container(id, it => it.is_ready = true) }

  board.set_trucks(:mombasa, Trucks { first_day: 19_990, gap: 5 })
  expect board.send(:mombasa, 4, 20_003) fails Refusal.no_container
  expect board.send(:mombasa, 3, 20_003) fails Refusal.not_ready
  expect board.send(:kampala, 1, 20_003) fails Refusal.not_ready
  board.send(:mombasa, 1, 20_003)
  expect board.send(:mombasa, 2, 20_007) fails Refusal.no_truck
  board.send(:mombasa, 2, 20_008)
  expect board.containers.map(it => it.journey.latest_day()) == [20_003, 20_008, 20_000]
}

test "Send uses today's booked trucks before the regular one, and no other day's" {
  var board = with_containers(4)
  for id in 1..=4 { board.change_container(id, it => it.is_ready = true) }

  booked: Map<Day, trucks.TruckCount> = Map.of_pairs([(20_002, 1), (20_003, 2), (20_004, 1)])
  board.set_trucks(:mombasa, Trucks { first_day: 20_003, gap: 5, booked })
  for id in 1..=2 { board.send(:mombasa, id, 20_003) }

  expect board.trucks[0].first_day == 20_003
  board.send(:mombasa, 3, 20_003)
  expect board.send(:mombasa, 4, 20_003) fails Refusal.no_truck
  expect board.trucks[0]
    == Trucks { first_day: 20_008, gap: 5, booked: Map.of_pairs([(20_002, 1), (20_004, 1)]) }
}

test "Send all sends none if any isn't there, isn't ready, is listed twice or has no truck" {
  var board = with_containers(4)
  for id in 1..=3 { board.change_container(id, it => it.is_ready = true) }

  board.set_trucks(:mombasa, Trucks {
    first_day: 20_003,
    gap: 5,
    booked: Map.of_pairs([(20_003, 1)]),
  })

  before = copy board
  expect board.send_all(:mombasa, [1, 5], 20_003) fails Refusal.no_container
  expect board.send_all(:mombasa, [1, 4], 20_003) fails Refusal.not_ready
  expect board.send_all(:mombasa, [1, 1], 20_003) fails Refusal.not_ready
  expect board.send_all(:mombasa, [1, 2, 3], 20_003) fails Refusal.no_truck
  expect board == before
  board.send_all(:mombasa, [3, 1], 20_003)
  expect board.containers.map(it => it.journey.latest_day()) == [20_003, 20_000, 20_003, 20_000]
  expect board.trucks[0] == Trucks { first_day: 20_008, gap: 5 }
}
