import ../testing/contracts { between }
import ../testing/dates { default_today, on_days }
import ./sample

fn with_containers(count: Int) -> Board {
  var board = Board()
  board.save_contract(Contract { id: 100, name: "Terms", charges: [] })
  for id in 1..=count {
    journey = on_days([20_000])
    board.save_container(Container { id, number: "{id}", cargo: "", contract_id: 100, journey })
  }

  board
}

test "a contract stays for as long as a container is on it" {
  var board = with_containers(1)
  expect board.remove_contract(100) fails Refusal.contract_in_use
  expect board.change_container(1, it => it.contract_id = 7) fails Refusal.no_contract
  board.remove_container(1)
  board.remove_contract(100)
  expect board.contracts.is_empty()
}

test "a container is placed before another, or last" {
  var board = with_containers(3)
  board.place(3, 2)
  expect board.containers.map(it => it.id) == [1, 3, 2]
  board.place(1, none)
  expect board.containers.map(it => it.id) == [3, 2, 1]
}

test "a container's mark lasts until it's at another depot, and no move sets it" {
  var container = Container { ..with_containers(1).containers[0], is_ready: true }
  container.record(on_days([20_001]))
  expect container.is_ready
  container.record(on_days([20_001, 20_002]))
  container.record(on_days([20_001]))
  expect container.is_ready
  container.record(on_days([20_001, 20_002, 20_003, 20_004]))
  expect not container.is_ready
  container.record(on_days([20_001]))
  expect not container.is_ready
}

test "a saved board reads back, unless a container has lost its contract" {
  text = json.encode(with_containers(2))
  expect json.try_decode<Board>(text) == with_containers(2)
  expect json.try_decode<Board>(text.replace(`"id":100`, `"id":101`)) is none
}

test "a backup is refused if two containers share an id, or its trucks are off the calendar" {
  text = json.encode(Board { ..with_containers(2), last_id: 100 })
  expect Board.from_backup(text) is not none
  expect Board.from_backup(text.replace(`"id":2`, `"id":1`)) is none
  expect Board.from_backup(text.replace(`"last_id":100`, `"last_id":99`)) == Board.from_backup(text)
  expect Board.from_backup(text.replace(`"id":2`, `"id":4294967296`)) is none
  expect Board.from_backup(text.replace("10957", "2932896")) is none
  expect Board.from_backup(`{}`) is none
}

test "a depot's truck takes one ready container, and the next is free after the gap" {
  var board = with_containers(3)
  for id in 1..=2 { board.change_container(id, it => it.is_ready = true) }

  board.set_trucks(:mombasa, Trucks { first_day: 19_990, gap: 5 })
  expect board.send(:mombasa, 4, 20_003) fails Refusal.no_container
  expect board.send(:mombasa, 3, 20_003) fails Refusal.not_ready
  expect board.send(:kampala, 1, 20_003) fails Refusal.not_ready
  board.send(:mombasa, 1, 20_003)
  expect board.send(:mombasa, 2, 20_007) fails Refusal.no_truck
  board.send(:mombasa, 2, 20_008)
  expect board.containers.map(it => it.journey.latest_day()) == [20_003, 20_008, 20_000]
}

test "ids that a form brings from before the board was cleared aren't given out again" {
  earlier = sample.board(default_today)
  (contract, container) = (earlier.contracts[1], earlier.containers[9])
  var board = Board()
  board.save_contract(contract)
  expect Board.from_backup(json.encode(board)) == board
  board.save_container(Container { ..container, id: unsaved, invoices: [] })
  board.save_invoice(board.containers[0].id, container.invoices[0])
  expect Board.from_backup(json.encode(board)) == board
}

test "a board that was saved with its count of ids behind loses nothing to new entries" {
  var board = Board { ..with_containers(2), last_id: 0 }
  board.save_container(Container { ..board.containers[0], id: unsaved, number: "3" })
  board.save_contract(Contract { id: unsaved, name: "More terms", charges: [] })
  expect board.containers.size == 3 and board.contracts.size == 2
  expect Board.from_backup(json.encode(board)) == board
}

test "an edited invoice keeps its turn, and one that's moved leaves its old container" {
  var board = sample.board(default_today)
  [first, second] =
    sample.board(default_today).containers[9].invoices else panic("it has two invoices")
  edited = Invoice { ..first, reference: "Edited" }
  board.save_invoice(board.containers[9].id, edited)
  expect board.containers[9].invoices == [edited, second]
  board.save_invoice(board.containers[0].id, edited)
  expect board.containers[0].invoices == [edited] and board.containers[9].invoices == [second]
  expect board.save_invoice(999, second) fails Refusal.no_container
  expect board.containers[9].invoices == [second]
}

test "a board that was saved with a container on two open trips can finish them, but not add a third" {
  text = json.encode(with_containers(2)).replace(`"number":"2"`, `"number":"1"`)
  var board = Board.from_backup(text) else panic("that's a board")
  expect board.save_container(Container {
    ..board.containers[0],
    id: unsaved,
  }) fails Refusal.already_out(on_days([20_000]))

  board.change_container(2, it => it.record(on_days([20_000, 20_001])))
  board.change_container(2, it => it.record(on_days(List.filled(6, 20_001))))
  expect board.change_container(2, it => it.record(on_days([20_000]))) fails Refusal.already_out(
    on_days([20_000])
  )
}

type Behind = u32 where it <= 25
type DaysLeft = Int where 0 <= it <= 40

test "any board that the page backs up can be restored whole" (
  last_id: Behind,
  days_left: DaysLeft,
  gap: trucks.Gap,
) {
  today = latest_day - days_left
  var board = Board { ..sample.board(today), last_id }
  board.set_trucks(:mombasa, Trucks { first_day: today, gap })
  board.send(:mombasa, board.containers[0].id, today)
  expect Board.from_backup(json.encode(board)) == Board { ..board, last_id: 25 }
}

test "Send uses today's booked trucks before the regular one, and no other day's" {
  var board = with_containers(4)
  for id in 1..=4 { board.change_container(id, it => it.is_ready = true) }

  booked: Map<Day, trucks.TruckCount> = Map.of_pairs([(20_002, 1), (20_003, 2), (20_004, 1)])
  board.set_trucks(:mombasa, Trucks { first_day: 20_003, gap: 5, booked })
  for id in 1..=2 { board.send(:mombasa, id, 20_003) }

  expect board.trucks[0].first_day == 20_003
  board.send(:mombasa, 3, 20_003)
  expect board.send(:mombasa, 4, 20_003) fails Refusal.no_truck
  expect board.trucks[0]
    == Trucks { first_day: 20_008, gap: 5, booked: Map.of_pairs([(20_002, 1), (20_004, 1)]) }
}

test "bookings are backed up, and a backup is refused if a day has 0 or 51 trucks" {
  var board = Board()
  board.set_trucks(:kampala, Trucks {
    first_day: 20_003,
    gap: 5,
    booked: Map.of_pairs([(20_004, 50)]),
  })

  text = json.encode(board)
  expect Board.from_backup(text) == board
  expect Board.from_backup(text.replace("[20004,50]", "[20004,{each(0, 51)}]")) is none
}

test "Send all sends none if any isn't there, isn't ready, is listed twice or has no truck" {
  var board = with_containers(4)
  for id in 1..=3 { board.change_container(id, it => it.is_ready = true) }

  board.set_trucks(:mombasa, Trucks {
    first_day: 20_003,
    gap: 5,
    booked: Map.of_pairs([(20_003, 1)]),
  })

  before = copy board
  expect board.send_all(:mombasa, [1, 5], 20_003) fails Refusal.no_container
  expect board.send_all(:mombasa, [1, 4], 20_003) fails Refusal.not_ready
  expect board.send_all(:mombasa, [1, 1], 20_003) fails Refusal.not_ready
  expect board.send_all(:mombasa, [1, 2, 3], 20_003) fails Refusal.no_truck
  expect board == before
  board.send_all(:mombasa, [3, 1], 20_003)
  expect board.containers.map(it => it.journey.latest_day()) == [20_003, 20_000, 20_003, 20_000]
  expect board.trucks[0] == Trucks { first_day: 20_008, gap: 5 }
}

test "an expected day outlasts a corrected date, but not a mark or a move to another stage" {
  var held = with_containers(1).containers[0]
  held.expect_on(20_010)
  held.record(on_days([20_001]))
  held.mark(false)
  expect held.expected_day == 20_010
  var marked = copy held, moved = copy held
  marked.mark(true)
  expect marked.expect_on(20_010) fails Refusal.not_held
  marked.mark(false)
  moved.record(on_days([20_001, 20_002]))
  expect moved.expect_on(20_010) fails Refusal.not_held
  held.record(on_days([20_001, 20_002, 20_003, 20_004]))
  expect [marked, moved, held].all(it => it.expected_day is none)
}

test "an expected day is backed up, and refused if it's off the calendar or its container is ready" {
  var board = with_containers(1)
  board.change_container(1, it => it.expect_on(20_010))
  text = json.encode(board)
  expect Board.from_backup(text) == board
  expect Board.from_backup(text.replace("20010", "2932896")) is none
  expect Board.from_backup(text.replace(`"is_ready":false`, `"is_ready":true`)) is none
}

// Containers 1 and 2 are on contract 100, and 3 is on 101, a duplicate with the same charges' ids.
// Each has extra free days on both charges.
fn with_extra_days() -> Board {
  var board = with_containers(3)
  charges = [7, 8].map(id => Charge { ..between(:landed, :left_port, [(5, 50)]), id })
  for id in [100, 101] { board.save_contract(Contract { id, name: "Terms", charges }) }

  board.change_container(3, it => it.put_on(101))
  for id in 1..=3 {
    board.change_container(id, it => it.extra_days = Map.of_pairs([(7, 3), (8, 90)]))
  }

  board
}

fn extra_days(board: Board) -> List<(Int, Int)> {
  board.containers.map(it => (Int(it.extra_days_on(7)), Int(it.extra_days_on(8))))
}

test "extra free days go with their charge, and don't come back with it" {
  var board = with_extra_days()
  both = copy board.contracts[0]
  board.save_contract(Contract { ..both, charges: both.charges[1..] })
  expect extra_days(board) == [(0, 90), (0, 90), (3, 90)]
  expect board.change_container(1, it => it.extra_days[7] = 3) fails Refusal.no_charge
  board.save_contract(both)
  expect extra_days(board) == [(0, 90), (0, 90), (3, 90)]
}

test "extra free days stay through moves, and go on another contract, even a duplicate" {
  var board = with_extra_days()
  board.change_container(1, it => {
    it.record(on_days([20_001, 20_002]))
    it.put_on(100)
  })

  board.change_container(2, it => it.put_on(101))
  expect extra_days(board) == [(3, 90), (0, 0), (3, 90)]
}

test "a backup is refused if its extra free days aren't 1 to 90, or have no charge" {
  text = json.encode(with_extra_days())
  expect Board.from_backup(text) == with_extra_days()
  expect Board.from_backup(text.replace("[7,3]", each("[7,0]", "[7,91]", "[9,3]"))) is none
}

test "extra free days fit after the most free days that a backup can have" {
  text = json.encode(with_extra_days())
  board = Board.from_backup(text.replace(`"first_day":5,`, `"first_day":65535,`))
    else panic("that's a board")
  expect board.charges_of(board.containers[0]).map(it => it.tariff.free_days()) == [65_537, 65_624]
  expect Board.from_backup(text.replace(`"first_day":5,`, `"first_day":65536,`)) is none
}
