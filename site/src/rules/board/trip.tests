import ../../testing/dates { on_days }

test "a container's mark lasts until it's at another depot, and no move sets it" {
  var container = Container { ..with_containers(1).containers[0], is_ready: true }
  container.record(on_days([20_001]))
  expect container.is_ready
  container.record(on_days([20_001, 20_002]))
  container.record(on_days([20_001]))
  expect container.is_ready
  container.record(on_days([20_001, 20_002, 20_003, 20_004]))
  expect not container.is_ready
  container.record(on_days([20_001]))
  expect not container.is_ready
}

test "an expected day outlasts a corrected date, but not a mark or a move to another stage" {
  var held = with_containers(1).containers[0]
  held.expect_on(20_010)
  held.record(on_days([20_001]))
  held.mark(false)
  expect held.expected_day == 20_010
  var marked = copy held, moved = copy held
  marked.mark(true)
  expect marked.expect_on(20_010) fails Refusal.not_held
  marked.mark(false)
  moved.record(on_days([20_001, 20_002]))
  expect moved.expect_on(20_010) fails Refusal.not_held
  held.record(on_days([20_001, 20_002, 20_003, 20_004]))
  expect [marked, moved, held].all(it => it.expected_day is none)
}

fn extra_days(board: Board) -> List<(Int, Int)> {
  board.containers.map(it => (Int(it.extra_days_on(7)), Int(it.extra_days_on(8))))
}

test "extra free days go with their charge, and don't come back with it" {
  var board = with_extra_days()
  both = copy board.contracts[0]
  board.save_contract(Contract { ..both, charges: both.charges[1..] })
  expect extra_days(board) == [(0, 90), (0, 90), (3, 90)]
  expect board.change_container(1, it => it.extra_days[7] = 3) fails Refusal.no_charge
  board.save_contract(both)
  expect extra_days(board) == [(0, 90), (0, 90), (3, 90)]
}

test "extra free days stay through moves, and go on another contract, even a duplicate" {
  var board = with_extra_days()
  board.change_container(1, it => {
    it.record(on_days([20_001, 20_002]))
    it.put_on(100)
  })

  board.change_container(2, it => it.put_on(101))
  expect extra_days(board) == [(3, 90), (0, 0), (3, 90)]
}
