import ../testing/contracts { between }
import ../testing/dates { default_today, on_days }
import ./sample

// Unlike `board_with`, this fixes the ids, so that a test can edit them in a backup. The containers
// are 1 to `count`, and their contract is 100. The tests in board/ use it too.
fn with_containers(count: Int) -> Board {
  var board = Board()
  board.save_contract(Contract { id: 100, name: "Terms", charges: [] })
  for id in 1..=count {
    journey = on_days([20_000])
    board.save_container(Container { id, number: "{id}", cargo: "", contract_id: 100, journey })
  }

  board
}

// Containers 1 and 2 are on contract 100, and 3 is on 101, a duplicate with the same charges' ids.
// Each has extra free days on both charges.
fn with_extra_days() -> Board {
  var board = with_containers(3)
  charges = [7, 8].map(id => Charge { ..between(:landed, :left_port, [(5, 50)]), id })
  for id in [100, 101] { board.save_contract(Contract { id, name: "Terms", charges }) }

  board.change_container(3, it => it.put_on(101))
  for id in 1..=3 {
    board.change_container(id, it => it.extra_days = Map.of_pairs([(7, 3), (8, 90)]))
  }

  board
}

test "a contract stays for as long as a container is on it" {
  var board = with_containers(1)
  expect board.remove_contract(100) fails Refusal.contract_in_use
  expect board.change_container(1, it => it.contract_id = 7) fails Refusal.no_contract
  board.remove_container(1)
  board.remove_contract(100)
  expect board.contracts.is_empty()
}

test "a container is placed before another, or last" {
  var board = with_containers(3)
  board.place(3, 2)
  expect board.containers.map(it => it.id) == [1, 3, 2]
  board.place(1, none)
  expect board.containers.map(it => it.id) == [3, 2, 1]
}

test "an edited invoice keeps its turn, and one that's moved leaves its old container" {
  var board = sample.board(default_today)
  [first, second] =
    sample.board(default_today).containers[9].invoices else panic("it has two invoices")
  edited = Invoice { ..first, reference: "Edited" }
  board.save_invoice(board.containers[9].id, edited)
  expect board.containers[9].invoices == [edited, second]
  board.save_invoice(board.containers[0].id, edited)
  expect board.containers[0].invoices == [edited] and board.containers[9].invoices == [second]
  expect board.save_invoice(999, second) fails Refusal.no_container
  expect board.containers[9].invoices == [second]
}
