import ../../testing/dates { default_today }
import ../sample

test "ids that a form brings from before the board was cleared aren't given out again" {
  earlier = sample.board(default_today)
  (contract, container) = (earlier.contracts[1], earlier.containers[9])
  var board = Board()
  board.save_contract(contract)
  expect Board.from_backup(json.encode(board)) == board
  board.save_container(Container { ..container, id: unsaved, invoices: [] })
  board.save_invoice(board.containers[0].id, container.invoices[0])
  expect Board.from_backup(json.encode(board)) == board
}

test "a board that was saved with its count of ids behind loses nothing to new entries" {
  var board = Board { ..with_containers(2), last_id: 0 }
  board.save_container(Container { ..board.containers[0], id: unsaved, number: "3" })
  board.save_contract(Contract { id: unsaved, name: "More terms", charges: [] })
  expect board.containers.size == 3 and board.contracts.size == 2
  expect Board.from_backup(json.encode(board)) == board
}
