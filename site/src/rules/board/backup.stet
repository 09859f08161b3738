// Reads a board from a backup.
part of board

// A file may have been edited by hand, so this also checks what the types can't.
pub fn Board.from_backup(text: Str) -> Board? {
  var board = try json.try_decode<Board>(text)
  is_sound = are_ids(board.contracts.map(contract => contract.id))
    and board.contracts.all(contract => are_ids(contract.charges.map(charge => charge.id)))
    and are_ids(board.containers.map(container => container.id))
    and are_ids(board.containers.flat_map(it => it.invoices.map(invoice => invoice.id)))
    and board.trucks.all(trucks => trucks.first_day <= latest_day + max_gap)
  if not is_sound { return none }
  board.reserve(
    board.contracts.flat_map(it => it.ids()) + board.containers.flat_map(it => it.ids())
  )
  board
}

fn are_ids(ids: [Int]) -> Bool {
  Set.of(ids).size == ids.size and ids.all(id => unsaved < id <= u32.max_value())
}
