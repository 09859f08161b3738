// The boards that tests start from.
import json
import ../rules/board { Board, Container, Contract, unsaved }
import ../rules/charge { Charge }
import ../rules/invoice { Invoice, Line }
import ../rules/trucks { Gap, TruckCount, Trucks }
import ./contracts { between }
import ./dates { december, january, on_days }

// Its bill is $300, for the 5th to the 10th.
pub const whole_trip: List<Int> = [1, 10, 12, 13, 16, 20]

// Its bill is $350, for 1 to 7 January.
pub const january_trip: List<Int> = [28, 38]

const terms_id = 1
const storage_id = 2

// Each trip is a number and the dates of its events. They may overlap, as on a board that an older
// page saved. The one contract has 4 free days of port storage, and then costs $50 a day.
pub fn board_with(trips: [(Str, List<Int>)]) -> Board {
  var board = Board()
  storage = Charge { ..between(:landed, :left_port, [(5, 50)]), id: storage_id, name: "Storage" }
  board.save_contract(Contract { id: terms_id, name: "Terms", charges: [storage] })
  for at, (_, dates) in trips {
    journey = on_days(dates.map(december))
    board.save_container(Container {
      id: unsaved,
      number: "#{at}#",
      cargo: "",
      contract_id: terms_id,
      journey,
    })
  }

  var text = json.encode(board)
  for at, (number, _) in trips { text = text.replace("#{at}#", number) }

  Board.from_backup(text) else panic("that's a board")
}

// An invoice for storage, with one line.
pub fn invoice_for(reference: Str, from: Int, to: Int, dollars: Int) -> Invoice {
  line = Line { from: december(from), to: december(to), rate: dollars * 100 }
  Invoice { id: unsaved, reference, charge_id: storage_id, lines: [line] }
}

// Puts the first container on a second contract, which has the same terms and isn't a duplicate.
// Returns the id of that contract's charge.
pub fn put_on_other_contract(edit board: Board) -> ignorable Int {
  charges: List<Charge> = [Charge { ..board.contracts[0].charges[0], id: unsaved }]
  other = board.save_contract(Contract { id: unsaved, name: "Other", charges })
  board.change_container(board.containers[0].id, it => it.put_on(other))
  board.charges_of(board.containers[0])[0].id
}

// Both charge for the days in port after the first 4: Low at $50 a day, and High at $200.
pub const low = 1
pub const high = 2

// Each booking is a date and its number of trucks.
pub fn trucks_from(date: Int, gap: Gap, booked: [(Int, TruckCount)]) -> Trucks {
  Trucks { first_day: january(date), gap, booked: Map.of(booked, it => (january(it.0), it.1)) }
}

// Each container is its number, its contract, the date when it landed and whether it's released.
pub fn port_with(containers: [(Str, Int, Int, Bool)], trucks: Trucks) -> Board {
  var board = Board()
  for (id, name, dollars) in [(low, "Low", 50), (high, "High", 200)] {
    storage = Charge { ..between(:landed, :left_port, [(5, dollars)]), id: 2 + id, name: "Storage" }
    board.save_contract(Contract { id, name, charges: [storage] })
  }

  for (number, contract_id, landed, is_ready) in containers {
    journey = on_days([january(landed)])
    board.save_container(Container {
      id: unsaved,
      number,
      cargo: "",
      contract_id,
      journey,
      is_ready,
    })
  }

  board.set_trucks(:mombasa, trucks)
  board
}

pub fn four_in_port(trucks: Trucks) -> Board {
  port_with(
    [("A", low, 1, true), ("B", low, 2, true), ("C", high, 3, true), ("D", high, 4, true)],
    trucks,
  )
}

pub fn expect_on(edit board: Board, number: Str, date: Int) {
  container =
    board.containers.first_where(it => it.number == number) else panic("it's on the board")
  board.change_container(container.id, it => it.expect_on(january(date)))
}

pub fn with_one_held() -> Board {
  port_with(
    [("A", low, 1, true), ("B", low, 2, true), ("H", high, 1, false)],
    trucks_from(9, 2, []),
  )
}

pub fn with_one_expected() -> Board {
  var board = with_one_held()
  expect_on(edit board, "H", 11)
  board
}

pub fn with_two_expected() -> Board {
  var board = port_with([("H", high, 1, false), ("G", low, 2, false)], trucks_from(9, 5, [(10, 1)]))
  for number in ["H", "G"] { expect_on(edit board, number, 11) }

  board
}

// The invoices are on the first of these trips of CSQU 305438 3.
pub fn invoiced(trips: [List<Int>], invoices: [Invoice]) -> Board {
  var board = board_with(trips.map(dates => ("CSQU3054383", dates)))
  for invoice in invoices { board.save_invoice(board.containers[0].id, invoice) }

  board
}
