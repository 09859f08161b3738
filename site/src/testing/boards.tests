// The boards that tests start from.
import json
import ../rules/advice { Advice }
import ../rules/bill { Bill }
import ../rules/board { Board, Container, Contract, unsaved }
import ../rules/charge { Charge }
import ../rules/dispatch { Depot }
import ../rules/invoice { Invoice, Line }
import ../rules/journey { Day }
import ../rules/trucks { Gap, TruckCount, Trucks }
import ./contracts { flat, high, storage_id }
import ./dates { december, in_december, january, on_days }

pub data Trip { number: Text, days: List<Day>, contract: Contract, is_ready: Bool }

// `days` has the days of its events so far.
pub fn trip(number: Str, days: [Day], contract: Contract = flat, is_ready: Bool = false) -> Trip {
  Trip { number, days, contract, is_ready }
}

// This saves the trip's contract too, unless the board has it.
pub fn add_trip(edit board: Board, added: Trip) {
  contract_id = board.contract(added.contract.id)?.id else board.save_contract(added.contract)
  board.save_container(Container {
    id: unsaved,
    number: added.number,
    cargo: "",
    contract_id,
    journey: on_days(added.days),
    is_ready: added.is_ready,
  })
}

// The numbers are put in by way of a backup, so the trips may overlap, as on a board that an older
// page saved. `trucks` are Mombasa's.
pub fn board_with(trips: [Trip], trucks: Trucks? = none) -> Board {
  var board = Board()
  for at, it in trips { add_trip(edit board, Trip { ..it, number: "#{at}#" }) }

  if trucks is some(given) { board.set_trucks(:mombasa, given) }
  var text = json.encode(board)
  for at, it in trips { text = text.replace("\"#{at}#\"", json.encode(it.number)) }

  Board.from_backup(text) else panic("that's a board")
}

// Boards with invoices.

// On Flat, its bill is $300, for the 5th to the 10th.
pub const december_trip: List<Day> = in_december([1, 10, 12, 13, 16, 20])

// On Flat, its bill is $350, for 1 to 7 January.
pub const january_trip: List<Day> = [december(28), january(7)]

// An invoice for port storage, with one line. Its dates are in December.
pub fn invoice_for(reference: Str, from: Int, to: Int, dollars: Int) -> Invoice {
  line = Line { from: december(from), to: december(to), rate: dollars * 100 }
  Invoice { id: unsaved, reference, charge_id: storage_id, lines: [line] }
}

// The same invoice, for a charge that has left the contract.
pub fn gone(invoice: Invoice) -> Invoice { Invoice { ..invoice, charge_id: 99 } }

// The invoices are on the first of these trips of CSQU 305438 3.
pub fn invoiced(trips: [List<Day>], invoices: [Invoice]) -> Board {
  var board = board_with(trips.map(days => trip("CSQU3054383", days)))
  for invoice in invoices { board.save_invoice(board.containers[0].id, invoice) }

  board
}

// Puts the first container on a second contract, which has the same terms and isn't a duplicate.
// Returns the id of that contract's charge.
pub fn put_on_other_contract(edit board: Board) -> ignorable Int {
  charges: List<Charge> = [Charge { ..board.contracts[0].charges[0], id: unsaved }]
  other = board.save_contract(Contract { id: unsaved, name: "Other", charges })
  board.change_container(board.containers[0].id, it => it.put_on(other))
  board.charges_of(board.containers[0])[0].id
}

// Boards with containers that wait for a truck. Their dates are in January.

// Each booking is a date and its number of trucks.
pub fn trucks_from(date: Int, gap: Gap, booked: [(Int, TruckCount)]) -> Trucks {
  Trucks { first_day: january(date), gap, booked: Map.of(booked, it => (january(it.0), it.1)) }
}

pub fn expect_on(edit board: Board, number: Str, day: Day) {
  container =
    board.containers.first_where(it => it.number == number) else panic("it's on the board")
  board.change_container(container.id, it => it.expect_on(day))
}

pub fn four_in_port(trucks: Trucks) -> Board {
  board_with(
    [
      trip("A", [january(1)], is_ready: true),
      trip("B", [january(2)], is_ready: true),
      trip("C", [january(3)], contract: high, is_ready: true),
      trip("D", [january(4)], contract: high, is_ready: true),
    ],
    trucks: trucks,
  )
}

pub fn with_one_held() -> Board {
  board_with(
    [
      trip("A", [january(1)], is_ready: true),
      trip("B", [january(2)], is_ready: true),
      trip("H", [january(1)], contract: high),
    ],
    trucks: trucks_from(9, 2, []),
  )
}

pub fn with_one_expected() -> Board {
  var board = with_one_held()
  expect_on(edit board, "H", january(11))
  board
}

pub fn with_two_expected() -> Board {
  var board = board_with(
    [trip("H", [january(1)], contract: high), trip("G", [january(2)])],
    trucks: trucks_from(9, 5, [(10, 1)]),
  )
  for number in ["H", "G"] { expect_on(edit board, number, january(11)) }

  board
}

// What the page works out from a board.

pub fn bills_of(board: Board, today: Day) -> List<Bill> {
  plan = Depot.all.flat_map(depot => Advice.of(board, depot, today).plan)
  board.containers.map(container => Bill.of(board, container, plan, today))
}
