// A small board for page tests. Its dates are in December 2026, and today is 9 January 2027.
import clock { FakeClock }
import json
import test_tabs { BrowserTab, css, open_blank_tab, role }
import ./rules/board { Board, Container, Contract, unsaved }
import ./rules/charge { Charge, between }
import ./rules/invoice { Invoice, Line }
import ./rules/journey { Day, on_days }

// The 0th of December is 30 November, and the 40th is today.
pub fn december(date: Int) -> Day { 20_787 + date }

pub fn january_clock() -> FakeClock {
  FakeClock { ms: Int(december(40)) * 86_400_000 + 32_400_000 }
}

// Its bill is $300, for the 5th to the 10th.
pub const whole_trip: List<Int> = [1, 10, 12, 13, 16, 20]

// Its bill is $350, for 1 to 7 January.
pub const january_trip: List<Int> = [28, 38]

const contract_id = 1
const storage_id = 2

// Each trip is a number and the dates of its events. They may overlap, as on a board that an older
// page saved. The one contract has 4 free days of port storage, and then costs $50 a day.
pub fn board_with(trips: [(Str, List<Int>)]) -> Board {
  var board = Board()
  storage = Charge { ..between(:landed, :left_port, [(5, 50)]), id: storage_id, name: "Storage" }
  board.save_contract(Contract { id: contract_id, name: "Terms", charges: [storage] })
  for at, (_, dates) in trips {
    journey = on_days(dates.map(december))
    board.save_container(Container {
      id: unsaved,
      number: "#{at}#",
      cargo: "",
      contract_id,
      journey,
    })
  }

  var text = json.encode(board)
  for at, (number, _) in trips { text = text.replace("#{at}#", number) }

  Board.from_backup(text) else panic("that's a board")
}

// An invoice for storage, with one line.
pub fn invoice_for(reference: Str, from: Int, to: Int, dollars: Int) -> Invoice {
  line = Line { from: december(from), to: december(to), rate: dollars * 100 }
  Invoice { id: unsaved, reference, charge_id: storage_id, lines: [line] }
}

pub fn open_board(board: Board) -> BrowserTab {
  tab = open_blank_tab()
  tab.store(:local, "board", json.encode(board))
  tab.visit("/")
  tab
}

pub fn stored_board(tab: BrowserTab) -> Board {
  Board.from_backup(tab.stored(:local, "board") else "") else panic("a board is saved")
}

pub fn add_container(tab: BrowserTab, number: Str, landed: Int) {
  tab.click("Add container")
  tab.type("Container number", number)
  tab.type("Landed at Mombasa", "2026-12-{landed.zero_pad(2)}")
  tab.click("Save container")
}

// Puts the first container on a second contract, which has the same terms and isn't a duplicate.
// Returns the id of that contract's charge.
pub fn put_on_other_contract(edit board: Board) -> ignorable Int {
  charges: List<Charge> = [Charge { ..board.contracts[0].charges[0], id: unsaved }]
  other = board.save_contract(Contract { id: unsaved, name: "Other", charges })
  board.change_container(board.containers[0].id, it => it.put_on(other))
  board.charges_of(board.containers[0])[0].id
}
