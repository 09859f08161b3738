// Small boards for tests of the plan. Today is Saturday 9 January 2027.
import clock { FakeClock }
import test_tabs { BrowserTab, css, role }
import ./december { december, open_board }
import ./rules/board { Board, Container, Contract, unsaved }
import ./rules/charge { Charge, between }
import ./rules/journey { Day, on_days }
import ./rules/trucks { Gap, TruckCount, Trucks }

// The 0th of January is 31 December.
pub fn january(date: Int) -> Day { december(31 + date) }

pub fn clock_on(date: Int) -> FakeClock {
  FakeClock { ms: Int(january(date)) * 86_400_000 + 32_400_000 }
}

// Both charge for the days in port after the first 4: Low at $50 a day, and High at $200.
pub const low = 1
pub const high = 2

// Each booking is a date and its number of trucks.
pub fn trucks_from(date: Int, gap: Gap, booked: [(Int, TruckCount)]) -> Trucks {
  Trucks { first_day: january(date), gap, booked: Map.of(booked, it => (january(it.0), it.1)) }
}

// Each container is its number, its contract, the date when it landed and whether it's released.
pub fn port_with(containers: [(Str, Int, Int, Bool)], trucks: Trucks) -> Board {
  var board = Board()
  for (id, name, dollars) in [(low, "Low", 50), (high, "High", 200)] {
    storage = Charge { ..between(:landed, :left_port, [(5, dollars)]), id: 2 + id, name: "Storage" }
    board.save_contract(Contract { id, name, charges: [storage] })
  }

  for (number, contract_id, landed, is_ready) in containers {
    journey = on_days([january(landed)])
    board.save_container(Container {
      id: unsaved,
      number,
      cargo: "",
      contract_id,
      journey,
      is_ready,
    })
  }

  board.set_trucks(:mombasa, trucks)
  board
}

pub fn four_in_port(trucks: Trucks) -> Board {
  port_with(
    [("A", low, 1, true), ("B", low, 2, true), ("C", high, 3, true), ("D", high, 4, true)],
    trucks,
  )
}

pub fn expect_on(edit board: Board, number: Str, date: Int) {
  container =
    board.containers.first_where(it => it.number == number) else panic("it's on the board")
  board.change_container(container.id, it => it.expect_on(january(date)))
}

pub fn open_plan(board: Board) -> BrowserTab {
  tab = open_board(board)
  tab.click(role(:tab, "Next truck"))
  tab
}

// Each truck's container, day and avoidable cost.
pub fn plan(tab: BrowserTab) -> List<Text> {
  (days, costs) = (tab.texts(css(".plan .day")), tab.texts(css(".plan li strong")))
  numbers = tab.texts(css(".plan .stencil"))
  List.filled_by(numbers.size, at => "{numbers[at]} {days[at]} {costs[at]}")
}

pub fn choices(tab: BrowserTab) -> List<Text> {
  (numbers, costs) = (tab.texts(css(".choices .stencil")), tab.texts(css(".avoidable strong")))
  List.filled_by(numbers.size, at => "{numbers[at]} {costs[at]}")
}

pub fn headline(tab: BrowserTab) -> List<Text> { tab.texts(css(".verdict :is(h2, p)")) }
