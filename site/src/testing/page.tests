// The steps that page tests share, and what they read back.
import json
import test_tabs { BrowserTab, css, open_blank_tab, role }
import ../rules/board { Board }

pub fn open_board(board: Board) -> BrowserTab {
  tab = open_blank_tab()
  tab.store(:local, "board", json.encode(board))
  tab.visit("/")
  tab
}

pub fn stored_board(tab: BrowserTab) -> Board {
  Board.from_backup(tab.stored(:local, "board") else "") else panic("a board is saved")
}

pub fn add_container(tab: BrowserTab, number: Str, landed: Int) {
  tab.click("Add container")
  tab.type("Container number", number)
  tab.type("Landed at Mombasa", "2026-12-{landed.zero_pad(2)}")
  tab.click("Save container")
}

pub fn open_plan(board: Board) -> BrowserTab {
  tab = open_board(board)
  tab.click(role(:tab, "Next truck"))
  tab
}

// Each truck's container, day and avoidable cost.
pub fn plan(tab: BrowserTab) -> List<Text> {
  (days, costs) = (tab.texts(css(".plan .day")), tab.texts(css(".plan li strong")))
  numbers = tab.texts(css(".plan .stencil"))
  List.filled_by(numbers.size, at => "{numbers[at]} {days[at]} {costs[at]}")
}

pub fn choices(tab: BrowserTab) -> List<Text> {
  (numbers, costs) = (tab.texts(css(".choices .stencil")), tab.texts(css(".avoidable strong")))
  List.filled_by(numbers.size, at => "{numbers[at]} {costs[at]}")
}

pub fn headline(tab: BrowserTab) -> List<Text> { tab.texts(css(".verdict :is(h2, p)")) }
