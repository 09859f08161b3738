// The steps that page tests share, and what they read back.
import json
import test_tabs { BrowserTab, css, open_blank_tab, open_tab, role }
import ../rules/board { Board }
import ../rules/journey { Event }
import ../screen

// Opening the page, and what it has saved.

pub fn open_sample(shown: screen.Tab) -> BrowserTab {
  tab = open_tab("/")
  tab.click(role(:tab, shown.label))
  tab
}

pub fn open_board(board: Board) -> BrowserTab {
  tab = open_blank_tab()
  tab.store(:local, "board", json.encode(board))
  tab.visit("/")
  tab
}

pub fn stored_board(tab: BrowserTab) -> Board {
  Board.from_backup(tab.stored(:local, "board") else "") else panic("a board is saved")
}

pub fn restore_from(tab: BrowserTab, text: Str) {
  tab.add_file("board.json", "application/json", text.bytes)
  tab.click("Backup")
  tab.type(css("input[type=file]"), "board.json")
}

// The board.

// `landed` is a date in December.
pub fn add_container(tab: BrowserTab, number: Str, landed: Int) {
  tab.click("Add container")
  tab.type("Container number", number)
  tab.type("Landed at Mombasa", "2026-12-{landed.zero_pad(2)}")
  tab.click("Save container")
}

pub fn drag_to(tab: BrowserTab, number: Str, stage: Event) {
  tab.drag(css("[data-number={number}] .about"), css("[data-stage={stage.name}] ul"))
}

pub fn cargoes(tab: BrowserTab, stage: Event) -> List<Text> {
  tab.texts(css("[data-stage={stage.name}] .cargo"))
}

pub fn on_card(tab: BrowserTab, number: Str, part: Str) -> List<Text> {
  tab.texts(css("[data-number={number}] {part}"))
}

// The next truck.

pub fn open_plan(board: Board) -> BrowserTab {
  tab = open_board(board)
  tab.click(role(:tab, "Next truck"))
  tab
}

// Each truck's container, day and avoidable cost.
pub fn plan(tab: BrowserTab) -> List<Text> {
  (days, costs) = (tab.texts(css(".plan .day")), tab.texts(css(".plan li strong")))
  numbers = tab.texts(css(".plan .stencil"))
  List.filled_by(numbers.size, at => "{numbers[at]} {days[at]} {costs[at]}")
}

pub fn choices(tab: BrowserTab) -> List<Text> {
  (numbers, costs) = (tab.texts(css(".choices .stencil")), tab.texts(css(".avoidable strong")))
  List.filled_by(numbers.size, at => "{numbers[at]} {costs[at]}")
}

pub fn headline(tab: BrowserTab) -> List<Text> { tab.texts(css(".verdict :is(h2, p)")) }

// Invoices.

pub fn open_invoices(board: Board) -> BrowserTab {
  tab = open_board(board)
  tab.click(role(:tab, "Invoices"))
  tab
}

pub fn show_invoice(tab: BrowserTab, reference: Str) {
  tab.click(css(".summary", showing: reference))
}

pub fn edit_invoice(tab: BrowserTab, reference: Str, fields: [(Str, Str)]) {
  show_invoice(tab, reference)
  tab.click("Edit invoice")
  for (field, text) in fields { tab.type(field, text) }

  tab.click("Check it")
}

// The invoice that was entered first comes first.
pub fn badges(tab: BrowserTab) -> List<Text> { tab.texts(css(".summary .badge")).reversed() }

// What's invoiced, payable and to dispute, on the invoice that's on show.
pub fn figures(tab: BrowserTab) -> List<Text> { tab.texts(css("article .figures dd")) }

pub fn invoice_warnings(tab: BrowserTab) -> List<Text> { tab.texts(css("article .alert")) }

pub fn day_column(tab: BrowserTab, field: Str) -> List<Text> {
  tab.texts(css("td [data-field={field}]"))
}

pub fn note_on(tab: BrowserTab, reference: Str) -> Text {
  show_invoice(tab, reference)
  tab.click("Copy a dispute note")
  tab.copied() else panic("a note was copied")
}

// What follows the note's objections.
pub fn ending_of(tab: BrowserTab, reference: Str) -> Text {
  note_on(tab, reference).split_text("\n\n").list()[3..].join("\n\n")
}

// Contracts.

pub fn on_contract(tab: BrowserTab, name: Str, part: Str) -> List<Text> {
  tab.texts(css("[aria-label='{name}'] {part}"))
}
