// Only the letters and digits of a container's number count, wherever it's typed.
import json
import test_tabs { BrowserTab, css, role }
import ../rules/board { Board }
import ../testing/boards { board_with, december_trip, invoice_for, trip }
import ../testing/dates { clock_on, december, january }
import ../testing/page {
  add_container, badges, figures, open_board, open_invoices, restore_from, show_invoice,
  stored_board,
}

with test_tabs, Clock = clock_on(january(9))

fn december_board() -> Board {
  board_with([trip("CSQU3054383", december_trip), trip("B2", [december(3)])])
}

// The numbers of the trips that Bills shows for a search.
fn search_bills(tab: BrowserTab, text: Str) -> List<Text> {
  tab.click(role(:tab, "Bills"))
  tab.type(css("input[type=search]"), text)
  tab.press("enter")
  tab.texts(css("tbody .stencil"))
}

fn type_in_invoice(tab: BrowserTab, text: Str) {
  tab.click(role(:tab, "Invoices"))
  tab.click("Check an invoice")
  tab.type("Container", text)
}

test "Bills and the invoice form find a number that's typed with a slash or a dash" {
  tab = open_board(december_board())
  typed = each("CSQU 305438/3", "CSQU 305438-3")
  expect search_bills(tab, typed) == ["CSQU 305438 3"]
  expect tab.texts(css(".figures dd")).last() == "$300"
  type_in_invoice(tab, typed)
  expect tab.texts(css("[role=option] .stencil")) == ["CSQU 305438 3"]
  expect tab.texts(css("form .trip")) == ["Landed 1 Dec 2026"]
}

test "a trip can't be added again under another spelling, but the container's next trip can" {
  tab = open_board(december_board())
  add_container(tab, each("CSQU 305438/3", "CSQU.305438.3", "CSQU 305438 [3]"), 1)
  expect tab.texts(css("form .alert"))
    == ["That container is already on a trip from 1 Dec 2026 to 20 Dec 2026."]
  expect stored_board(tab) == december_board()
  tab.type("Landed at Mombasa", "2026-12-21")
  tab.click("Save container")
  expect tab.texts(css("[data-stage=landed] .box h3")) == ["B2", "CSQU 305438 3"]
}

test "a number with no letter or digit is refused" {
  tab = open_board(december_board())
  add_container(tab, "///", 1)
  expect tab.texts(css("form .alert")) == ["A container's number needs a letter or a digit."]
  expect tab.value("Container number") == "///" and stored_board(tab) == december_board()
}

test "a number with no check digit is warned of, and saved as another container" {
  tab = open_board(december_board())
  tab.click("Add container")
  tab.type("Container number", "CSQU 305438 3")
  expect tab.count(css("form .warning")) == 0
  tab.type("Container number", "CSQU305438")
  expect tab.texts(css("form .warning")) == ["The check digit is missing from the end."]
  tab.type("Landed at Mombasa", "2026-12-01")
  tab.click("Save container")
  expect stored_board(tab).containers.map(it => it.number) == ["CSQU3054383", "B2", "CSQU305438"]
}

fn older_board() -> Board {
  var board = board_with([
    trip("CSQU3054383", december_trip),
    trip("CSQU305438/3", december_trip),
    trip("???", [december(3)]),
  ])
  for at in 0..2 {
    board.save_invoice(board.containers[at].id, invoice_for("P{at}", 5, 10, 50))
  }

  board
}

test "an older board with both spellings opens with overlapping trips, until one is deleted" {
  is_backup = each(false, true)
  tab = open_invoices(if is_backup { Board() } else { older_board() })
  if is_backup {
    restore_from(tab, json.encode(older_board()))
    tab.click("Replace")
  }

  expect badges(tab) == ["May be billed twice", "May be billed twice"]
  for reference in ["P0", "P1"] {
    show_invoice(tab, reference)
    expect figures(tab) == ["$300", "$300", "$0"]
  }

  expect search_bills(tab, "") == ["???", "CSQU 305438 3", "CSQU305438/3"]
  tab.click(each("CSQU 305438 3", "CSQU305438/3"))
  tab.click("Delete container")
  tab.click("Delete")
  tab.click(role(:tab, "Invoices"))
  expect badges(tab) == ["Fine to pay"]
}

fn edit_cargo(tab: BrowserTab, number: Str) {
  tab.click(role(:tab, "Bills"))
  tab.click(number)
  tab.click("Edit container")
  tab.type("Cargo or customer", "Tea")
  tab.click("Save container")
}

test "an older spelling loses its signs once its container is edited" {
  tab = open_board(board_with([trip("CSQU305438/3", december_trip)]))
  edit_cargo(tab, "CSQU305438/3")
  tab.click("Close")
  expect tab.texts(css("tbody :is(.stencil, small)")) == ["CSQU 305438 3", "Tea"]
}

test "an older number that's only signs has to be replaced when its container is edited" {
  board = board_with([trip("???", december_trip)])
  tab = open_board(board)
  edit_cargo(tab, "???")
  expect tab.texts(css("form .alert")) == ["A container's number needs a letter or a digit."]
  expect tab.value("Cargo or customer") == "Tea" and stored_board(tab) == board
}

test "signs still count in the rest of a search, which can be beside a number" {
  var board = december_board()
  board.change_container(board.containers[0].id, it => it.cargo = "A/C units")
  board.change_container(board.containers[1].id, it => it.cargo = "AC motors")
  tab = open_board(board)
  for text in ["a/c", "/", "2026-12-01", "units 305438-3"] {
    expect search_bills(tab, text) == ["CSQU 305438 3"]
  }

  expect search_bills(tab, "motors 305438-3") == []
  expect tab.value(css("input[type=search]")) == "motors 305438-3"
}

test "older numbers that are only signs can be found, and aren't taken for one another" {
  board =
    board_with([trip("???", [december(3)]), trip("***", [december(3)]), trip("???", [december(4)])])
  expect board.containers.map(it => board.overlapping(it).size) == [1, 0, 1]
  tab = open_board(board)
  expect search_bills(tab, "***") == ["***"]
  type_in_invoice(tab, "***")
  expect tab.texts(css("form .trip")) == ["Landed 3 Dec 2026"]
  tab.type("Container", "")
  expect tab.texts(css("form .trip")).join("") == ""
}

const signs: List<Text> = ["", " ", "/", " .", "_ ", "\"", "*", "\u{2013}", "\u{a0}", "\u{200b}"]

fn spelled_with(sign: Str) -> Text { "{sign}CSQU{sign}305438{sign}3{sign}" }

test "however a number was saved and is typed, each field takes it for that container" {
  at = each(0..signs.size)
  saved = spelled_with(signs[(at + 1) % signs.size])
  board = board_with([trip(saved, december_trip), trip("CSQU3054399", [december(3)])])
  text = spelled_with(signs[at]).lower_ascii()
  tab = open_board(board)
  add_container(tab, text, 1)
  expect tab.count(css("form .alert"), showing: "already on a trip") == 1
  tab.click("Cancel")
  expect search_bills(tab, text).size == 1 and tab.texts(css(".figures dd")).last() == "$300"
  type_in_invoice(tab, text)
  expect tab.count(css("[role=option]")) == 1
  expect tab.texts(css("form .trip")) == ["Landed 1 Dec 2026"]
}
