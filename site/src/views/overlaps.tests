// Two trips of one container can't be given a day in common, and those that have one say so.
import json
import test_tabs { BrowserTab, css, in_row, role }
import ../rules/board { Board }
import ../testing/boards { board_with, december_trip, gone, invoice_for, trip }
import ../testing/dates { clock_on, december, in_december, january }
import ../testing/page {
  add_container, drag_to, figures, open_board, open_invoices, restore_from, stored_board,
}

with test_tabs, Clock = clock_on(january(9))

const first_trip_refusal = "That container is already on a trip from 1 Dec 2026 to 20 Dec 2026."

const second_trip_refusal =
  "That container is already on a trip from 21 Dec 2026, with no return yet."

test "a container can't land again until the day after its return" {
  board = board_with([trip("A1", december_trip)])
  tab = open_board(board)
  landed = each(1, 19, 20)
  add_container(tab, "A1", landed)
  expect stored_board(tab) == board
  expect tab.texts(css("form .alert")) == [first_trip_refusal]
  expect tab.value("Container number") == "A1"
  expect tab.value("Landed at Mombasa") == "2026-12-{landed.zero_pad(2)}"
  tab.type("Landed at Mombasa", "2026-12-21")
  tab.click("Save container")
  expect stored_board(tab).containers.size == 2 and tab.count(css("form")) == 0
}

// A finished trip has left the board's last column by now, so this goes by way of Bills.
fn open_trip(tab: BrowserTab, landed: Int) {
  tab.click(role(:tab, "Bills"))
  tab.click(in_row("{landed} Dec 2026", css("button")))
}

test "neither of two trips can have its dates moved onto the other" {
  board = board_with([trip("A1", december_trip), trip("A1", [december(21)])])
  tab = open_board(board)
  (landed, field, date, refusal) = each(
    (1, "Returned at Mombasa", "2026-12-21", second_trip_refusal),
    (21, "Landed at Mombasa", "2026-12-20", first_trip_refusal),
  )

  open_trip(tab, landed)
  tab.click("Edit dates")
  tab.type(field, date)
  tab.click("Save moves")
  expect tab.is_visible(refusal) and tab.value(field) == date and stored_board(tab) == board
}

test "a finished trip can't be given the number of a container that was out on its days" {
  board = board_with([
    trip("A1", december_trip),
    trip("A1", [december(21)]),
    trip("B2", in_december([5, 6, 7, 8, 9, 15])),
  ])
  tab = open_board(board)
  open_trip(tab, 5)
  tab.click("Edit container")
  tab.type("Container number", "a-1")
  tab.click("Save container")
  expect tab.texts(css("form .alert")) == [first_trip_refusal]
  expect tab.value("Container number") == "a-1" and stored_board(tab) == board
}

test "a finished trip can't be dragged back over a later one that has finished too" {
  board = board_with([
    trip("A1", in_december([27, 27, 28, 28, 29, 29])),
    trip("A1", in_december([30, 30, 30, 31, 31, 31])),
  ])
  tab = open_board(board)
  tab.press_in(css("[data-stage=returned] li:first-child > button"), "space")
  tab.press("left")
  tab.press("space")
  expect tab.is_visible("That container is already on a trip from 30 Dec 2026 to 31 Dec 2026.")
  expect tab.count(css("[data-stage=returned] .box")) == 2 and stored_board(tab) == board
}

test "a number that an older page saved with a no-break space is the same container" {
  tab = open_board(board_with([trip("A\u{a0}1", december_trip)]))
  add_container(tab, "A1", 1)
  expect tab.texts(css("form .alert")) == [first_trip_refusal]
}

fn trip_entered_twice() -> Board {
  var board = board_with([trip("A1", december_trip), trip("A1", december_trip)])
  for id in board.containers.map(it => it.id) {
    board.save_invoice(id, invoice_for("P{id}", 5, 10, 50))
  }

  board
}

// These are on a container's sheet as well as on its invoices.
fn overlap_warnings(tab: BrowserTab) -> List<Text> { tab.texts(css(".overlap")) }

fn warning_of(dates: Str) -> Text {
  "This trip overlaps another of the same container, {dates}, so it may be billed twice. Correct the dates, or delete one."
}

fn expect_both_warned(tab: BrowserTab) {
  warning = warning_of("from 1 Dec 2026 to 20 Dec 2026")
  tab.click(role(:tab, "Invoices"))
  expect tab.texts(css(".summary .badge")) == ["May be billed twice", "May be billed twice"]
  for place in 1..=2 {
    tab.click(css(".summary:nth-child({place})"))
    expect figures(tab) == ["$300", "$300", "$0"]
    expect overlap_warnings(tab) == [warning] and tab.count(css("article .success")) == 0
  }

  tab.click(role(:tab, "Bills"))
  for place in 1..=2 {
    tab.click(css("tbody tr:nth-child({place}) button"))
    expect overlap_warnings(tab) == [warning]
    tab.click("Close")
  }
}

test "a backup with one trip twice is restored, and both are in doubt until one is deleted" {
  tab = open_board(Board())
  restore_from(tab, json.encode(trip_entered_twice()))
  tab.click("Replace")
  expect_both_warned(tab)
  tab.click(css("tbody tr:first-child button"))
  tab.click("Delete container")
  expect tab.is_visible("Delete A1?") and tab.is_visible("1 invoice would go with it.")
  tab.click("Cancel")
  expect stored_board(tab) == trip_entered_twice()
  tab.click("Delete container")
  tab.click("Delete")
  tab.click(role(:tab, "Invoices"))
  expect tab.texts(css(".summary .badge")) == ["Fine to pay"] and overlap_warnings(tab) == []
  tab.click("Undo")
  expect_both_warned(tab)
}

test "an invoice that's disputed or can't be checked tells of an overlap too" {
  var board = board_with([
    trip("A1", december_trip),
    trip("A1", [december(15)]),
    trip("A1", in_december([20, 20, 20, 20, 20, 22])),
  ])
  (invoice, badge) = each(
    (invoice_for("P1", 5, 10, 60), "Dispute $60"),
    (gone(invoice_for("P1", 5, 10, 50)), "Not checked"),
  )

  board.save_invoice(board.containers[0].id, invoice)
  tab = open_invoices(board)
  expect tab.texts(css(".summary .badge")) == [badge]
  expect overlap_warnings(tab) == [
    warning_of("from 15 Dec 2026, with no return yet"),
    warning_of("from 20 Dec 2026 to 22 Dec 2026"),
  ]
}

test "a saved trip that overlaps another can be moved on and corrected, but not made worse" {
  tab = open_board(board_with([trip("A1", december_trip), trip("A1", [december(15)])]))
  drag_to(tab, "A1", :left_port)
  tab.click(css("[data-stage=left_port] h3 button"))
  tab.click("Edit dates")
  tab.type("Landed at Mombasa", "2026-12-14")
  tab.click("Save moves")
  expect tab.is_visible(first_trip_refusal)
  expect stored_board(tab).containers[1].journey.days == [december(15), january(9)]
  tab.type("Landed at Mombasa", "2026-12-18")
  tab.press("enter")
  expect stored_board(tab).containers[1].journey.days[0] == december(18)
  expect overlap_warnings(tab) == [warning_of("from 1 Dec 2026 to 20 Dec 2026")]
  tab.click("Edit dates")
  tab.type("Landed at Mombasa", "2026-12-21")
  tab.press("enter")
  expect stored_board(tab).containers[1].journey.days[0] == december(21)
    and overlap_warnings(tab) == []
}
