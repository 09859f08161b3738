// Two trips of one container can't be given a day in common.
import test_tabs { BrowserTab, css, in_row, role }
import ../december {
  add_container, board_with, january_clock, open_board, stored_board, whole_trip,
}

with test_tabs, Clock = january_clock()

const first_trip_refusal = "That container is already on a trip from 1 Dec 2026 to 20 Dec 2026."

const second_trip_refusal =
  "That container is already on a trip from 21 Dec 2026, with no return yet."

test "a container can't land again until the day after its return" {
  board = board_with([("A1", whole_trip)])
  tab = open_board(board)
  landed = each(1, 19, 20)
  add_container(tab, "A1", landed)
  expect stored_board(tab) == board
  expect tab.texts(css("form .alert")) == [first_trip_refusal]
  expect tab.value("Container number") == "A1"
  expect tab.value("Landed at Mombasa") == "2026-12-{landed.zero_pad(2)}"
  tab.type("Landed at Mombasa", "2026-12-21")
  tab.click("Save container")
  expect stored_board(tab).containers.size == 2 and tab.count(css("form")) == 0
}

// A finished trip has left the board's last column by now, so this goes by way of Bills.
fn open_trip(tab: BrowserTab, landed: Int) {
  tab.click(role(:tab, "Bills"))
  tab.click(in_row("{landed} Dec 2026", css("button")))
}

test "neither of two trips can have its dates moved onto the other" {
  board = board_with([("A1", whole_trip), ("A1", [21])])
  tab = open_board(board)
  (landed, field, date, refusal) = each(
    (1, "Returned at Mombasa", "2026-12-21", second_trip_refusal),
    (21, "Landed at Mombasa", "2026-12-20", first_trip_refusal),
  )

  open_trip(tab, landed)
  tab.click("Edit dates")
  tab.type(field, date)
  tab.click("Save moves")
  expect tab.is_visible(refusal) and tab.value(field) == date and stored_board(tab) == board
}

test "a finished trip can't be given the number of a container that was out on its days" {
  board = board_with([("A1", whole_trip), ("A1", [21]), ("B2", [5, 6, 7, 8, 9, 15])])
  tab = open_board(board)
  open_trip(tab, 5)
  tab.click("Edit container")
  tab.type("Container number", "a-1")
  tab.click("Save container")
  expect tab.texts(css("form .alert")) == [first_trip_refusal]
  expect tab.value("Container number") == "a-1" and stored_board(tab) == board
}

test "a finished trip can't be dragged back over a later one that has finished too" {
  board = board_with([("A1", [27, 27, 28, 28, 29, 29]), ("A1", [30, 30, 30, 31, 31, 31])])
  tab = open_board(board)
  tab.press_in(css("[data-stage=returned] li:first-child > button"), "space")
  tab.press("left")
  tab.press("space")
  expect tab.is_visible("That container is already on a trip from 30 Dec 2026 to 31 Dec 2026.")
  expect tab.count(css("[data-stage=returned] .box")) == 2 and stored_board(tab) == board
}

test "a number that an older page saved with a no-break space is the same container" {
  tab = open_board(board_with([("A\u{a0}1", whole_trip)]))
  add_container(tab, "A1", 1)
  expect tab.texts(css("form .alert")) == [first_trip_refusal]
}
