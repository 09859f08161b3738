// Two trips of one container can't be given a day in common.
import test_tabs { BrowserTab, css, role }
import ../december {
  add_container, board_with, january_clock, open_board, stored_board, whole_trip,
}

with test_tabs, Clock = january_clock()

const first_trip_refusal = "That container is already on a trip from 1 Dec 2026 to 20 Dec 2026."

test "a container can't land again until the day after its return" {
  board = board_with([("A1", whole_trip)])
  tab = open_board(board)
  landed = each(1, 19, 20)
  add_container(tab, "A1", landed)
  expect stored_board(tab) == board
  expect tab.texts(css("form .alert")) == [first_trip_refusal]
  expect tab.value("Container number") == "A1"
  expect tab.value("Landed at Mombasa") == "2026-12-{landed.zero_pad(2)}"
  tab.type("Landed at Mombasa", "2026-12-21")
  tab.click("Save container")
  expect stored_board(tab).containers.size == 2 and tab.count(css("form")) == 0
}
