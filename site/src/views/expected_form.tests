import json
import test_tabs { BrowserTab, css, role }
import ../testing/boards {
  board_with, expect_on, trip, trucks_from, with_one_expected, with_one_held, with_two_expected,
}
import ../testing/contracts { high }
import ../testing/dates { clock_on, january }
import ../testing/page {
  choices, drag_to, headline, on_card, open_board, open_plan, plan, stored_board,
}

with test_tabs, Clock = clock_on(january(9))

fn save_day(tab: BrowserTab, date: Int) {
  tab.type("Expected on", "2027-01-{date.zero_pad(2)}")
  tab.click("Save day")
}

test "a held container is left out until it's expected, and then the plan marks it" {
  tab = open_plan(with_one_held())
  expect plan(tab) == ["A Sat 9 Jan $0", "B Mon 11 Jan $100"]
  expect tab.texts(css(".held h3")) == ["Not released, so left out"]
  tab.click("Set expected day of H")
  save_day(tab, 11)
  expect plan(tab) == ["A Sat 9 Jan $0", "H Mon 11 Jan $0", "B Wed 13 Jan $200"]
  expect choices(tab) == ["A $200", "B $200"]
  expect tab.texts(css(".plan li:has(.not-ready) :is(.stencil, .not-ready)"))
    == ["H", "Not released yet"]
  expect tab.texts(css(".held :is(h3, .expected)"))
    == ["Not released, but planned for", "Expected 11 Jan"]
  tab.reload()
  expect on_card(tab, "H", ".flag") == ["Not released", "Expected 11 Jan"]
}

test "an expected day can be set, changed, removed and undone on the sheet" {
  tab = open_board(with_one_held())
  tab.click("H")
  tab.click("Set expected day of H")
  save_day(tab, 9)
  expect tab.texts(css("dialog .expected")) == ["Expected 9 Jan"]
  tab.click("Change expected day of H")
  save_day(tab, 11)
  expect stored_board(tab) == with_one_expected()
  tab.click("Change expected day of H")
  tab.click("Remove the expected day")
  expect stored_board(tab) == with_one_held()
  tab.click("Released by customs")
  expect not tab.is_visible("Set expected day of H")
  tab.click("Close")
  for _ in 0..2 { tab.click("Undo the last change") }

  expect stored_board(tab) == with_one_expected()
}

test "a past day is refused with its reason, and the form keeps its typing" {
  tab = open_plan(with_one_held())
  tab.click("Set expected day of H")
  save_day(tab, 8)
  expect tab.texts(role(:alert)) == ["The expected day can't be before today."]
  expect tab.value("Expected on") == "2027-01-08" and stored_board(tab) == with_one_held()
}

test "on its expected day a container still can't be sent" with Clock = clock_on(january(11)) {
  tab = open_plan(with_one_expected())
  expect plan(tab) == ["A Mon 11 Jan $0", "H Wed 13 Jan $0", "B Fri 15 Jan $200"]
  expect choices(tab) == ["A $200", "B $200"] and tab.texts(css(".plan button")) == ["Send A today"]
  expect tab.texts(css(".expected")) == ["Expected 11 Jan"]
}

test "after that day it's overdue, and marking it ready clears the day"
    with Clock = clock_on(january(12)) {
  tab = open_board(with_one_expected())
  expect on_card(tab, "H", ".flag") == ["Not released", "Overdue, expected 11 Jan"]
  tab.click(role(:tab, "Next truck"))
  expect plan(tab) == ["A Tue 12 Jan $0", "H Thu 14 Jan $0", "B Sat 16 Jan $200"]
  tab.click("Mark H ready")
  expect plan(tab) == ["H Tue 12 Jan $0", "A Thu 14 Jan $100", "B Sat 16 Jan $200"]
  tab.click(role(:tab, "Board"))
  tab.click("H")
  tab.click("Released by customs")
  expect stored_board(tab) == with_one_held()
}

test "with only expected containers, a booked truck goes unused and the regular one waits" {
  tab = open_plan(with_two_expected())
  expect plan(tab) == ["H Mon 11 Jan $0", "G Sat 16 Jan $250"]
  expect choices(tab) == ["H $250", "G $1,000"] and tab.count(css(".plan button")) == 0
  expect tab.is_visible("You can send it on Mon 11 Jan, if it's marked ready by then.")
  expect tab.is_visible("A truck is free today, then one every 5 days.")
  tab.click(role(:tab, "Board"))
  expect on_card(tab, "H", ".flag") == ["Next truck", "Not released", "Expected 11 Jan"]
}

test "the headline doesn't call an expected container ready" {
  var board = board_with([trip("H", [january(1)], contract: high)], trucks: trucks_from(9, 2, []))
  expect_on(edit board, "H", january(11))
  expect headline(open_plan(board))
    == ["Take H on Mon 11 Jan", "That's all that can go on Mon 11 Jan."]
}

test "dragging a container out of the port and back clears its expected day" {
  tab = open_board(with_one_expected())
  tab.resize(1360, 1200)
  drag_to(tab, "H", :left_port)
  drag_to(tab, "H", :landed)
  expect on_card(tab, "H", ".flag") == ["Not released"]
}

test "a container that another tab has marked ready isn't given an expected day" {
  var theirs = with_one_held()
  tab = open_plan(theirs)
  tab.click("Set expected day of H")
  theirs.change_container(theirs.containers[2].id, it => it.mark(true))
  tab.store(:local, "board", json.encode(theirs), is_heard: each(true, false))
  save_day(tab, 11)
  expect tab.is_visible("That container is no longer waiting to be released or emptied.")
  expect stored_board(tab) == theirs and tab.value("Expected on") == "2027-01-11"
}
