// Planning with booked trucks.
import json
import test_tabs { BrowserTab, css, role, wait }
import ../rules/board { Container, unsaved }
import ../rules/sample
import ../testing/boards { board_with, four_in_port, trip, trucks_from }
import ../testing/dates { clock_on, january, just_before_midnight }
import ../testing/page {
  choices, headline, open_board, open_plan, plan, restore_from, stored_board,
}

with test_tabs, Clock = clock_on(january(9))

fn booked(tab: BrowserTab) -> List<Text> { tab.texts(css(".booked .badge")) }

// Each row is a date in January, and what's typed for its trucks.
fn type_bookings(tab: BrowserTab, rows: [(Int, Str)]) {
  tab.click("Change trucks")
  for at, (date, trucks) in rows {
    tab.click("Add a booking")
    tab.type("Day of booking {at + 1}", "2027-01-{date.zero_pad(2)}")
    tab.type("Trucks in booking {at + 1}", trucks)
  }
}

test "the plan fills today's booked trucks, and the headline names all that they take" {
  tab = open_plan(four_in_port(trucks_from(12, 2, [(9, 2)])))
  expect plan(tab) == ["C Sat 9 Jan $0", "D Sat 9 Jan $0", "A Tue 12 Jan $150", "B Thu 14 Jan $250"]
  expect choices(tab) == ["C $400", "D $400", "A $850", "B $850"]
  expect headline(tab) == ["Take C and D", "That saves $450 over the next best."]
  tab.click("Try A")
  expect plan(tab) == ["A Sat 9 Jan $0", "C Sat 9 Jan $0", "D Tue 12 Jan $600", "B Thu 14 Jan $250"]
  expect headline(tab)[0] == "Take C and D"
  tab.click(role(:tab, "Board"))
  expect tab.texts(css(".tip > span")) == ["C and D saves $450"]
  expect tab.texts(css(".box:has(.advised) h3")) == ["C", "D"]
}

test "both headlines give the first truck's day, unless that's today" {
  tab = open_plan(
    board_with([trip("D", [january(1)], is_ready: true)], trucks: trucks_from(13, 2, []))
  )
  expect headline(tab) == ["Take D on Wed 13 Jan", "It's the only one that's ready."]
  tab.click(role(:tab, "Board"))
  expect tab.texts(css(".tip > span")) == ["D on Wed 13 Jan"]
  booked_ahead = open_board(four_in_port(trucks_from(13, 2, [(10, 2)])))
  expect booked_ahead.texts(css(".tip > span")) == ["C and D on Sun 10 Jan saves $450"]
}

test "booked trucks go before the regular one, which Send then puts off" {
  tab = open_plan(four_in_port(trucks_from(9, 2, [(9, 2)])))
  expect plan(tab) == ["A Sat 9 Jan $0", "C Sat 9 Jan $0", "D Sat 9 Jan $0", "B Mon 11 Jan $100"]
  expect choices(tab) == ["A $100", "B $100", "C $100", "D $100"]
  expect headline(tab)
    == ["Take A, C and D", "That ties with the next best, and a tie goes to the longest wait."]
  for number in ["A", "C"] { tab.click("Send {number} today") }

  expect tab.is_visible("A truck is free today, then one every 2 days.")
  tab.click("Send D today")
  expect tab.is_visible("A truck is free on Mon 11 Jan, then one every 2 days.")
  expect plan(tab) == ["B Mon 11 Jan $0"]
}

test "booked trucks that weren't used are gone the next day" with Clock = clock_on(january(10)) {
  tab = open_plan(four_in_port(trucks_from(9, 2, [(9, 2)])))
  expect booked(tab) == []
  tab.click("Change trucks")
  expect tab.count(css(".booking")) == 0
  tab.click("Save trucks")
  expect plan(tab)
    == ["C Sun 10 Jan $0", "D Tue 12 Jan $400", "A Thu 14 Jan $200", "B Sat 16 Jan $300"]
}

test "a double click on Send uses one truck" {
  tab = open_plan(four_in_port(trucks_from(12, 2, [(9, 4)])))
  tab.double_click("Send A today")
  expect choices(tab) == ["B $0", "C $0", "D $0"]
}

test "bookings can be entered, changed, removed and undone, each at its own depot" {
  tab = open_plan(four_in_port(trucks_from(12, 2, [])))
  type_bookings(tab, [(11, "1"), (9, "2")])
  tab.click("Save trucks")
  expect booked(tab) == ["2 trucks today", "1 truck on Mon 11 Jan"]
  expect stored_board(tab).trucks[0] == trucks_from(12, 2, [(9, 2), (11, 1)])
  tab.click("From Kampala")
  expect booked(tab) == []
  tab.click("From Mombasa")
  tab.click("Change trucks")
  tab.type("Trucks in booking 2", "3")
  tab.click("Remove booking 1")
  tab.click("Save trucks")
  expect stored_board(tab).trucks[0] == trucks_from(12, 2, [(11, 3)])
  tab.click("Undo the last change")
  expect booked(tab) == ["2 trucks today", "1 truck on Mon 11 Jan"]
}

test "a booking that can't be is refused with its reason, and the form keeps its typing" {
  wrong_count = "Booking 2 needs a whole number of trucks from 1 to 50."
  (date, trucks, reason) = each(
    (9, "0", wrong_count),
    (9, "51", wrong_count),
    (9, "1.5", wrong_count),
    (9, "", wrong_count),
    (8, "1", "Booking 2 can't be before today."),
    (12, "1", "Booking 2 is for a day that's already listed."),
  )

  board = four_in_port(trucks_from(9, 2, []))
  tab = open_plan(board)
  type_bookings(tab, [(12, "3"), (date, trucks)])
  tab.click("Save trucks")
  expect tab.texts(role(:alert)) == [reason] and stored_board(tab) == board
  expect tab.value("Day of booking 2") == "2027-01-{date.zero_pad(2)}"
  expect tab.value("Trucks in booking 1") == "3" and tab.value("Trucks in booking 2") == trucks
}

test "an older backup has nothing booked, and a booking outlasts a reload and a restore" {
  older = json.encode(four_in_port(trucks_from(9, 2, []))).replace(`,"booked":[]`, "")
  expect not older.contains("booked") and not older.contains("expected")
  tab = open_plan(four_in_port(trucks_from(20, 2, [(10, 1)])))
  restore_from(tab, older)
  tab.click("Replace")
  expect booked(tab) == []
  expect plan(tab)
    == ["C Sat 9 Jan $0", "D Mon 11 Jan $400", "A Wed 13 Jan $200", "B Fri 15 Jan $300"]
  type_bookings(tab, [(9, "50")])
  tab.click("Save trucks")
  tab.reload()
  tab.click(role(:tab, "Next truck"))
  expect booked(tab) == ["50 trucks today"]
  tab.click("Backup")
  tab.click("Download a backup")
  tab.click("Clear the board")
  tab.click("Replace")
  restore_from(tab, tab.downloads()[0].text())
  tab.click("Replace")
  tab.click(role(:tab, "Next truck"))
  expect booked(tab) == ["50 trucks today"] and tab.texts(css(".total strong")) == ["$0"]
  expect headline(tab) == ["Take A, B, C and D", "That's all that can go today."]
}

test "the form doesn't bring back a booked truck that another tab has used" {
  board = four_in_port(trucks_from(12, 2, [(9, 2)]))
  (first, second) = (open_plan(board), open_plan(board))
  first.click("Change trucks")
  second.click("Send C today")
  first.click("Save trucks")
  expect first.has_text(css(".toast"), "changed since this form was opened")
  expect booked(second) == ["1 truck today"]
}

test "Send all sends today's containers as one change, and Send sends just one" {
  board = four_in_port(trucks_from(12, 2, [(9, 2)]))
  tab = open_plan(board)
  tab.click("Send all")
  expect tab.is_visible("2 containers: Left the port today.")
  expect plan(tab) == ["A Tue 12 Jan $0", "B Thu 14 Jan $100"]
  expect tab.count(css(".plan button")) == 0
  expect stored_board(tab).trucks[0] == trucks_from(12, 2, [])
  tab.click("Undo")
  expect stored_board(tab) == board and tab.is_disabled("Undo the last change")
  tab.click("Try A")
  tab.click("Send A today")
  expect booked(tab) == ["1 truck today"] and tab.texts(css(".plan button")) == ["Send C today"]
  expect plan(tab) == ["C Sat 9 Jan $0", "D Tue 12 Jan $600", "B Thu 14 Jan $250"]
}

test "Send all goes by the plan on show" {
  tab = open_plan(four_in_port(trucks_from(12, 2, [(9, 2)])))
  tab.click("Try B")
  tab.click("Send all")
  expect stored_board(tab).containers.map(it => it.journey.days.size) == [1, 2, 2, 1]
}

test "Send all sends none if another tab has taken one's truck or its mark, unheard" {
  var theirs = four_in_port(trucks_from(12, 2, [(9, 2)]))
  tab = open_plan(theirs)
  is_truck_gone = each(true, false)
  if is_truck_gone {
    theirs.send(:mombasa, theirs.containers[0].id, january(9))
  } else {
    theirs.change_container(theirs.containers[3].id, it => it.is_ready = false)
  }

  tab.store(:local, "board", json.encode(theirs), is_heard: false)
  tab.click("Send all")
  expect stored_board(tab) == theirs
  expect tab.has_text(
    css(".toast"),
    if is_truck_gone { "No truck is free" } else { "no longer ready" },
  )
}

test "Send all doesn't use yesterday's trucks just after midnight"
    with Clock = clock_on(january(9), at: just_before_midnight) {
  board = four_in_port(trucks_from(9, 2, [(9, 2)]))
  tab = open_plan(board)
  wait(15s)
  tab.click("Send all")
  expect stored_board(tab) == board and plan(tab)[0] == "C Sun 10 Jan $0"
}

test "a long headline and the bookings fit a phone" {
  var board = sample.board(january(9))
  board.set_trucks(:mombasa, trucks_from(9, 2, [(9, 50), (11, 50), (14, 50)]))
  tab = open_board(board)
  tab.resize(360, 760)
  expect tab.texts(css(".tip > span"))[0] == "PWNU 204817 6, NLSU 558390 4 and EQRU 731052 5"
  expect not tab.overflows_horizontally(css("html"))
    and not tab.overflows_horizontally(css(".tip:first-child"))
  tab.click(role(:tab, "Next truck"))
  expect not tab.overflows_horizontally(css("html"))
  tab.click("Change trucks")
  expect not tab.overflows_horizontally(css("dialog"))
}

test "with sixty in port, Send and Send all are in sight without scrolling" {
  set_time_limit(120s)
  (width, height) = each((1366, 768), (390, 760))

  // The sample has a notice above the plan, and three released containers.
  var board = sample.board(january(9))
  for count in 0..57 {
    number = "ABCU{count.zero_pad(7)}"
    board.save_container(Container { ..board.containers[count % 3], id: unsaved, number })
  }

  board.set_trucks(:mombasa, trucks_from(12, 2, [(9, each(4, 50))]))
  tab = open_board(board)
  tab.resize(width, height)
  tab.click(role(:tab, "Next truck"))
  expect tab.count(css(".plan li")) == 60 and tab.bounding_box(css("h1")).y >= 0.0
  for box in [
    tab.bounding_box(css(".plan .primary", showing: "Send")),
    tab.bounding_box("Send all"),
  ] {
    expect box.x >= 0.0 and box.x + box.width <= F64(width)
    expect box.y >= 0.0 and box.y + box.height <= F64(height)
  }
}
