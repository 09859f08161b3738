// A container in the advised plan is projected to leave on its truck's day.
import test_tabs { BrowserTab, css, role }
import ../rules/sample
import ../testing/boards {
  board_with, expect_on, four_in_port, trip, trucks_from, with_one_expected, with_one_held,
  with_two_expected,
}
import ../testing/contracts { round_trip_fee }
import ../testing/dates { clock_on, in_december, january }
import ../testing/page { choices, headline, on_card, open_board, open_plan, plan }

with test_tabs, Clock = clock_on(january(9))

fn projections(tab: BrowserTab, numbers: [Str]) -> List<Text> {
  tab.click(role(:tab, "Board"))
  numbers.flat_map(number => on_card(tab, number, "footer strong"))
}

const four: List<Str> = ["A", "B", "C", "D"]

test "the cards, the sheet, the totals, Bills and its download all follow the plan" {
  tab = open_board(four_in_port(trucks_from(12, 2, [(9, 2)])))
  expect projections(tab, four) == ["$400", "$450", "$600", "$400"]
  expect on_card(tab, "B", "footer span") == ["Projected, 24 Jan"]
  expect tab.texts(css(".truck-day"))
    == ["Truck on Tue 12 Jan", "Truck on Thu 14 Jan", "Truck today", "Truck today"]
  expect tab.texts(css(".figures dd")) == ["$500", "$1,450", "$1,850"]
  tab.click("B")
  expect tab.texts(css("dialog .figures dd")) == ["$200", "$450"]
  expect tab.texts(css(".moves span"))[1..3] == ["expected 14 Jan", "expected 16 Jan"]
  expect tab.texts(css(".working"))
    == ["4 free days (2 Jan to 5 Jan) + 9 days at $50 (6 Jan to 14 Jan)"]
  tab.click("Close")
  tab.click(role(:tab, "Bills"))
  expect tab.texts(css(".figures dd"))[3..] == ["$1,450", "$1,850"]
  tab.click("Download CSV")
  expect tab.downloads()[0]
    .text()
    .lines()
    .has("B,,Flat,Port,2027-01-02,200.00,0.00,0.00,200.00,450.00")
}

test "trying a choice or sending as advised changes no projection, and sending another does" {
  tab = open_plan(four_in_port(trucks_from(12, 2, [(9, 2)])))
  tab.click("Try A")
  expect projections(tab, four) == ["$400", "$450", "$600", "$400"]
  tab.click(role(:tab, "Next truck"))
  tab.click("Send all")
  expect projections(tab, four) == ["$400", "$450", "$600", "$400"]
  tab.click("Undo")
  tab.click(role(:tab, "Next truck"))
  tab.click("Try A")
  tab.click("Send A today")
  expect projections(tab, four) == ["$250", "$450", "$600", "$1,000"]
}

test "the regular truck's queue is projected too" {
  expect projections(open_board(four_in_port(trucks_from(9, 2, []))), ["B"]) == ["$500"]
}

test "a held container is projected by the typical times until it's expected" {
  tab = open_board(with_one_held())
  expect projections(tab, ["H"]) == ["$1,000"] and on_card(tab, "H", ".truck-day") == []
  expect projections(open_board(with_one_expected()), ["H", "B"]) == ["$1,400", "$400"]
  expect projections(open_board(with_two_expected()), ["H", "G"]) == ["$1,400", "$550"]
}

test "Kampala's containers are planned and projected by Kampala's trucks" {
  contract = round_trip_fee([(15, 20)])
  var board = board_with([
    trip("K", in_december([20, 26, 28, 29]), contract: contract, is_ready: true),
    trip("L", in_december([22, 28, 30, 31]), contract: contract),
  ])
  expect_on(edit board, "L", january(12))
  board.set_trucks(:kampala, trucks_from(13, 2, [(10, 2)]))
  board.set_trucks(:mombasa, each(trucks_from(30, 2, []), trucks_from(9, 1, [(9, 5), (12, 5)])))
  tab = open_plan(board)
  tab.click("From Kampala")
  expect plan(tab) == ["K Sun 10 Jan $0", "L Wed 13 Jan $0"] and choices(tab) == ["K $0"]
  expect headline(tab) == ["Take K on Sun 10 Jan", "It's the only one that's ready."]
  expect tab.texts(css(".not-ready")) == ["Not emptied yet"]
  expect projections(tab, ["K", "L"]) == ["$240", "$260"]
  expect tab.texts(css(".box footer span")) == ["Projected, 14 Jan", "Projected, 17 Jan"]
}

test "twelve containers on four trucks a day are projected at what they'll cost" {
  contract = sample.board(january(9)).contracts[1]
  trips =
    List.filled_by(12, at => trip("N{at + 1}", [january(6)], contract: contract, is_ready: true))
  tab = open_board(board_with(trips, trucks: trucks_from(14, 2, [(9, 4), (11, 4), (14, 4)])))
  expect tab.texts(css(".figures dd"))[2] == "$2,640"
  expect tab.texts(css(".tip > span")) == ["N1, N2, N3 and N4"]
}
