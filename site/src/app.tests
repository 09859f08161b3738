// The tests' clock starts on Monday 1 March 2027, and the page opens with the sample board. Every
// figure in the page tests was worked out apart from this code, by adding up the days one by one.
import json
import test_tabs { css, open_blank_tab, open_tab, role, wait }
import ./rules/journey { Day }
import ./rules/sample
import ./rules/trucks { Trucks }
import ./testing/boards { add_trip, expect_on, trip }
import ./testing/dates { default_today }
import ./testing/page { open_board }

with test_tabs

test "the date and the bills move on at midnight" {
  set_time_limit(120s)
  tab = open_tab("/")
  expect tab.is_visible("Mombasa ⇄ Kampala · Mon 1 Mar")
  wait(15h + 1m)
  expect tab.is_visible("Mombasa ⇄ Kampala · Tue 2 Mar")
  expect tab.texts(css(".figures dd")) == ["$605", "$4,340", "$7,490"]
}

test "a page that's left open overnight advises, sends and moves by the new day" {
  set_time_limit(120s)

  // It's 11 at night there.
  tab = open_blank_tab()
  tab.set_time_zone("Pacific/Kiritimati")
  tab.visit("/")
  wait(1h + 1m)
  tab.click("PWNU 187720 7")
  tab.click("Returned at Mombasa today")
  expect tab.texts(css(".moves span")).last() == "Tue 2 Mar"
  tab.click("Close")
  tab.click(role(:tab, "Next truck"))
  expect tab.texts(css(".plan .day")) == ["Tue 2 Mar", "Thu 4 Mar", "Sat 6 Mar"]
  tab.click("Send EQRU 731052 5 today")
  expect tab.is_visible("A truck is free on Thu 4 Mar, then one every 2 days.")
  tab.click(role(:tab, "Board"))
  tab.click("EQRU 731052 5")
  expect tab.texts(css(".moves span"))[1] == "Tue 2 Mar"
}

test "every screen fits a phone" {
  tab = open_tab("/")
  tab.resize(360, 760)
  for shown in screen.Tab.all {
    tab.click(role(:tab, shown.label))
    expect not tab.overflows_horizontally(css("html"))
  }

  tab.click("Edit Nile Star 40 ft")
  expect not tab.overflows_horizontally(css("dialog"))
}

test "the date is the dispatcher's own, and not Greenwich's" {
  tab = open_blank_tab()
  tab.set_time_zone("Pacific/Honolulu")
  tab.visit("/")
  expect tab.is_visible("Mombasa ⇄ Kampala · Sun 28 Feb")
}

test "clicking and typing at random breaks nothing" {
  set_time_limit(3m)
  tab = open_tab("/")
  for shown in screen.Tab.all {
    tab.reload()
    tab.click(role(:tab, shown.label))
    tab.run_random_steps(40)
  }
}

test "a busy yard with a year of trips behind it still works" {
  set_time_limit(3m)
  today = default_today
  var busy = sample.board(today)
  for count in 0..660 {
    landed = today - (if count < 60 { count % 23 } else { count / 2 + 20 })
    days = List.filled_by(if count < 60 { 1 } else { 6 }, at => Day(landed + at * 3))
    added = trip("B{count}", days, contract: busy.contracts[count % 3], is_ready: true)
    add_trip(edit busy, added)
  }

  tab = open_tab("/")
  tab.store(:local, "board", json.encode(busy))
  expect tab.texts(css(".stage .count"))[0] == "64"
  tab.click(role(:tab, "Next truck"))
  tab.click(css(".plan .primary"))
  expect tab.count(css(".plan li")) == 62
}

test "a yard of 400 with booked trucks and expected days is planned, projected and sent" {
  set_time_limit(3m)
  today = default_today
  var yard = sample.board(today)
  for count in 0..396 {
    (number, is_ready) = ("B{count}", count % 2 == 0)
    added =
      trip(number, [today - count % 23], contract: yard.contracts[count % 3], is_ready: is_ready)
    add_trip(edit yard, added)
    if not is_ready { expect_on(edit yard, number, today + count % 61) }
  }

  yard.set_trucks(:mombasa, Trucks {
    first_day: today,
    gap: 1,
    booked: Map.of_pairs([(today, 50), (today + 7, 50)]),
  })

  tab = open_board(yard)
  totals = tab.texts(css(".figures dd"))
  expect tab.count(css("[data-stage=landed] .advised")) == 51
  tab.click(role(:tab, "Next truck"))
  expect tab.count(css(".plan li")) == 399
  tab.click("Send all")
  expect tab.count(css(".plan li")) == 348
  tab.click(role(:tab, "Board"))
  expect tab.texts(css(".figures dd"))[2] == totals[2]
}
