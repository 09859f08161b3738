// Planning with booked trucks.
import clock { FakeClock }
import test_tabs { css, role }
import ../december { january_clock }
import ../january { choices, four_in_port, headline, january, open_plan, plan, trucks_from }

with test_tabs, Clock = january_clock()

test "the plan fills today's booked trucks, and the headline names all that they take" {
  tab = open_plan(four_in_port(trucks_from(12, 2, [(9, 2)])))
  expect plan(tab) == ["C Sat 9 Jan $0", "D Sat 9 Jan $0", "A Tue 12 Jan $150", "B Thu 14 Jan $250"]
  expect choices(tab) == ["C $400", "D $400", "A $850", "B $850"]
  expect headline(tab) == ["Take C and D", "That saves $450 over the next best."]
  tab.click("Try A")
  expect plan(tab) == ["A Sat 9 Jan $0", "C Sat 9 Jan $0", "D Tue 12 Jan $600", "B Thu 14 Jan $250"]
  expect headline(tab)[0] == "Take C and D"
  tab.click(role(:tab, "Board"))
  expect tab.texts(css(".tip > span")) == ["C and D saves $450"]
  expect tab.texts(css(".box:has(.advised) h3")) == ["C", "D"]
}

test "booked trucks go before the regular one, which Send then puts off" {
  tab = open_plan(four_in_port(trucks_from(9, 2, [(9, 2)])))
  expect plan(tab) == ["A Sat 9 Jan $0", "C Sat 9 Jan $0", "D Sat 9 Jan $0", "B Mon 11 Jan $100"]
  expect choices(tab) == ["A $100", "B $100", "C $100", "D $100"]
  expect headline(tab)
    == ["Take A, C and D", "That ties with the next best, and a tie goes to the longest wait."]
  for number in ["A", "C"] { tab.click("Send {number} today") }

  expect tab.is_visible("A truck is free today, then one every 2 days.")
  tab.click("Send D today")
  expect tab.is_visible("A truck is free on Mon 11 Jan, then one every 2 days.")
  expect plan(tab) == ["B Mon 11 Jan $0"]
}

test "booked trucks that weren't used are gone the next day"
    with Clock = FakeClock { ms: Int(january(10)) * 86_400_000 + 32_400_000 } {
  tab = open_plan(four_in_port(trucks_from(9, 2, [(9, 2)])))
  expect plan(tab)
    == ["C Sun 10 Jan $0", "D Tue 12 Jan $400", "A Thu 14 Jan $200", "B Sat 16 Jan $300"]
}

test "a double click on Send uses one truck" {
  tab = open_plan(four_in_port(trucks_from(12, 2, [(9, 4)])))
  tab.double_click("Send A today")
  expect choices(tab) == ["B $0", "C $0", "D $0"]
}
