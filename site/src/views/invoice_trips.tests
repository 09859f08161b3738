// An invoice stays on the trip that was chosen for it, and the page says which that is.
import test_tabs { BrowserTab, css }
import ../testing/boards { board_with, december_trip, invoice_for, invoiced, trip }
import ../testing/dates { clock_on, december, january }
import ../testing/page { badges, ending_of, invoice_warnings, open_invoices, stored_board }

with test_tabs, Clock = clock_on(january(9))

// P1 is right, and is on the December trip. The container landed again on the 25th.
fn open_two_trips() -> BrowserTab {
  open_invoices(invoiced([december_trip, [december(25)]], [invoice_for("P1", 5, 10, 50)]))
}

fn choose_trip(tab: BrowserTab, landed: Int) {
  tab.click("Container")
  tab.click(css("[role=option]", showing: "landed {landed} Dec 2026"))
}

fn expect_trip_shown(tab: BrowserTab, landed: Int) {
  subject = "Port storage · CSQU 305438 3 · landed {landed} Dec 2026"
  expect tab.texts(css(".summary small")) == [subject]
  expect tab.texts(css("article hgroup p")) == [subject]
  tab.click("Edit invoice")
  expect tab.texts(css("form .trip")) == ["Landed {landed} Dec 2026"]
}

test "Enter in an unchanged Container keeps the invoice on its trip" {
  tab = open_two_trips()
  tab.click("Edit invoice")
  tab.click("Container")
  tab.press("enter")
  tab.click("Check it")
  expect badges(tab) == ["Fine to pay"] and invoice_warnings(tab) == []
  expect_trip_shown(tab, 1)
}

test "an invoice that's put on the wrong trip says which trip its days fall in" {
  tab = open_two_trips()
  tab.click("Edit invoice")
  choose_trip(tab, 25)
  tab.click("Check it")
  expect badges(tab) == ["Dispute $300"]
  expect invoice_warnings(tab) == [
    "None of its billed days is in this trip, but some fall in the trip from 1 Dec 2026 to 20 Dec 2026. Edit the invoice if it's for that one.",
  ]
  expect_trip_shown(tab, 25)
}

test "a likelier trip comes before an overlap, and a note that accepts nothing names neither" {
  tab = open_invoices(invoiced([[december(15)], december_trip], [invoice_for("P1", 5, 10, 50)]))
  expect badges(tab) == ["Dispute $300"]
  expect invoice_warnings(tab) == [
    "None of its billed days is in this trip, but some fall in the trip from 1 Dec 2026 to 20 Dec 2026. Edit the invoice if it's for that one.",
    "This trip overlaps another of the same container, from 1 Dec 2026 to 20 Dec 2026, so it may be billed twice. Correct the dates, or delete one.",
  ]
  expect ending_of(tab, "P1") == "We accept $0 and dispute $300."
}

test "an invoice for days between two trips is only disputed" {
  tab = open_two_trips()
  tab.click("Check an invoice")
  tab.type("Invoice number", "P2")
  tab.type("Container", "CSQU 305438 3")
  choose_trip(tab, 25)
  tab.type("Charge", "Port storage")
  tab.type("From, line 1", "2026-12-21")
  tab.type("To, line 1", "2026-12-22")
  tab.type("$ a day, line 1", "50")
  tab.click("Check it")
  expect badges(tab) == ["Fine to pay", "Dispute $100"] and invoice_warnings(tab) == []
}

test "a trip that's just been picked is the one that Enter keeps" {
  tab = open_two_trips()
  tab.click("Edit invoice")
  tab.press_in("Container", "down")
  tab.press("down")
  tab.press("enter")
  expect tab.texts(css("form .trip")) == ["Landed 25 Dec 2026"]
  tab.click("Container")
  tab.press("enter")
  tab.click("Check it")
  expect_trip_shown(tab, 25)
}

// Ways to touch Container that choose no other trip, and leave its text as it was.
type Touch = enter | look_and_escape | look_and_leave | slip_and_correct

fn touch_container(tab: BrowserTab, touch: Touch) {
  text = tab.value("Container")
  if touch == :slip_and_correct {
    tab.type("Container", "{text}9")
    tab.type("Container", text)
  } else {
    tab.press_in("Container", "down")
  }

  keys: List<Text> = match touch {
    :enter | :slip_and_correct => ["enter"]
    :look_and_escape => ["down", "escape"]
    :look_and_leave => ["down", "tab"]
  }

  for key in keys { tab.press(key) }
}

// A is part of A1, so its list offers another container, which landed later.
test "an invoice stays on its trip unless another is chosen" {
  var board = board_with([
    trip("A1", december_trip),
    trip("A1", [december(25)]),
    trip("A1", [december(25)]),
    trip("A", [december(1)]),
  ])
  board.save_invoice(board.containers[each(0..4)].id, invoice_for("P1", 5, 10, 50))
  tab = open_invoices(board)
  tab.click("Edit invoice")
  touch_container(tab, Touch.all[each(0..Touch.all.size)])
  touch_container(tab, :enter)
  tab.click("Check it")
  expect tab.count(css("form")) == 0 and stored_board(tab) == board
}
