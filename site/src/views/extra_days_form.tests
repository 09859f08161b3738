// Extra free days for one container. Today is Saturday 9 January 2027.
import json
import test_tabs { BrowserTab, css, role }
import ../rules/board { Board, Contract, unsaved }
import ../rules/charge { Charge }
import ../rules/invoice { Invoice, Line }
import ../testing/boards { board_with, trip }
import ../testing/contracts { between, flat, port_storage, storage_id }
import ../testing/dates { clock_on, december, in_december, january }
import ../testing/page {
  choices, figures, on_card, open_board, open_invoices, plan, restore_from, stored_board,
}

with test_tabs, Clock = clock_on(january(9))

const detention = Charge { ..between(:left_port, :returned, [(11, 50)]), id: 11, name: "Detention" }

const steps = Contract {
  id: 4,
  name: "Steps",
  charges: [port_storage([(5, 60), (11, 100)]), detention],
}

// Both are on Steps, and Flat is there to be put on.
fn a_and_b() -> Board {
  var board = board_with(["A", "B"].map(number => trip(number, [december(28)], contract: steps)))
  board.save_contract(flat)
  board
}

fn d_alone() -> Board { board_with([trip("D", [january(1)], is_ready: true)]) }

fn type_days(tab: BrowserTab, number: Str, days: Str, charge: Str = "Port storage") {
  tab.click(number)
  tab.click("Extra free days")
  tab.type("Extra free days on {charge}", days)
}

fn grant(tab: BrowserTab, number: Str, days: Str, charge: Str = "Port storage") {
  type_days(tab, number, days, charge: charge)
  tab.click("Save extra days")
  tab.click("Close")
}

// What the card says of each charge, and then its projected or final bill.
fn card(tab: BrowserTab, number: Str) -> List<Text> {
  on_card(tab, number, ":is(.amount, .pace, .extra, footer strong)")
}

test "extra free days lower one container's bill everywhere, and one Undo takes them back" {
  tab = open_board(a_and_b())
  expect card(tab, "A") == ["$660", "$100 a day", "$710"]
  grant(tab, "A", "3")
  expect card(tab, "A") == ["$480", "$100 a day", "3 extra free days", "$530"]
  expect card(tab, "B") == ["$660", "$100 a day", "$710"]
  expect tab.texts(css(".figures dd")) == ["$200", "$1,140", "$1,240"]
  tab.click("A")
  expect tab.texts(css("dialog .figures dd")) == ["$480", "$530"]
  expect tab.texts(css("dialog .charge:has(.extra) :is(h4, .extra)"))
    == ["Port storage", "3 extra free days"]
  expect tab.texts(css(".working"))[0]
    == "7 free days (28 Dec to 3 Jan) + 3 days at $60 (4 Jan to 6 Jan) + 3 days at $100 (7 Jan to 9 Jan)"
  tab.click("Close")
  tab.click(role(:tab, "Bills"))
  expect tab.texts(css(".figures dd")) == ["$1,140", "$0", "$0", "$1,140", "$1,240"]
  tab.click("Download CSV")
  expect tab.downloads()[0].text().lines()[1..] == [
    "B,,Steps,Port,2026-12-28,660.00,0.00,0.00,660.00,710.00",
    "A,,Steps,Port,2026-12-28,480.00,0.00,0.00,480.00,530.00",
  ]
  tab.click("Undo the last change")
  tab.click(role(:tab, "Board"))
  expect card(tab, "A") == ["$660", "$100 a day", "$710"] and stored_board(tab) == a_and_b()
}

test "extra free days are counted down like the others, and an empty field removes them" {
  tab = open_board(board_with([trip("C", [january(4)], contract: steps)]))
  expect card(tab, "C") == ["$120", "$60 a day", "$170"]
  grant(tab, "C", "2")
  expect card(tab, "C") == ["$0", "last free day", "2 extra free days", "$50"]
  grant(tab, "C", "5")
  expect card(tab, "C") == ["$0", "3 free days left", "5 extra free days", "$50"]
  grant(tab, "C", each("", " "))
  expect card(tab, "C") == ["$120", "$60 a day", "$170"]
}

test "the plan takes another container first once one has extra free days" {
  tab = open_board(board_with([
    trip("C", [january(4)], contract: steps, is_ready: true),
    trip("D", [january(1)], is_ready: true),
  ]))
  tab.click(role(:tab, "Next truck"))
  expect plan(tab) == ["C Sat 9 Jan $0", "D Mon 11 Jan $100"]
  expect choices(tab) == ["C $100", "D $120"]
  tab.click(role(:tab, "Board"))
  grant(tab, "C", "4")
  expect on_card(tab, "C", "footer strong") + on_card(tab, "D", "footer strong") == ["$50", "$250"]
  tab.click(role(:tab, "Next truck"))
  expect plan(tab) == ["D Sat 9 Jan $0", "C Mon 11 Jan $0"]
  expect choices(tab) == ["D $0", "C $100"] and tab.texts(css(".run-up")) == ["$250", "$0"]
}

test "an invoice that bills a finished trip's extra free days is disputed, and the note says why" {
  var board = board_with([trip("E", in_december([1, 12, 14, 15, 17, 20]), contract: steps)])
  lines: List<Line> = [
    Line { from: december(5), to: december(10), rate: 6000 },
    Line { from: december(11), to: december(12), rate: 10_000 },
  ]
  invoice = Invoice { id: unsaved, reference: "P1", charge_id: storage_id, lines }
  board.save_invoice(board.containers[0].id, invoice)
  tab = open_invoices(board)
  expect figures(tab) == ["$560", "$560", "$0"] and tab.is_visible("Fine to pay")
  tab.click(role(:tab, "Bills"))
  type_days(tab, "E", "2")
  tab.click("Save extra days")
  expect tab.texts(css("dialog .figures :is(dt, dd)")) == ["Final bill", "$440"]
  tab.click("Close")
  tab.click(role(:tab, "Invoices"))
  expect figures(tab) == ["$560", "$440", "$120"] and tab.is_visible("Dispute $120")
  tab.click("Copy a dispute note")
  expect (tab.copied() else "").lines()[5..] == [
    "5 Dec 2026 to 6 Dec 2026: An extra free day that was granted, $120 too much.",
    "",
    "We accept $440 and dispute $120.",
  ]
}

test "extra free days on one charge leave the trip's others alone" {
  tab = open_board(board_with([
    trip("F", in_december([20, 26, 28, 29]) + [january(7)], contract: steps),
  ]))
  tab.click("F")
  expect tab.texts(css(".sums")) == ["$180", "$250 so far, $350 projected"]
  tab.click("Close")
  grant(tab, "F", "4", charge: "Detention")
  expect card(tab, "F") == ["$180", "stopped", "$50", "$50 a day", "4 extra free days", "$330"]
  tab.click("F")
  expect tab.texts(css(".sums")) == ["$180", "$50 so far, $150 projected"]
}

test "a card lists a charge's extra free days before it starts, and when it cost nothing" {
  tab = open_board(board_with([
    trip("C", [january(4)], contract: steps),
    trip("G", [january(4), january(9)], contract: steps),
  ]))
  grant(tab, "C", "1", charge: "Detention")
  expect card(tab, "C") == ["$120", "$60 a day", "$0", "not started", "1 extra free day", "$120"]
  grant(tab, "G", "2")
  expect card(tab, "G") == ["$0", "stopped", "2 extra free days", "$0", "9 free days left", "$50"]
}

test "the form opens with what was granted, and keeps it when another charge is given some" {
  tab = open_board(a_and_b())
  grant(tab, "A", "3")
  type_days(tab, "A", "1", charge: "Detention")
  expect tab.value("Extra free days on Port storage") == "3"
  expect tab.texts(css("form small")) == ["after 4 free days", "after 10 free days"]
  tab.click("Save extra days")
  expect tab.texts(css("dialog .extra")) == ["3 extra free days", "1 extra free day"]
}

fn put_on(tab: BrowserTab, number: Str, contract: Str) {
  tab.click(number)
  tab.click("Edit container")
  tab.type("Contract", contract)
  tab.click("Save container")
  tab.click("Close")
}

fn edit_steps(tab: BrowserTab, change: fn()) {
  tab.click(role(:tab, "Contracts"))
  tab.click("Edit Steps")
  change()
  tab.click("Save contract")
  tab.click(role(:tab, "Board"))
}

test "extra free days outlast a corrected rate, and go when the container changes contract" {
  tab = open_board(a_and_b())
  grant(tab, "A", "3")
  edit_steps(tab, () => tab.type("Rate in band 1 of Port storage", "70"))
  expect card(tab, "A") == ["$510", "$100 a day", "3 extra free days", "$560"]
  tab.click("Undo the last change")
  put_on(tab, "A", "Flat")
  expect card(tab, "A") == ["$450", "$50 a day", "$450"]
  put_on(tab, "A", "Steps")
  expect card(tab, "A") == ["$660", "$100 a day", "$710"]
}

test "extra free days outlast edits of the trip, and go with their charge until that's undone" {
  tab = open_board(a_and_b())
  grant(tab, "A", "3")
  tab.click("A")
  tab.click("Edit container")
  tab.type("Cargo or customer", "Tea")
  tab.click("Save container")
  tab.click("Edit dates")
  tab.type("Landed at Mombasa", "2026-12-29")
  tab.click("Save moves")
  tab.click("Close")
  expect card(tab, "A") == ["$380", "$100 a day", "3 extra free days", "$430"]
  edit_steps(tab, () => tab.click("Remove Port storage"))
  expect card(tab, "A") == ["$50"] and stored_board(tab).containers[0].extra_days.is_empty()
  tab.click("Undo the last change")
  expect card(tab, "A") == ["$380", "$100 a day", "3 extra free days", "$430"]
}

test "anything but 0 to 90 is refused with its reason, and the form keeps its typing" {
  typed = each("-1", "1.5", "91", "two", "99999999999999999999")
  tab = open_board(d_alone())
  type_days(tab, "D", typed)
  tab.click("Save extra days")
  expect tab.texts(role(:alert))
    == ["Port storage needs a whole number of days from 1 to 90, or blank for none."]
  expect tab.value("Extra free days on Port storage") == typed and stored_board(tab) == d_alone()
}

test "extra free days outlast a reload and a restore, and an older backup has none" {
  older = json.encode(d_alone()).replace(`"extra_days":[],`, "")
  expect not older.contains("extra")
  tab = open_board(d_alone())
  grant(tab, "D", "90")
  tab.reload()
  expect card(tab, "D") == ["$0", "85 free days left", "90 extra free days", "$0"]
  tab.click("Backup")
  tab.click("Download a backup")
  tab.click("Clear the board")
  tab.click("Replace")
  restore_from(tab, tab.downloads()[0].text())
  tab.click("Replace")
  tab.click(role(:tab, "Board"))
  expect card(tab, "D") == ["$0", "85 free days left", "90 extra free days", "$0"]
  if each(true, false) {
    grant(tab, "D", "0")
  } else {
    restore_from(tab, older)
    tab.click("Replace")
  }

  expect card(tab, "D") == ["$250", "$50 a day", "$250"] and stored_board(tab) == d_alone()
}

test "no days are granted if another tab has removed the charge or changed the contract" {
  var theirs = a_and_b()
  tab = open_board(theirs)
  type_days(tab, "A", "3")
  is_removed = each(true, false)
  if is_removed {
    contract = copy theirs.contracts[0]
    theirs.save_contract(Contract { ..contract, charges: contract.charges[1..] })
  } else {
    theirs.change_container(theirs.containers[0].id, it => it.put_on(flat.id))
  }

  tab.store(:local, "board", json.encode(theirs), is_heard: each(true, false))
  tab.click("Save extra days")
  expect tab.has_text(
    css(".toast"),
    if is_removed { "no longer on the contract" } else { "changed since this form was opened" },
  )
  expect stored_board(tab) == theirs and tab.value("Extra free days on Port storage") == "3"
}
