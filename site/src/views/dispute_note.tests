import json
import test_tabs { css }
import time
import ../rules/board { Board }
import ../rules/invoice { Invoice }
import ../testing/boards {
  board_with, december_trip, gone, invoice_for, invoiced, january_trip, put_on_other_contract, trip,
}
import ../testing/dates { clock_on, december, january }
import ../testing/page {
  edit_invoice, ending_of, figures, invoice_warnings, note_on, open_invoices, restore_from,
}

with test_tabs, Clock = clock_on(january(9))

const held_back = "We dispute $50. The other $300 may be billed twice, so we don't accept it yet."

test "a note doesn't accept days that are on an invoice whose charge has left the contract" {
  var board = invoiced([december_trip], [invoice_for("P1", 5, 10, 50)])
  charge_id = put_on_other_contract(edit board)
  board.save_invoice(board.containers[0].id, Invoice { ..invoice_for("P2", 5, 11, 50), charge_id })
  tab = open_invoices(board)
  expect figures(tab) == ["$350", "$300", "$50"]
  expect note_on(tab, "P2").lines()[5] == "11 Dec 2026: After the charge stopped, $50 too much."
  expect ending_of(tab, "P2") == "Invoice P1 has some of the same days.\n\n{held_back}"
  edit_invoice(tab, "P1", [("Charge", "Port storage")])
  expect ending_of(tab, "P2") == "We accept $0 and dispute $350."
}

test "a note doesn't accept days that a later invoice bills again" {
  p1 = invoice_for("P1", 5, 11, 50)
  alone = open_invoices(invoiced([december_trip], [p1]))
  expect ending_of(alone, "P1") == "We accept $300 and dispute $50."
  tab = open_invoices(invoiced([december_trip], [p1, invoice_for("P2", 5, 10, 50)]))
  expect ending_of(tab, "P1") == "Invoice P2 has some of the same days.\n\n{held_back}"
}

test "a note doesn't accept days of a trip that an older backup has twice" {
  tab = open_invoices(Board())
  restore_from(
    tab,
    json.encode(invoiced([december_trip, december_trip], [invoice_for("P1", 5, 11, 50)])),
  )
  tab.click("Replace")
  expect ending_of(tab, "P1")
    == "This trip overlaps another of the same container, from 1 Dec 2026 to 20 Dec 2026.\n\n{held_back}"
}

test "a note accepts what an earlier invoice for the same charge has left unbilled" {
  both = [invoice_for("P1", 5, 10, 30), invoice_for("P2", 5, 10, 25)]
  tab = open_invoices(invoiced([december_trip], both))
  expect ending_of(tab, "P2") == "We accept $120 and dispute $30."
}

test "an objection to a mistyped year shows that year" {
  tab = open_invoices(invoiced([january_trip], [invoice_for("P1", 32 - 365, 38 - 365, 50)]))
  objection = "1 Jan 2026 to 7 Jan 2026: Before the charge started, $350 too much."
  expect tab.texts(css(".objections li")) == [objection]
  expect note_on(tab, "P1") == """
    Invoice P1: Port storage for CSQU 305438 3

    Landed at Mombasa: 28 Dec 2026
    Left the port: 7 Jan 2027

    {objection}

    We accept $0 and dispute $350.
    """
}

type RefusingCopier {}

RefusingCopier is Copier {
  fn write(self, _text: Str) -> Copier.write { :refused }
}

test "the page says so if the browser won't copy a note" with Copier = RefusingCopier {} {
  tab = open_invoices(invoiced([december_trip], [invoice_for("P1", 5, 11, 50)]))
  tab.click("Copy a dispute note")
  expect tab.is_visible("This browser wouldn't copy it.") and tab.count(css(".toast")) == 1
}

type Few = Int where 0 <= it <= 5

// Each invoice has a day too many at its end, so each that can be checked has a note.
test "a note accepts nothing while the page has a warning, and passes on what that says" (
  drawn: [(Few, Few, Bool); 3],
  is_trip_twice: Bool,
) {
  var board =
    invoiced(if is_trip_twice { [december_trip, [december(15)]] } else { [december_trip] }, [])
  for at, (from, tens, is_charge_gone) in drawn {
    invoice = invoice_for("P{at}", 6 + from, 11, 10 + tens * 10)
    board.save_invoice(board.containers[0].id, if is_charge_gone { gone(invoice) } else { invoice })
  }

  tab = open_invoices(board)
  for at, (_, _, is_charge_gone) in drawn {
    if is_charge_gone { continue }
    ending = ending_of(tab, "P{at}")
    [_, payable, disputed] = figures(tab) else panic("a check has three figures")
    warned = invoice_warnings(tab).join(" ")
    if warned.is_empty() or payable == "$0" {
      expect ending == "We accept {payable} and dispute {disputed}."
    } else {
      expect ending.lines().last()
        == "We dispute {disputed}. The other {payable} may be billed twice, so we don't accept it yet."
      expect ["P0", "P1", "P2", "15 Dec 2026"].all(it => ending.contains(it) == warned.contains(it))
    }
  }
}

type Offset = Int where -400 <= it <= 400

type Length = Int where 0 <= it <= 400

const months = "Jan Feb Mar Apr May Jun Jul Aug Sep Oct Nov Dec"

// Reads "5 Dec 2026" back, and is none if the year isn't there.
fn day_named(date: Str, month: Str, year: Str) -> Int? {
  number = 1 + (try months.words().list().find(month))
  time.Date.parse("{year.first_bytes(4)}-{number.zero_pad(2)}-{date.pad_start(2, '0')}")
    ?.day_number()
}

// The rate is too high for any day, so the objections run from the first day to the last.
test "every date in a note reads back as the day that's meant" (from: Offset, more: Length) {
  var board = board_with([trip("A1", december_trip)])
  board.save_invoice(board.containers[0].id, invoice_for("P1", from, from + more, 60))
  shown = review.all(board, january(9))[0]
  (charge, check) = shown.outcome else panic("its charge is on the contract")
  said = dispute_note(shown, charge, check).words().list()
  var days = List<Int>()
  for at, word in said {
    if months.contains(word.first_bytes(3)) and word.size >= 3 {
      days.push(day_named(said[at - 1], word, said[at + 1]) else panic("{word} has no year"))
    }
  }

  expect days[..3] == [1, 10, from].map(date => Int(december(date)))
  expect days.last() == Int(december(from + more)) and days[2..] == days[2..].sorted()
}
