import test_tabs { BrowserTab, css }
import time
import ../testing/boards { board_with, december_trip, invoice_for, trip }
import ../testing/dates { clock_on, december, january }
import ../testing/page { figures, open_invoices, show_invoice }

with test_tabs, Clock = clock_on(january(9))

// P1 bills the 5th to the 10th at $30, where the contract asks $50.
fn open_after_p1(later: [Invoice]) -> BrowserTab {
  var board = board_with([trip("A1", december_trip)])
  id = board.containers[0].id
  board.save_invoice(id, invoice_for("P1", 5, 10, 30))
  for invoice in later { board.save_invoice(id, invoice) }

  open_invoices(board)
}

// The invoice's three figures, and then any remark.
fn findings_of(tab: BrowserTab, reference: Str) -> List<Text> {
  show_invoice(tab, reference)
  figures(tab) + tab.texts(css(".findings .note"))
}

fn remark(amount: Str) -> Text {
  "Some days were billed too little, so {amount} more may yet be invoiced."
}

test "an invoice doesn't warn of money that a later one has billed" {
  expect findings_of(open_after_p1([]), "P1") == ["$180", "$180", "$0", remark("$120")]
  tab = open_after_p1([invoice_for("P2", 5, 10, 20)])
  expect findings_of(tab, "P1") == ["$180", "$180", "$0"]
  expect findings_of(tab, "P2") == ["$120", "$120", "$0"]
  expect tab.texts(css(".summary .badge")) == ["Fine to pay", "Fine to pay"]
}

test "two invoices that together bill too little both say what's left" {
  tab = open_after_p1([invoice_for("P2", 5, 10, 5)])
  expect findings_of(tab, "P1") == ["$180", "$180", "$0", remark("$90")]
  expect findings_of(tab, "P2") == ["$30", "$30", "$0", remark("$90")]
}

test "too much on some days of a later invoice doesn't make up for the other days" {
  tab = open_after_p1([invoice_for("P2", 5, 7, 40)])
  expect findings_of(tab, "P1") == ["$180", "$180", "$0", remark("$60")]
  expect findings_of(tab, "P2") == ["$120", "$60", "$60"]
}

type Offset = Int where -400 <= it <= 400
type Length = Int where 0 <= it <= 400

const months = "Jan Feb Mar Apr May Jun Jul Aug Sep Oct Nov Dec"

// Reads "5 Dec 2026" back, and is none if the year isn't there.
fn day_named(date: Str, month: Str, year: Str) -> Int? {
  number = 1 + (try months.words().list().find(month))
  time.Date.parse("{year.first_bytes(4)}-{number.zero_pad(2)}-{date.pad_start(2, '0')}")
    ?.day_number()
}

// The rate is too high for any day, so the objections run from the first day to the last.
test "every date in a note reads back as the day that's meant" (from: Offset, more: Length) {
  var board = board_with([trip("A1", december_trip)])
  board.save_invoice(board.containers[0].id, invoice_for("P1", from, from + more, 60))
  shown = review.all(board, january(9))[0]
  (charge, check) = shown.outcome else panic("its charge is on the contract")
  said = dispute_note(shown, charge, check).words().list()
  var days = List<Int>()
  for at, word in said {
    if months.contains(word.first_bytes(3)) and word.size >= 3 {
      days.push(day_named(said[at - 1], word, said[at + 1]) else panic("{word} has no year"))
    }
  }

  expect days[..3] == [1, 10, from].map(date => Int(december(date)))
  expect days.last() == Int(december(from + more)) and days[2..] == days[2..].sorted()
}
