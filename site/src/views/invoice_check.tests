import test_tabs { BrowserTab, css }
import ../rules/invoice { Invoice }
import ../testing/boards { board_with, december_trip, invoice_for, trip }
import ../testing/dates { clock_on, january }
import ../testing/page { figures, open_invoices, show_invoice }

with test_tabs, Clock = clock_on(january(9))

// P1 bills the 5th to the 10th at $30, where the contract asks $50.
fn open_after_p1(later: [Invoice]) -> BrowserTab {
  var board = board_with([trip("A1", december_trip)])
  id = board.containers[0].id
  board.save_invoice(id, invoice_for("P1", 5, 10, 30))
  for invoice in later { board.save_invoice(id, invoice) }

  open_invoices(board)
}

// The invoice's three figures, and then any remark.
fn findings_of(tab: BrowserTab, reference: Str) -> List<Text> {
  show_invoice(tab, reference)
  figures(tab) + tab.texts(css(".findings .note"))
}

fn remark(amount: Str) -> Text {
  "Some days were billed too little, so {amount} more may yet be invoiced."
}

test "an invoice doesn't warn of money that a later one has billed" {
  expect findings_of(open_after_p1([]), "P1") == ["$180", "$180", "$0", remark("$120")]
  tab = open_after_p1([invoice_for("P2", 5, 10, 20)])
  expect findings_of(tab, "P1") == ["$180", "$180", "$0"]
  expect findings_of(tab, "P2") == ["$120", "$120", "$0"]
  expect tab.texts(css(".summary .badge")) == ["Fine to pay", "Fine to pay"]
}

test "two invoices that together bill too little both say what's left" {
  tab = open_after_p1([invoice_for("P2", 5, 10, 5)])
  expect findings_of(tab, "P1") == ["$180", "$180", "$0", remark("$90")]
  expect findings_of(tab, "P2") == ["$30", "$30", "$0", remark("$90")]
}

test "too much on some days of a later invoice doesn't make up for the other days" {
  tab = open_after_p1([invoice_for("P2", 5, 7, 40)])
  expect findings_of(tab, "P1") == ["$180", "$180", "$0", remark("$60")]
  expect findings_of(tab, "P2") == ["$120", "$60", "$60"]
}
