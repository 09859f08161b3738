// An invoice whose days may be on another one says so, whichever was entered first.
import test_tabs { css }
import ../rules/invoice { Invoice }
import ../testing/boards {
  december_trip, invoice_for, invoiced, january_trip, put_on_other_contract,
}
import ../testing/dates { clock_on, january }
import ../testing/page {
  badges, edit_invoice, figures, invoice_warnings, open_invoices, show_invoice,
}

with test_tabs, Clock = clock_on(january(9))

const warning_of_p2 = "Invoice P2 was entered later and bills some of the same days, so they may be billed twice. Check it before you pay this one."

const warning_of_unmatched_p2 = "Invoice P2 was entered later and bills some of the same days, for a charge that's no longer on the contract. Choose its charge before you pay this one."

test "an invoice that's corrected onto a later one's days warns of it, until that's deleted" {
  mistyped = invoice_for("P1", 32 - 365, 38 - 365, 50)
  tab = open_invoices(invoiced([january_trip], [mistyped, invoice_for("P2", 32, 38, 50)]))
  expect badges(tab) == ["Dispute $350", "Fine to pay"]
  edit_invoice(tab, "P1", [("From, line 1", "2027-01-01"), ("To, line 1", "2027-01-07")])
  expect badges(tab) == ["May be billed twice", "Dispute $350"]
  expect figures(tab) == ["$350", "$350", "$0"]
  expect invoice_warnings(tab) == [warning_of_p2] and tab.count(css("article .success")) == 0
  show_invoice(tab, "P2")
  tab.click("Delete invoice")
  expect badges(tab) == ["Fine to pay"] and invoice_warnings(tab) == []
}

test "two invoices for the same days are fine until together they bill too much" {
  both = [invoice_for("P1", 5, 10, 30), invoice_for("P2", 5, 10, 20)]
  tab = open_invoices(invoiced([december_trip], both))
  expect badges(tab) == ["Fine to pay", "Fine to pay"]
  edit_invoice(tab, "P2", [("$ a day, line 1", "25")])
  expect badges(tab) == ["May be billed twice", "Dispute $30"] and invoice_warnings(tab) == []
  show_invoice(tab, "P1")
  expect figures(tab) == ["$180", "$180", "$0"] and invoice_warnings(tab) == [warning_of_p2]
}

test "a discount that takes off the excess clears only its own invoice" {
  discounted = Invoice { ..invoice_for("P2", 5, 10, 25), stated_total: 12_000 }
  tab = open_invoices(invoiced([december_trip], [invoice_for("P1", 5, 10, 30), discounted]))
  expect badges(tab) == ["May be billed twice", "Fine to pay"]
}

test "two invoices for neighboring days are both fine" {
  both = [invoice_for("P1", 5, 7, 50), invoice_for("P2", 8, 10, 50)]
  expect badges(open_invoices(invoiced([december_trip], both))) == ["Fine to pay", "Fine to pay"]
}

test "an invoice warns of a later one for its days whose charge has left the contract" {
  var board =
    invoiced([december_trip], [invoice_for("P1", 5, 10, 50), invoice_for("P2", 5, 10, 50)])
  put_on_other_contract(edit board)
  tab = open_invoices(board)
  expect badges(tab) == ["Not checked", "Not checked"]
  show_invoice(tab, "P1")
  expect invoice_warnings(tab).has(warning_of_p2)
  edit_invoice(tab, "P1", [("Charge", "Port storage")])
  expect badges(tab) == ["May be billed twice", "Not checked"]
  expect figures(tab) == ["$300", "$300", "$0"]
    and invoice_warnings(tab) == [warning_of_unmatched_p2]
}
