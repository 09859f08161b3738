// An invoice whose days may be on another one says so, whichever was entered first.
import test_tabs { css }
import ../rules/invoice { Invoice }
import ../testing/boards {
  december_trip, gone, invoice_for, invoiced, january_trip, put_on_other_contract,
}
import ../testing/dates { clock_on, december, january }
import ../testing/page {
  badges, edit_invoice, ending_of, figures, invoice_warnings, open_invoices, show_invoice,
}

with test_tabs, Clock = clock_on(january(9))

const warning_of_p2 = "Invoice P2 was entered later and bills some of the same days, so they may be billed twice. Check it before you pay this one."

const warning_of_gone_p1 = "Invoice P1 has some of the same days, for a charge that's no longer on the contract, so it isn't counted here. Choose its charge before you pay this one."

const warning_of_gone_p2 = "Invoice P2 was entered later and bills some of the same days, for a charge that's no longer on the contract. Choose its charge before you pay this one."

test "an invoice that's corrected onto a later one's days warns of it, until that's deleted" {
  mistyped = invoice_for("P1", 32 - 365, 38 - 365, 50)
  tab = open_invoices(invoiced([january_trip], [mistyped, invoice_for("P2", 32, 38, 50)]))
  expect badges(tab) == ["Dispute $350", "Fine to pay"]
  edit_invoice(tab, "P1", [("From, line 1", "2027-01-01"), ("To, line 1", "2027-01-07")])
  expect badges(tab) == ["May be billed twice", "Dispute $350"]
  expect figures(tab) == ["$350", "$350", "$0"]
  expect invoice_warnings(tab) == [warning_of_p2] and tab.count(css("article .success")) == 0
  show_invoice(tab, "P2")
  tab.click("Delete invoice")
  expect badges(tab) == ["Fine to pay"] and invoice_warnings(tab) == []
}

test "two invoices for the same days are fine until together they bill too much" {
  both = [invoice_for("P1", 5, 10, 30), invoice_for("P2", 5, 10, 20)]
  tab = open_invoices(invoiced([december_trip], both))
  expect badges(tab) == ["Fine to pay", "Fine to pay"]
  edit_invoice(tab, "P2", [("$ a day, line 1", "25")])
  expect badges(tab) == ["May be billed twice", "Dispute $30"] and invoice_warnings(tab) == []
  show_invoice(tab, "P1")
  expect figures(tab) == ["$180", "$180", "$0"] and invoice_warnings(tab) == [warning_of_p2]
}

test "a discount that takes off the excess clears only its own invoice" {
  discounted = Invoice { ..invoice_for("P2", 5, 10, 25), stated_total: 12_000 }
  tab = open_invoices(invoiced([december_trip], [invoice_for("P1", 5, 10, 30), discounted]))
  expect badges(tab) == ["May be billed twice", "Fine to pay"]
}

test "two invoices for neighboring days are both fine" {
  both = [invoice_for("P1", 5, 7, 50), invoice_for("P2", 8, 10, 50)]
  expect badges(open_invoices(invoiced([december_trip], both))) == ["Fine to pay", "Fine to pay"]
}

test "an invoice warns of a later one for its days whose charge has left the contract" {
  var board =
    invoiced([december_trip], [invoice_for("P1", 5, 10, 50), invoice_for("P2", 5, 10, 50)])
  put_on_other_contract(edit board)
  tab = open_invoices(board)
  expect badges(tab) == ["Not checked", "Not checked"]
  show_invoice(tab, "P1")
  expect invoice_warnings(tab).has(warning_of_p2)
  edit_invoice(tab, "P1", [("Charge", "Port storage")])
  expect badges(tab) == ["May be billed twice", "Not checked"]
  expect figures(tab) == ["$300", "$300", "$0"] and invoice_warnings(tab) == [warning_of_gone_p2]
}

test "an invoice with several warnings has them in one order, and its note in another" {
  invoices = [
    gone(invoice_for("P1", 5, 10, 50)), invoice_for("P2", 5, 11, 50), invoice_for("P3", 5, 10, 50),
  ]
  tab = open_invoices(invoiced([december_trip, [december(15)]], invoices))
  show_invoice(tab, "P2")
  expect badges(tab)[1] == "Dispute $50" and figures(tab) == ["$350", "$300", "$50"]
  expect invoice_warnings(tab) == [
    "This trip overlaps another of the same container, from 15 Dec 2026, with no return yet, so it may be billed twice. Correct the dates, or delete one.",
    "Invoice P3 was entered later and bills some of the same days, so they may be billed twice. Check it before you pay this one.",
    warning_of_gone_p1,
  ]
  expect ending_of(tab, "P2") == """
    Invoice P1 has some of the same days.
    Invoice P3 has some of the same days.
    This trip overlaps another of the same container, from 15 Dec 2026, with no return yet.

    We dispute $50. The other $300 may be billed twice, so we don't accept it yet.
    """
}

test "a line at $0 counts beside an earlier invoice whose charge has left the contract" {
  (first_rate, second_rate) = each((0, 50), (50, 0))
  both = [gone(invoice_for("P1", 5, 10, first_rate)), invoice_for("P2", 5, 10, second_rate)]
  tab = open_invoices(invoiced([december_trip], both))
  expect badges(tab) == ["Not checked", "May be billed twice"]
  expect invoice_warnings(tab) == [warning_of_gone_p1]
}

test "a line at $0 doesn't count on a later invoice whose charge has left the contract" {
  both = [invoice_for("P1", 5, 10, 50), gone(invoice_for("P2", 5, 10, 0))]
  tab = open_invoices(invoiced([december_trip], both))
  show_invoice(tab, "P1")
  expect badges(tab) == ["Fine to pay", "Not checked"] and invoice_warnings(tab) == []
}

test "an invoice that isn't checked doesn't name an earlier one that isn't either" {
  both = [gone(invoice_for("P1", 5, 10, 50)), gone(invoice_for("P2", 5, 10, 50))]
  tab = open_invoices(invoiced([december_trip], both))
  expect badges(tab) == ["Not checked", "Not checked"]
  expect invoice_warnings(tab) == [
    "This container's contract no longer has the charge that was invoiced. Edit the invoice to choose another.",
  ]
}

test "an invoice that's saved after another tab has deleted it comes back as the later one" {
  board = invoiced([december_trip], [invoice_for("P1", 5, 10, 50), invoice_for("P2", 5, 10, 50)])
  (tab, other) = (open_invoices(board), open_invoices(board))
  show_invoice(tab, "P1")
  tab.click("Edit invoice")
  tab.type("$ a day, line 1", "40")
  show_invoice(other, "P1")
  other.click("Delete invoice")
  tab.click("Check it")
  expect badges(tab) == ["Dispute $240", "May be billed twice"]
  expect tab.texts(css("article h2")) == ["Invoice P1"]
  show_invoice(tab, "P2")
  expect figures(tab) == ["$300", "$300", "$0"]
  expect invoice_warnings(tab) == [warning_of_p2.replace("P2", "P1")]
}
