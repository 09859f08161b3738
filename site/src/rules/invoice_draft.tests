import ../testing/dates { default_today }
import ./sample

fn sample_invoice() -> Invoice { sample.board(default_today).containers[9].invoices[1] }

fn problem_with(change: fn(edit InvoiceDraft)) -> Text {
  var draft = InvoiceDraft.of(sample_invoice(), 1)
  change(edit draft)
  _ = draft.finished() catch e { return e.message }
  ""
}

test "an invoice that's opened and saved is unchanged" {
  invoice = Invoice { ..sample_invoice(), stated_total: 12_345 }
  expect InvoiceDraft.of(invoice, 1).finished() == invoice
}

test "each mistake in an invoice is named" {
  expect problem_with(it => it.reference = " ") == "Enter the invoice's number."
  expect problem_with(it => it.add_line()) == "Line 3 needs a date."
  expect problem_with(it => it.lines[1].to = time.Date.of(2027, 2, 19))
    == "Line 2 ends before it begins."
  expect problem_with(it => it.lines[1].to = time.Date.of(2072, 2, 27))
    == "These lines cover over two years, so check their dates."
  expect problem_with(it => it.lines[0].rate = -1.00)
    == "Line 1 needs a daily rate from $0 to $100,000."
  expect problem_with(it => it.stated_total = -1.00)
    == "The total has to be from $0 to $1,000,000,000."
}
