// Checks each invoice on the board against its own container's moves and contract.
import ./board { Board, Container }
import ./charge { Charge }
import ./invoice {
  Check, Facts, Invoice, asked_on, asked_together, excess_is_disputed, extra_days_are_named,
  lines_for,
}
import ./journey { Day }
import ./tariff { Cents }
import ./warning { Warning, asked_in_all, both_bill, is_repeat }

part review_claims

// `outcome` is none if the container's contract no longer has the invoice's charge. `doubts` has
// the warnings that it may be billed twice.
pub data Review {
  container: Container,
  invoice: Invoice,
  outcome: (Charge, Check)?,
  doubts: List<Warning>,
}

pub type Verdict = not_checked | dispute(Cents) | may_be_billed_twice | fine_to_pay

pub fn Review.verdict(self) -> Verdict {
  claim if result == :fine_to_pay {
    @doubts.is_empty() and @outcome is some((_, check)) and check.disputed <= 0
  }

  (_, check) = @outcome else return :not_checked
  if check.disputed > 0 { return :dispute(check.disputed) }
  if @doubts.is_empty() { :fine_to_pay } else { :may_be_billed_twice }
}

// All that an invoice's check warns of. Looking for a likelier trip goes through the whole board
// and changes no verdict, so `all` doesn't do it for every invoice.
pub fn Review.warnings(self, board: Board) -> List<Warning> {
  warning.likelier_trips(board, @container, @invoice).map(Warning.likelier_trip) + @doubts
}

// The invoice that was entered last comes first.
pub fn all(board: Board, today: Day) -> List<Review> {
  claim result.size == board.containers.sum(container => container.invoices.size)
  claim every container in board.containers {
    every at in 0..container.invoices.size { result.has(Review.of(board, container, at, today)) }
  }

  board.containers
    .flat_map(it => List.filled_by(it.invoices.size, at => Review.of(board, it, at, today)))
    .sorted_by(review => -review.invoice.id)
}

// The rest of what's proved of this is in review_claims.stet.
fn Review.of(board: Board, container: Container, at: Size, today: Day) -> Review {
  require at < container.invoices.size
  claim result.container == container and result.invoice == container.invoices[at]
  claim result.doubts
    == warning.of_double_billing(board, container, at, board.charges_of(container))

  invoice = container.invoices[at]
  charges = board.charges_of(container)
  doubts = warning.of_double_billing(board, container, at, charges)
  charge = charges.first_where(it => it.id == invoice.charge_id)
    else return Review { container, invoice, outcome: none, doubts }
  check = facts_for(container, at, charge, today).check(invoice)
  Review { container, invoice, outcome: (charge, check), doubts }
}

fn facts_for(container: Container, at: Size, charge: Charge, today: Day) -> Facts {
  require at < container.invoices.size and charge.id == container.invoices[at].charge_id
  claim every day: Day {
    asked_on(result.earlier, day) == asked_before(container, at, day)
  } by {
    asked_together(container.invoices[..at], charge.id, day)
  }

  claim every day: Day {
    asked_in_all(container, charge.id, day)
      == asked_on(result.earlier, day)
        + asked_on(container.invoices[at].lines, day)
        + asked_on(result.later, day)
  } by {
    asked_together(container.invoices[..at], charge.id, day)
    asked_together(container.invoices[at + 1..], charge.id, day)
  }

  Facts {
    charge,
    extra_days: container.extra_days_on(charge.id),
    journey: container.journey,
    earlier: lines_for(container.invoices[..at], charge.id),
    later: lines_for(container.invoices[at + 1..], charge.id),
    today,
  }
}
