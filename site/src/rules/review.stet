// Checks each invoice on the board against its own container's moves and contract.
import ./board { Board, Container }
import ./charge { Charge }
import ./invoice { Check, Facts, Invoice }
import ./journey { Day }

// `outcome` is none if the container's contract no longer has the invoice's charge.
pub data Review { container: Container, invoice: Invoice, outcome: (Charge, Check)? }

// The invoice that was entered last comes first.
pub fn all(board: Board, today: Day) -> List<Review> {
  board.containers
    .flat_map(it => List.filled_by(it.invoices.size, at => Review.of(board, it, at, today)))
    .sorted_by(review => -review.invoice.id)
}

fn Review.of(board: Board, container: Container, at: Size, today: Day) -> Review {
  invoice = container.invoices[at]
  charge = board.contract_of(container).charges.first_where(it => it.id == invoice.charge_id)
    else return Review { container, invoice, outcome: none }
  earlier =
    container.invoices[..at].filter(it => it.charge_id == charge.id).flat_map(it => it.lines)
  check = Facts { charge, journey: container.journey, earlier, today }.check(invoice)
  Review { container, invoice, outcome: (charge, check) }
}
