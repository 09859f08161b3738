// Checks each invoice on the board against its own container's moves and contract.
import ./board { Board, Container, share_day }
import ./charge { Charge }
import ./invoice {
  Check, Facts, Invoice, asked_on, asked_together, excess_is_disputed, extra_days_are_named,
  lines_for,
}
import ./journey { Day }
import ./tariff { Cents }
import ./warning { Warning, asked_in_all, both_bill, repeats_of }

// `outcome` is none if the container's contract no longer has the invoice's charge. `doubts` has
// the warnings that it may be billed twice.
pub data Review {
  container: Container,
  invoice: Invoice,
  outcome: (Charge, Check)?,
  doubts: List<Warning>,
}

pub type Verdict = not_checked | dispute(Cents) | may_be_billed_twice | fine_to_pay

pub fn Review.verdict(self) -> Verdict {
  (_, check) = @outcome else return :not_checked
  if check.disputed > 0 { return :dispute(check.disputed) }
  if @doubts.is_empty() { :fine_to_pay } else { :may_be_billed_twice }
}

// All that an invoice's check warns of. Looking for a likelier trip goes through the whole board
// and changes no verdict, so `all` doesn't do it for every invoice.
pub fn Review.warnings(self, board: Board) -> List<Warning> {
  warning.likelier_trips(board, @container, @invoice).map(Warning.likelier_trip) + @doubts
}

// What the container's earlier invoices for the same charge have asked for a day.
spec fn asked_before(container: Container, at: Size, day: Day) -> Int {
  container.invoices[..at].sum(earlier => {
    if earlier.charge_id == container.invoices[at].charge_id {
      asked_on(earlier.lines, day)
    } else {
      0
    }
  })
}

// What the contract asks for a day that has come, and no invoice has asked yet.
spec fn still_open(container: Container, charge: Charge, day: Day, today: Day) -> Int {
  left = charge.owed_on(container.journey, day) - asked_in_all(container, charge.id, day)
  if day <= today { max(0, left) } else { 0 }
}

// The invoice that was entered last comes first.
pub fn all(board: Board, today: Day) -> List<Review> {
  claim result.size == board.containers.sum(container => container.invoices.size)
  claim every container in board.containers {
    every at in 0..container.invoices.size { result.has(Review.of(board, container, at, today)) }
  }

  board.containers
    .flat_map(it => List.filled_by(it.invoices.size, at => Review.of(board, it, at, today)))
    .sorted_by(review => -review.invoice.id)
}

fn Review.of(board: Board, container: Container, at: Size, today: Day) -> Review {
  require at < container.invoices.size
  spec billed = container.invoices[at]
  spec charges = board.charges_of(container)
  claim result.container == container and result.invoice == billed
  claim (result.outcome is none) == charges.all(charge => charge.id != billed.charge_id)
  claim if result.outcome is some((charge, check)) {
    charges.has(charge)
      and charge.id == billed.charge_id
      and check.payable + check.disputed == billed.total()
  }

  // Every billed day is checked, and what's passed is never more than the charge has run up.
  claim if result.outcome is some((charge, check)) {
    check.payable == min(billed.total(), check.days.sum(checked => checked.payable()))
      and check.payable <= charge.owed_through(container.journey, today)
      and every line in billed.lines {
        check.days.first() is some(first)
          and first.day <= line.from
          and line.to < first.day + check.days.size
      }
      and every later, checked in check.days { checked.day == check.days[0].day + later }
  }

  // A day is due once it has come, at the contract's rate less what earlier invoices have asked.
  claim if result.outcome is some((charge, check)) {
    every checked in check.days {
      spec left =
        charge.owed_on(container.journey, checked.day) - asked_before(container, at, checked.day)
      checked.billed == asked_on(billed.lines, checked.day)
        and checked.due == (if checked.day <= today { max(0, left) } else { 0 })
    }
  }

  // A day is called an extra free day just if it's one that was billed, and none of it is payable.
  claim if result.outcome is some((charge, check)) {
    spec extra_days: Int = container.extra_days.get(charge.id) else 0
    board.contract_of(container).charges.first_where(it => it.id == charge.id) is some(agreed)
      and every checked in check.days {
        spec is_extra = agreed.is_extra_day(container.journey, extra_days, checked.day)
        (checked.finding == :extra_free_day) == (is_extra and checked.billed > 0)
          and (not is_extra or checked.payable() == 0)
      }
  }

  // What may yet be invoiced is what the contract asks for these days, and no invoice has asked.
  claim if result.outcome is some((charge, check)) {
    check.underbilled
      == check.days.sum(checked => still_open(container, charge, checked.day, today))
  }

  // An invoice is in doubt if an earlier one that can't be checked has any of its days.
  claim if result.outcome is not none and result.doubts.is_empty() {
    every earlier in container.invoices[..at] {
      charges.any(charge => charge.id == earlier.charge_id) or every day: Day {
        asked_on(earlier.lines, day) == 0 or asked_on(billed.lines, day) == 0
      }
    }
  }

  // So it is if its trip has any day in common with another of the same container.
  claim if result.doubts.is_empty() {
    every other in board.containers {
      other.id == container.id or every day: Day { not share_day(container, other, day) }
    }
  }

  claim result.doubts == warning.of_double_billing(board, container, at, charges)

  invoice = container.invoices[at]
  own = board.charges_of(container)
  doubts = warning.of_double_billing(board, container, at, own)
  charge = own.first_where(it => it.id == invoice.charge_id)
    else return Review { container, invoice, outcome: none, doubts }
  earlier = lines_for(container.invoices[..at], charge.id)
  later = lines_for(container.invoices[at + 1..], charge.id)
  prove every day: Day { asked_on(earlier, day) == asked_before(container, at, day) } by {
    asked_together(container.invoices[..at], charge.id, day)
  }

  prove every day: Day {
    asked_in_all(container, charge.id, day)
      == asked_on(earlier, day) + asked_on(invoice.lines, day) + asked_on(later, day)
  } by {
    asked_together(container.invoices[at + 1..], charge.id, day)
  }

  extra_days = container.extra_days_on(charge.id)
  facts = Facts { charge, extra_days, journey: container.journey, earlier, later, today }
  check = facts.check(invoice)
  spec terms = board.contract_of(container).charges.first_where(it => it.id == charge.id)
  prove terms is some(it) and charge == it.with_extra(extra_days)
  prove every checked in check.days {
    spec is_extra =
      terms is some(it) and it.is_extra_day(container.journey, extra_days, checked.day)
    (checked.finding == :extra_free_day) == (is_extra and checked.billed > 0)
      and (not is_extra or checked.payable() == 0)
  } by {
    if terms is some(it) { extra_days_are_named(facts, it, invoice.lines, checked.day) }
  }

  prove every checked in check.days {
    spec left =
      charge.owed_on(container.journey, checked.day) - asked_on(facts.earlier, checked.day)
    checked.billed == asked_on(invoice.lines, checked.day)
      and checked.due == (if checked.day <= today { max(0, left) } else { 0 })
  }

  prove every checked in check.days {
    max(0, checked.due - checked.billed - asked_on(facts.later, checked.day))
      == still_open(container, charge, checked.day, today)
  }

  Review { container, invoice, outcome: (charge, check), doubts }
}

// Invoices can be paid in any order, so this takes no notice of which was entered first.
pub proof fn fine_to_pay_is_not_billed_twice(
  board: Board,
  container: Container,
  at: Size,
  other_at: Size,
  day: Day,
  today: Day,
) {
  require at != other_at and max(at, other_at) < container.invoices.size

  spec billed = container.invoices[at]
  spec other = container.invoices[other_at]
  spec found = Review.of(board, container, at, today)

  require found.verdict() == :fine_to_pay and both_bill(billed, other, day)

  // The other invoice can be checked.
  claim board.charges_of(container).any(charge => charge.id == other.charge_id)

  // If it's for the same charge, the day isn't overbilled, or this one's discount takes that off.
  claim if found.outcome is some((charge, _)) and other.charge_id == charge.id {
    spec too_much = asked_in_all(container, charge.id, day) - charge.owed_on(container.journey, day)
    too_much <= 0 or billed.discount() >= min(too_much, asked_on(billed.lines, day))
  }

  if found.outcome is some((charge, check)) and other.charge_id == charge.id {
    excess_is_disputed(billed, check)
    spec checked = check.days[day - check.days[0].day]
    prove checked.day == day and checked.excess() <= billed.discount()
    no_later_share(container, board.charges_of(container), at, charge, day)
  }
}

// Unless there's a repeat, no later invoice has a share in a day that's overbilled.
proof fn no_later_share(
  container: Container,
  charges: [Charge],
  at: Size,
  charge: Charge,
  day: Day,
) {
  require at < container.invoices.size and repeats_of(container, at, charges).is_empty()

  spec billed = container.invoices[at]

  require charges.first_where(it => it.id == billed.charge_id) == charge
  require asked_on(billed.lines, day) > 0

  spec in_all = asked_in_all(container, charge.id, day)
  claim in_all <= charge.owed_on(container.journey, day)
    or in_all == asked_before(container, at, day) + asked_on(billed.lines, day)

  if in_all > charge.owed_on(container.journey, day) {
    prove every other in container.invoices[at + 1..] {
      other.charge_id != charge.id or asked_on(other.lines, day) == 0
    }
  }
}
