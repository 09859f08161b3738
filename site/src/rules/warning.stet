// The other trips and invoices that someone should look at before paying an invoice.
import ./board { Board, Container, share_day }
import ./charge { Charge }
import ./container_number { Number }
import ./invoice { Invoice, asked_on, asked_together, billed_on, lines_for }
import ./journey { Day, Journey }

// "Earlier" and "later" go by when an invoice was put on the trip. An unchecked invoice is one
// whose charge has left the contract.
pub type Warning =
  // None of the invoice's billed days is in its own trip, and this one has some.
  | likelier_trip(Journey)
  // This trip of the same container shares a day with the invoice's own.
  | overlapping_trip(Journey)
  // These two bill one of its days again, and may have been paid first.
  | later_for_same_charge(Invoice)
  | later_unchecked(Invoice)
  // This one lists one of its days, and its check couldn't count that as billed already.
  | earlier_unchecked(Invoice)

// Why a trip's invoice may be billed twice, in the order that the page gives. `charges` are the
// trip's own.
pub fn of_double_billing(
  board: Board,
  container: Container,
  at: Size,
  charges: [Charge],
) -> List<Warning> {
  require at < container.invoices.size
  spec billed = container.invoices[at]
  spec trips = board.overlapping(container)
  spec repeats = repeats_of(container, at, charges)
  spec unchecked = earlier_unchecked(container, at, charges)
  claim result.size == trips.size + repeats.size + unchecked.size
  claim every place, other in trips { result[place] == :overlapping_trip(other) }
  claim every place, other in repeats {
    result[trips.size + place]
      == (if other.charge_id == billed.charge_id {
        Warning.later_for_same_charge(other)
      } else {
        Warning.later_unchecked(other)
      })
  }

  claim every place, other in unchecked {
    result[trips.size + repeats.size + place] == :earlier_unchecked(other)
  }

  // An invoice is in doubt if its trip has any day in common with another of the same container.
  claim if result.is_empty() {
    every other in board.containers {
      other.id == container.id or every day: Day { not share_day(container, other, day) }
    }
  }

  // So it is if a later invoice repeats it.
  claim if result.is_empty() {
    every other in container.invoices[at + 1..] { not is_repeat(container, charges, billed, other) }
  }

  // So it is if it can be checked, and an earlier one that can't has any of its days.
  claim if result.is_empty() and charges.any(charge => charge.id == billed.charge_id) {
    every earlier in container.invoices[..at] {
      charges.any(charge => charge.id == earlier.charge_id) or every day: Day {
        asked_on(earlier.lines, day) == 0 or asked_on(billed.lines, day) == 0
      }
    }
  }

  charge_id = container.invoices[at].charge_id
  later = repeats_of(container, at, charges).map(other => {
    if other.charge_id == charge_id {
      Warning.later_for_same_charge(other)
    } else {
      Warning.later_unchecked(other)
    }
  })

  board.overlapping(container).map(Warning.overlapping_trip)
    + later
    + earlier_unchecked(container, at, charges).map(Warning.earlier_unchecked)
}

// Unlike the other warnings, this counts a line at $0, on either invoice. An invoice that isn't
// checked itself is told of none.
fn earlier_unchecked(container: Container, at: Size, charges: [Charge]) -> List<Invoice> {
  require at < container.invoices.size
  spec billed = container.invoices[at]
  claim every other: Invoice {
    result.has(other)
      == (charges.any(charge => charge.id == billed.charge_id)
        and container.invoices[..at].has(other)
        and charges.all(charge => charge.id != other.charge_id)
        and other.lists_a_day_of(billed))
  }

  invoice = container.invoices[at]
  if charges.all(it => it.id != invoice.charge_id) { return [] }
  container.invoices[..at].filter(earlier => {
    charges.all(it => it.id != earlier.charge_id) and earlier.lists_a_day_of(invoice)
  })
}

// What all of the container's invoices for a charge have asked for a day.
pub spec fn asked_in_all(container: Container, charge_id: Int, day: Day) -> Int {
  container.invoices.sum(it => if it.charge_id == charge_id { asked_on(it.lines, day) } else { 0 })
}

pub spec fn both_bill(one: Invoice, other: Invoice, day: Day) -> Bool {
  asked_on(one.lines, day) > 0 and asked_on(other.lines, day) > 0
}

// Whether another invoice bills one of this one's days, and either can't be checked, or is for the
// same charge, whose invoices together bill too much for that day.
pub spec fn is_repeat(
  container: Container,
  charges: [Charge],
  billed: Invoice,
  other: Invoice,
) -> Bool {
  any day: Day {
    both_bill(billed, other, day) and match charges.first_where(it => it.id == other.charge_id) {
      none => true
      some(charge) => charge.id == billed.charge_id
        and asked_in_all(container, charge.id, day) > charge.owed_on(container.journey, day)
    }
  }
}

// The later invoices that may bill one of this one's days again.
fn repeats_of(container: Container, at: Size, charges: [Charge]) -> List<Invoice> {
  require at < container.invoices.size
  claim every other: Invoice {
    result.has(other)
      == (container.invoices[at + 1..].has(other)
        and is_repeat(container, charges, container.invoices[at], other))
  }

  invoice = container.invoices[at]
  later = container.invoices[at + 1..]
  if later.is_empty() { return [] }
  days = invoice.billed_days()
  overbilled = match charges.first_where(it => it.id == invoice.charge_id) {
    some(charge) => overbilled_among(days, container, charge)
    none => []
  }

  later.filter(other => {
    if charges.all(it => it.id != other.charge_id) {
      days.any(day => billed_on(other.lines, day) > 0)
    } else {
      other.charge_id == invoice.charge_id
        and overbilled.any(day => billed_on(other.lines, day) > 0)
    }
  })
}

fn overbilled_among(days: [Day], container: Container, charge: Charge) -> List<Day> {
  claim every day: Day {
    result.has(day)
      == (days.has(day)
        and asked_in_all(container, charge.id, day) > charge.owed_on(container.journey, day))
  }

  lines = lines_for(container.invoices, charge.id)
  prove every day: Day {
    asked_on(lines, day) == asked_in_all(container, charge.id, day)
  } by {
    asked_together(container.invoices, charge.id, day)
  }

  days.filter(day => billed_on(lines, day) > charge.due_on(container.journey, day))
}

// The same container's trips that have a day that an invoice bills, if its own trip has none.
pub fn likelier_trips(board: Board, own: Container, invoice: Invoice) -> List<Journey> {
  claim every journey: Journey {
    result.has(journey)
      == (not own.has_a_day_of(invoice) and any other in board.containers {
        Number(other.number) == Number(own.number)
          and other.has_a_day_of(invoice)
          and other.journey == journey
      })
  }

  if own.has_a_day_of(invoice) { return [] }
  number = Number(own.number)
  board.containers
    .filter(other => Number(other.number) == number and other.has_a_day_of(invoice))
    .map(other => other.journey)
}
