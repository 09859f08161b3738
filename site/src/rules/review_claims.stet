// What's proved of each invoice's review. Like any claim, it covers the calls that return.
part of review

// What the container's earlier invoices for the same charge have asked for a day.
spec fn asked_before(container: Container, at: Size, day: Day) -> Int {
  container.invoices[..at].sum(earlier => {
    if earlier.charge_id == container.invoices[at].charge_id {
      asked_on(earlier.lines, day)
    } else {
      0
    }
  })
}

// What the contract asks for a day that has come, and no invoice has asked yet.
spec fn still_open(container: Container, charge: Charge, day: Day, today: Day) -> Int {
  left = charge.owed_on(container.journey, day) - asked_in_all(container, charge.id, day)
  if day <= today { max(0, left) } else { 0 }
}

// An invoice is checked unless its charge has left the contract, and all of it is accounted for.
pub proof fn is_checked_by_its_own_charge(
  board: Board,
  container: Container,
  at: Size,
  today: Day,
) {
  require at < container.invoices.size and Review.of(board, container, at, today) returns _

  spec found = Review.of(board, container, at, today)
  spec billed = container.invoices[at]
  spec charges = board.charges_of(container)
  claim (found.outcome is none) == charges.all(charge => charge.id != billed.charge_id)
  claim if found.outcome is some((charge, check)) {
    charges.has(charge)
      and charge.id == billed.charge_id
      and check.payable + check.disputed == billed.total()
  }
}

// Every billed day is checked, and what's passed is never more than the charge has run up.
pub proof fn every_day_is_checked(board: Board, container: Container, at: Size, today: Day) {
  require at < container.invoices.size and Review.of(board, container, at, today) returns _

  spec found = Review.of(board, container, at, today)
  spec billed = container.invoices[at]
  claim if found.outcome is some((charge, check)) {
    check.payable == min(billed.total(), check.days.sum(checked => checked.payable()))
      and check.payable <= charge.owed_through(container.journey, today)
      and every line in billed.lines {
        check.days.first() is some(first)
          and first.day <= line.from
          and line.to < first.day + check.days.size
      }
      and every later, checked in check.days { checked.day == check.days[0].day + later }
  }
}

// A day is due once it has come, at the contract's rate less what earlier invoices have asked.
pub proof fn a_day_is_due_once(board: Board, container: Container, at: Size, today: Day) {
  require at < container.invoices.size and Review.of(board, container, at, today) returns _

  spec found = Review.of(board, container, at, today)
  spec billed = container.invoices[at]
  claim if found.outcome is some((charge, check)) {
    every checked in check.days {
      spec left =
        charge.owed_on(container.journey, checked.day) - asked_before(container, at, checked.day)
      checked.billed == asked_on(billed.lines, checked.day)
        and checked.due == (if checked.day <= today { max(0, left) } else { 0 })
    }
  }
}

// A day is called an extra free day just if it's one that was billed, and none of it is payable.
pub proof fn extra_days_are_not_payable(board: Board, container: Container, at: Size, today: Day) {
  require at < container.invoices.size and Review.of(board, container, at, today) returns _

  spec found = Review.of(board, container, at, today)
  claim if found.outcome is some((charge, check)) {
    spec extra_days: Int = container.extra_days.get(charge.id) else 0
    board.contract_of(container).charges.first_where(it => it.id == charge.id) is some(agreed)
      and every checked in check.days {
        spec is_extra = agreed.is_extra_day(container.journey, extra_days, checked.day)
        (checked.finding == :extra_free_day) == (is_extra and checked.billed > 0)
          and (not is_extra or checked.payable() == 0)
      }
  }

  if found.outcome is some((charge, check))
      and board.contract_of(container).charges.first_where(it => it.id == charge.id)
        is some(agreed) {
    spec facts = facts_for(container, at, charge, today)
    spec lines = container.invoices[at].lines
    prove charge == agreed.with_extra(facts.extra_days)
    prove every checked in check.days {
      spec is_extra = agreed.is_extra_day(container.journey, facts.extra_days, checked.day)
      (checked.finding == :extra_free_day) == (is_extra and checked.billed > 0)
        and (not is_extra or checked.payable() == 0)
    } by {
      extra_days_are_named(facts, agreed, lines, checked.day)
    }
  }
}

// What may yet be invoiced is what the contract asks for these days, and no invoice has asked.
pub proof fn underbilled_is_still_open(board: Board, container: Container, at: Size, today: Day) {
  require at < container.invoices.size and Review.of(board, container, at, today) returns _

  spec found = Review.of(board, container, at, today)
  claim if found.outcome is some((charge, check)) {
    check.underbilled
      == check.days.sum(checked => still_open(container, charge, checked.day, today))
  }

  if found.outcome is some((charge, check)) {
    spec later = facts_for(container, at, charge, today).later
    prove every checked in check.days {
      max(0, checked.due - checked.billed - asked_on(later, checked.day))
        == still_open(container, charge, checked.day, today)
    }
  }
}

// Invoices can be paid in any order, so this takes no notice of which was entered first.
pub proof fn fine_to_pay_is_not_billed_twice(
  board: Board,
  container: Container,
  at: Size,
  other_at: Size,
  day: Day,
  today: Day,
) {
  require at != other_at and max(at, other_at) < container.invoices.size
  require Review.of(board, container, at, today) returns _

  spec billed = container.invoices[at]
  spec other = container.invoices[other_at]
  spec found = Review.of(board, container, at, today)

  require found.verdict() == :fine_to_pay and both_bill(billed, other, day)

  // The other invoice can be checked.
  claim board.charges_of(container).any(charge => charge.id == other.charge_id)

  // If it's for the same charge, the day isn't overbilled, or this one's discount takes that off.
  claim if found.outcome is some((charge, _)) and other.charge_id == charge.id {
    spec too_much = asked_in_all(container, charge.id, day) - charge.owed_on(container.journey, day)
    too_much <= 0 or billed.discount() >= min(too_much, asked_on(billed.lines, day))
  }

  if found.outcome is some((charge, check)) and other.charge_id == charge.id {
    // The day was checked, and with nothing disputed, only the discount can cover its excess.
    every_day_is_checked(board, container, at, today)
    a_day_is_due_once(board, container, at, today)
    excess_is_disputed(billed, check)
    spec checked = check.days[day - check.days[0].day]
    prove checked.day == day and checked.excess() <= billed.discount()
    no_later_share(container, board.charges_of(container), at, charge, day)
  }
}

// Unless there's a repeat, no later invoice has a share in a day that's overbilled.
proof fn no_later_share(
  container: Container,
  charges: [Charge],
  at: Size,
  charge: Charge,
  day: Day,
) {
  require at < container.invoices.size

  spec billed = container.invoices[at]

  require every other in container.invoices[at + 1..] {
    not is_repeat(container, charges, billed, other)
  }

  require charges.first_where(it => it.id == billed.charge_id) == charge
  require asked_on(billed.lines, day) > 0

  spec in_all = asked_in_all(container, charge.id, day)
  claim in_all <= charge.owed_on(container.journey, day)
    or in_all == asked_before(container, at, day) + asked_on(billed.lines, day)

  if in_all > charge.owed_on(container.journey, day) {
    prove every other in container.invoices[at + 1..] {
      other.charge_id != charge.id or asked_on(other.lines, day) == 0
    }
  }
}
