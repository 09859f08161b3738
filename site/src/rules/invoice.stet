// Checks an invoice for one charge against the recorded moves, a day at a time.
import json { Json }
import ./charge { Charge, bill_never_falls }
import ./journey { Day, Journey }
import ./tariff { Cents, Rate }

// Every day of an invoice is listed, so a mistyped year mustn't get as far as the check.
pub const max_span = 731

pub type Total = Cents where 0 <= it <= 100_000_000_000

// Both days are included.
pub data Line { from: Day, to: Day, rate: Rate } where from <= to

pub fn Line.amount(self) -> Cents { (Int(@to) - @from + 1) * @rate }

pub fn Line.covers(self, day: Int) -> Bool { @from <= day <= @to }

pub fn is_checkable(lines: [Line]) -> Bool {
  not lines.is_empty() and lines.all(one => lines.all(other => other.to - one.from < max_span))
}

// `stated_total` is the figure at the foot of the invoice, if the dispatcher entered it.
pub data Invoice {
  key id: Int,
  reference: Text,
  charge_id: Int,
  lines: List<Line>,
  stated_total: Total? = none,
} where is_checkable(lines)

pub Invoice is Json

pub fn Invoice.lines_total(self) -> Cents { @lines.sum(line => line.amount()) }

pub fn Invoice.total(self) -> Cents {
  claim if @stated_total is some(stated) {
    result == stated
  } else {
    result == @lines.sum(line => (line.to - line.from + 1) * line.rate)
  }

  @stated_total else @lines_total()
}

// What the total takes off the lines.
pub spec fn Invoice.discount(self) -> Int {
  @lines.sum(line => (line.to - line.from + 1) * line.rate) - @total()
}

// Whether some day is on a line of each. A line at $0 counts here, though not in `billed_days`.
pub fn Invoice.lists_a_day_of(self, other: Invoice) -> Bool {
  claim result or every day: Day {
    asked_on(@lines, day) == 0 or asked_on(other.lines, day) == 0
  }

  @lines.any(own => other.lines.any(line => own.from <= line.to and line.from <= own.to))
}

// A line at $0 lists its days, but doesn't bill them.
pub fn Invoice.billed_days(self) -> List<Day> {
  claim every day: Day { result.has(day) == (asked_on(@lines, day) > 0) }

  (first, last) = @span()
  var days = List<Day>()
  for next in first..=last {
    invariant every day: Day { days.has(day) == (day < next and asked_on(@lines, day) > 0) }

    if billed_on(@lines, next) > 0 { days.push(next) }
  }

  days
}

// The first and last days on any of its lines.
fn Invoice.span(self) -> (Day, Day) {
  first = @lines.map(line => line.from).min() else panic("an invoice has a line")
  last = @lines.map(line => line.to).max() else panic("an invoice has a line")
  (first, last)
}

// What these lines ask for one day, in words that share no helper with the code.
pub spec fn asked_on(lines: [Line], day: Int) -> Int {
  lines.filter(line => line.from <= day and day <= line.to).sum(line => line.rate)
}

pub fn billed_on(lines: [Line], day: Int) -> Cents {
  claim result == asked_on(lines, day)

  lines.sum(line => if line.covers(day) { line.rate } else { 0 })
}

pub fn lines_for(invoices: [Invoice], charge_id: Int) -> List<Line> {
  invoices.filter(it => it.charge_id == charge_id).flat_map(it => it.lines)
}

// Pooling some invoices' lines doesn't change what they ask for a day.
pub proof fn asked_together(invoices: [Invoice], charge_id: Int, day: Day) {
  claim asked_on(invoices.filter(it => it.charge_id == charge_id).flat_map(it => it.lines), day)
    == invoices.sum(it => if it.charge_id == charge_id { asked_on(it.lines, day) } else { 0 })

  if not invoices.is_empty() {
    asked_together(invoices[..invoices.size - 1], charge_id, day)
  }
}

pub table Finding | label: Str {
  agrees          | "Agrees"
  underbilled     | "Billed less than the contract"
  not_started     | "Before the charge started"
  stopped         | "After the charge stopped"
  in_advance      | "Hasn't happened yet"
  free_day        | "A free day"
  extra_free_day  | "An extra free day that was granted"
  billed_before   | "Already on an earlier invoice"
  billed_twice    | "Billed more than once"
  rate_too_high   | "Above the contract's rate"
}

// `due` is what the contract asks for the day, less what earlier invoices have billed for it.
pub data CheckedDay { day: Day, billed: Cents, due: Cents, finding: Finding }

pub fn CheckedDay.payable(self) -> Cents { min(@billed, @due) }

pub fn CheckedDay.excess(self) -> Cents {
  // Only what's above the day's due is disputed, and all the rest is payable.
  claim result == max(0, @billed - @due) and result + @payable() == @billed

  @billed - @payable()
}

// What an invoice is checked against. The last `extra_days` of the charge's free days were granted
// to this trip. `earlier` and `later` have the lines of the trip's other invoices for this charge.
pub data Facts {
  charge: Charge,
  extra_days: Size,
  journey: Journey,
  earlier: List<Line>,
  later: List<Line>,
  today: Day,
}

pub fn Facts.check_day(self, lines: [Line], day: Day) -> CheckedDay {
  claim result.day == day and result.billed == billed_on(lines, day)
  claim (result.finding == :agrees) == (result.billed == result.due)
  claim if day <= @today {
    result.due == max(0, @charge.due_on(@journey, day) - billed_on(@earlier, day))
  }

  // Nobody is told to pay for a day that's still to come, or to pay for a day twice over.
  claim if day > @today { result.payable() <= 0 }
  claim if result.payable() > 0 {
    result.payable() + billed_on(@earlier, day) <= @charge.due_on(@journey, day)
  }

  billed = billed_on(lines, day)
  owing = @charge.due_on(@journey, day) - billed_on(@earlier, day)
  due = if day > @today { 0 } else { max(0, owing) }
  finding: Finding = if billed == due {
    :agrees
  } else if billed < due {
    :underbilled
  } else {
    @why_too_much(lines, day)
  }

  CheckedDay { day, billed, due, finding }
}

fn Facts.why_too_much(self, lines: [Line], day: Day) -> Finding {
  free_days = @charge.tariff.free_days()
  match @charge.reading(@journey, day) {
    :not_started => :not_started
    :stopped => :stopped
    :running(number) if free_days - @extra_days < number <= free_days => :extra_free_day
    :running(_) if day > @today => :in_advance
    :running(number) if number <= free_days => :free_day
    :running(_) if billed_on(@earlier, day) > 0 => :billed_before
    :running(_) if lines.count(line => line.covers(day) and line.rate > 0) > 1 => :billed_twice
    :running(_) => :rate_too_high
  }
}

// `payable` and `disputed` add up to the invoice's total. A day that was billed too little doesn't
// excuse one that was billed too much, so `underbilled` is kept apart. It's what may yet be
// invoiced for these days, so it leaves out what later invoices have made up.
pub data Check { days: List<CheckedDay>, payable: Cents, disputed: Cents, underbilled: Cents }

pub fn Facts.check(self, invoice: Invoice) -> Check {
  claim every at, checked in result.days { checked.day == result.days[0].day + at }
  claim every checked in result.days { checked == @check_day(invoice.lines, checked.day) }
  claim every line in invoice.lines {
    not result.days.is_empty()
      and result.days[0].day <= line.from
      and line.to < result.days[0].day + result.days.size
  }

  claim result.payable == min(invoice.total(), result.days.sum(checked => checked.payable()))
  claim result.payable + result.disputed == invoice.total() and result.disputed >= 0

  // However it's worded, an invoice is never passed for more than the charge has run up.
  claim result.payable <= @charge.owed_through(@journey, @today)
  claim result.underbilled == result.days.sum(
    checked => max(0, checked.due - checked.billed - asked_on(@later, checked.day))
  )

  (first, last) = invoice.span()
  days = List.filled_by(last - first + 1, at => @check_day(invoice.lines, first + at))
  proof within_the_bill(@charge, @journey, days, @today)
  payable = min(invoice.total(), days.sum(checked => checked.payable()))
  underbilled =
    days.sum(checked => max(0, checked.due - checked.billed - billed_on(@later, checked.day)))
  Check { days, payable, disputed: invoice.total() - payable, underbilled }
}

pub proof fn extra_days_are_named(facts: Facts, agreed: Charge, lines: [Line], day: Day) {
  require agreed.tariff.has_room_for(facts.extra_days)
  require facts.charge == agreed.with_extra(facts.extra_days)

  spec checked = facts.check_day(lines, day)
  spec is_extra = agreed.is_extra_day(facts.journey, facts.extra_days, day)
  claim (checked.finding == :extra_free_day) == (is_extra and checked.billed > 0)
  claim not is_extra or checked.payable() == 0
}

pub proof fn extra_days_never_raise_what_is_payable(
  facts: Facts,
  fewer: Size,
  more: Size,
  invoice: Invoice,
) {
  require fewer <= more and facts.charge.tariff.has_room_for(more)

  spec before = Facts { ..facts, charge: facts.charge.with_extra(fewer), extra_days: fewer }
  spec after = Facts { ..facts, charge: facts.charge.with_extra(more), extra_days: more }
  claim after.check(invoice).payable <= before.check(invoice).payable

  (now, was) = (after.check(invoice).days, before.check(invoice).days)
  prove now.size == was.size and now[0].day == was[0].day
  prove every at in 0..now.size { now[at].day == was[at].day }
  prove every at in 0..now.size { now[at].payable() <= was[at].payable() }
  prove now.sum(checked => checked.payable()) <= was.sum(checked => checked.payable())
}

// What's billed too much on a day is disputed, unless the invoice's discount takes it off.
pub proof fn excess_is_disputed(invoice: Invoice, check: Check) {
  spec days = check.days

  require every at, checked in days { checked.day == days[0].day + at }
  require every line in invoice.lines {
    days.first() is some(first) and first.day <= line.from and line.to < first.day + days.size
  }

  require every checked in days { checked.billed == asked_on(invoice.lines, checked.day) }
  require invoice.total() - check.disputed <= days.sum(checked => checked.payable())

  claim every checked in days { checked.excess() <= check.disputed + invoice.discount() }

  days_add_up(invoice.lines, days)
}

// Adding up what some lines ask for each of their days comes to the same as adding up the lines.
proof fn days_add_up(lines: [Line], days: [CheckedDay]) {
  require not days.is_empty() and every at, checked in days { checked.day == days[0].day + at }
  require every line in lines {
    days[0].day <= line.from and line.to < days[0].day + days.size
  }

  claim days.sum(checked => asked_on(lines, checked.day))
    == lines.sum(line => (line.to - line.from + 1) * line.rate)

  if lines.last() is some(line) {
    rest = lines[..lines.size - 1]
    days_add_up(rest, days)
    days_of_line(line, days)
    prove every checked in days {
      asked_on(lines, checked.day)
        == asked_on(rest, checked.day) + (if line.covers(checked.day) { line.rate } else { 0 })
    }
  }
}

proof fn days_of_line(line: Line, days: [CheckedDay]) {
  require not days.is_empty() and every at, checked in days { checked.day == days[0].day + at }
  require days[0].day <= line.from
  claim days.sum(checked => if line.covers(checked.day) { line.rate } else { 0 })
    == max(0, min(line.to + 1, days[0].day + days.size) - line.from) * line.rate

  if days.size > 1 { days_of_line(line, days[..days.size - 1]) }
}

// Days that each pay no more than they owe can't add up to more than the bill.
proof fn within_the_bill(charge: Charge, journey: Journey, days: [CheckedDay], through: Day) {
  require every at, checked in days { checked.day == days[0].day + at }
  require every checked in days {
    checked.payable()
      <= (if checked.day <= through { charge.owed_on(journey, checked.day) } else { 0 })
  }

  claim days.sum(checked => checked.payable()) <= charge.owed_through(journey, through)

  if days.last() is some(last) {
    if last.day <= through { bill_never_falls(charge, journey, last.day, through) }
    if days.size > 1 {
      within_the_bill(charge, journey, days[..days.size - 1], min(through, last.day - 1))
    }
  }
}

// A run of neighboring days that were billed alike, and are wrong in the same way.
pub data Dispute { first: CheckedDay, days: Int }

pub fn Dispute.excess(self) -> Cents { @first.excess() * @days }

pub fn Check.disputes(self) -> List<Dispute> {
  // The dispute note has every cent that was billed too much, once.
  claim result.sum(run => run.first.excess() * run.days) == @days.sum(checked => checked.excess())

  // Each day that a run names is wrong in the way that the run says.
  claim every run in result {
    run.days > 0 and run.first.excess() != 0 and every later in 0..run.days {
      any checked in @days {
        checked.day == run.first.day + later
          and checked == CheckedDay { ..run.first, day: checked.day }
      }
    }
  }

  var disputes = List<Dispute>()
  for checked in @days {
    if checked.excess() == 0 { continue }
    if edit disputes.last() is some(run) and run.is_continued_by(checked) {
      run.days += 1
    } else {
      disputes.push(Dispute { first: checked, days: 1 })
    }
  }

  disputes
}

fn Dispute.is_continued_by(self, next: CheckedDay) -> Bool {
  next.day == @first.day + @days and next == CheckedDay { ..@first, day: next.day }
}
