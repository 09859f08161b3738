import ../testing/contracts { between }
import ../testing/dates { on_days }

// Days 100 and 101 are free, 102 and 103 cost $30, and 104 and 105 cost $60.
fn storage_facts(earlier: List<Line> = [], today: Day = 200) -> Facts {
  charge = between(:landed, :left_port, [(3, 30), (5, 60)])
  Facts { charge, extra_days: 0, journey: on_days([100, 105]), earlier, later: [], today }
}

fn line(from: Day, to: Day, dollars: Int) -> Line { Line { from, to, rate: dollars * 100 } }

fn invoice_of(lines: List<Line>) -> Invoice {
  Invoice { id: 1, reference: "A", charge_id: 1, lines }
}

fn findings(check: Check) -> List<Finding> { check.days.map(checked => checked.finding) }

fn dollars(check: Check) -> (Int, Int, Int) {
  (check.payable / 100, check.disputed / 100, check.underbilled / 100)
}

test "a correct invoice agrees on every day, in whatever order its lines come" {
  check = storage_facts().check(invoice_of([line(104, 105, 60), line(102, 103, 30)]))
  expect findings(check) == [:agrees, :agrees, :agrees, :agrees]
  expect dollars(check) == (180, 0, 0)
  expect check.disputes().is_empty()
}

test "each wrong day is given its own reason" {
  check = storage_facts().check(invoice_of([line(99, 106, 40)]))
  expect findings(check)[..4] == [:not_started, :free_day, :free_day, :rate_too_high]
  expect findings(check)[4..] == [:rate_too_high, :underbilled, :underbilled, :stopped]
  expect dollars(check) == (140, 180, 40)
  runs = check.disputes().map(run => (Int(run.first.day), run.days, run.excess() / 100))
  expect runs == [(99, 1, 40), (100, 2, 80), (102, 2, 20), (106, 1, 40)]
}

test "a day that's on two lines, or on an earlier invoice, is paid once" {
  twice = storage_facts().check(invoice_of([line(102, 103, 30), line(103, 103, 30)]))
  expect findings(twice) == [:agrees, :billed_twice]
  again = storage_facts(earlier: [line(102, 102, 30)]).check(invoice_of([line(102, 103, 30)]))
  expect findings(again) == [:billed_before, :agrees]
  expect dollars(twice) == (60, 30, 0) and dollars(again) == (30, 30, 0)
}

test "a day that's still to come isn't payable" {
  facts = Facts { ..storage_facts(today: 102), journey: on_days([100]) }
  expect findings(facts.check(invoice_of([line(102, 103, 30)]))) == [:agrees, :in_advance]
}

test "a total that's more than its lines is disputed, and one that's less is what's paid" {
  invoice = invoice_of([line(102, 103, 30)])
  expect dollars(storage_facts().check(Invoice { ..invoice, stated_total: 7500 })) == (60, 15, 0)
  expect dollars(storage_facts().check(Invoice { ..invoice, stated_total: 5000 })) == (50, 0, 0)
}

test "an invoice covers two years at most" {
  expect is_checkable([line(0, 0, 1), line(730, 730, 1)])
  expect not is_checkable([line(731, 731, 1), line(0, 0, 1)])
  expect not is_checkable([])
}

type Few = Int where 0 <= it <= 9

test "the days add up to the lines, and the disputes to what's disputed" (
  drawn: [(Few, Few, Few); 3],
) {
  invoice =
    invoice_of(drawn.map(((from, more, tens)) => line(98 + from, 98 + from + more, tens * 10)))
  check = storage_facts().check(invoice)
  expect check.days.sum(checked => checked.billed) == invoice.total()
  expect check.disputes().sum(run => run.excess()) == check.disputed
  expect check.payable <= 18000
}

test "a line at no charge doesn't make its day one that's billed twice" {
  check = storage_facts().check(invoice_of([line(100, 102, 0), line(102, 102, 45)]))
  expect findings(check) == [:agrees, :agrees, :rate_too_high]
}

test "wrong days with a right one between them are disputed apart" {
  facts = Facts { ..storage_facts(), charge: between(:landed, :left_port, [(1, 30)]) }
  check = facts.check(invoice_of([line(100, 100, 40), line(101, 101, 30), line(102, 103, 40)]))
  expect check.disputes().map(run => (Int(run.first.day), run.days)) == [(100, 1), (102, 2)]
}

test "two invoices share a day only if a line of each has it" {
  split = invoice_of([line(100, 101, 30), line(104, 105, 30)])
  expect split.lists_a_day_of(invoice_of([line(103, 104, 60)]))
  expect not split.lists_a_day_of(invoice_of([line(102, 103, 30), line(106, 106, 30)]))
}

test "a billed extra free day is called one, even if it's to come, but not once the charge stops" {
  usual = storage_facts(today: each(102, 200))
  granted = Facts { ..usual, charge: usual.charge.with_extra(5), extra_days: 5 }
  check = granted.check(invoice_of([line(101, 106, 30)]))
  expect findings(check) == [:free_day] + List.filled(4, Finding.extra_free_day) + [:stopped]
  expect dollars(check) == (0, 180, 0)
}
