// Builds whole boards from generated steps, and compares what the page would show with a slow model
// that's written from the brief. Claims only cover calls that return, and this shows that they do.
import json
import ../testing/boards { add_trip, bills_of, board_with, invoice_for, trip }
import ../testing/contracts { between, round_trip_fee }
import ../testing/dates { december, default_today }
import ./advice { Advice, Pickup }
import ./board { Board, Container, Contract, earliest_day, latest_day, unsaved }
import ./charge { Charge }
import ./dispatch { Depot }
import ./invoice { Invoice, Line }
import ./journey { Day, Event, max_stage_days }
import ./review
import ./tariff { max_rate }
import ./trucks { Trucks, max_gap }

type Few = Int where 0 <= it <= 5

data Terms { starts: Few, stops: Few, counts_start_day: Bool, free: Few, low_days: Few, rise: Few }

// A step names a container by its place on the board, so that steps often meet at the same one.
type Step =
  | wait(Few)
  | drag_on(Few)
  | drag_back(Few)
  | mark(Few, Bool)
  | expect_in(Few, days: Few)
  | put_last(Few)
  | send(Few)
  | send_all(Depot)
  | set_time(Few, Few)
  | set_trucks(Depot, Few, Few)
  | book(Depot, days: Few, count: Few)
  | grant(Few, charge: Few, days: Few)
  | bill(Few, ago: Few, days: Few, tens: Few)

type Steps = List<Step> where it.size <= 30

fn charge_on(terms: Terms) -> Charge {
  starts = min(4, min(terms.starts, terms.stops))
  stops = max(starts + 1, max(terms.starts, terms.stops))
  bands: List<(u16, Int)> = [
    (u16(terms.free + 1), 10),
    (u16(terms.free + terms.low_days + 2), 10 + terms.rise * 7),
  ]
  Charge {
    ..between(Event.all[starts], Event.all[stops], bands),
    id: unsaved,
    counts_start_day: terms.counts_start_day,
  }
}

// Three containers start at Mombasa and three at Kampala, each with a contract of its own.
fn first_board(contracts: [[Terms; 2]], stays: [Few], today: Day) -> Board {
  var board = Board()
  for at, terms in contracts {
    contract = Contract { id: unsaved, name: "", charges: terms.map(charge_on) }
    arrived = today - stays[at]
    days: List<Day> = if at < 3 {
      [arrived]
    } else {
      [today - 9 - at, today - 7, today - 6, arrived]
    }

    add_trip(edit board, trip("{at}", days, contract: contract, is_ready: true))
  }

  board
}

fn drag(edit board: Board, place: Int, stages: Int, today: Day) {
  container = board.containers[place]
  stage = Event.all.get(Int(container.journey.latest()) + stages) else return
  journey = container.journey.moved_to(stage, today) else panic("no stage is skipped")
  board.change_container(container.id, it => it.record(journey))
}

fn take_step(edit board: Board, edit today: Day, step: Step) {
  match step {
    :wait(days) => today += days
    :drag_on(place) => drag(edit board, place, 1, today)
    :drag_back(place) => drag(edit board, place, -1, today)
    :mark(place, is_ready) =>
      board.change_container(board.containers[place].id, it => it.mark(is_ready))
    :expect_in(place, days) => if Depot.holding(board.containers[place].journey) is not none {
      board.change_container(board.containers[place].id, it => {
        it.mark(false)
        it.expect_on(today + days)
      })
    }
    :put_last(place) => board.place(board.containers[place].id, none)
    :send(place) => if Depot.holding(board.containers[place].journey) is some(depot) {
      // The page offers Send for a container that's a choice, when the plan's first truck is
      // today's.
      id = board.containers[place].id
      advice = Advice.of(board, depot, today)
      if advice.plan.first()?.day == today
          and advice.comparison.choices.any(it => advice.taken(it).id == id) {
        board.send(depot, id, today)
      }
    }
    :send_all(depot) => {
      // Following the advice is what the projections took for granted.
      before = bills_of(board, today).map(bill => bill.projected())
      leaving = Advice.of(board, depot, today).plan.filter(it => it.day == today)
      board.send_all(depot, leaving.map(it => it.container.id), today)
      expect bills_of(board, today).map(bill => bill.projected()) == before
    }
    :set_time(stage, days) => board.times[min(4, stage)] = days
    :set_trucks(depot, wait, gap) => board.set_trucks(depot, Trucks {
      ..board.trucks[Int(depot)],
      first_day: today + wait,
      gap: gap + 1,
    })
    :book(depot, days, count) => {
      var changed = copy board.trucks[Int(depot)]
      changed.booked[today + days] = 1 + count % 3
      board.set_trucks(depot, changed)
    }
    :grant(place, charge, days) => {
      container = board.containers[place]
      charges = board.contract_of(container).charges
      charge_id = charges[charge % charges.size].id
      board.change_container(container.id, it => {
        _ = it.extra_days.swap_remove(charge_id)
        if days > 0 { it.extra_days[charge_id] = days }
      })
    }
    :bill(place, ago, days, tens) => {
      container = board.containers[place]
      charge_id = board.contract_of(container).charges[days % 2].id
      line = Line { from: today - ago, to: today - ago + days, rate: tens * 1000 }
      board.save_invoice(container.id, Invoice {
        id: unsaved,
        reference: "",
        charge_id,
        lines: [line],
      })
    }
  }
}

fn plain_charges(board: Board, container: Container) -> List<Charge> {
  board.contracts.filter(it => it.id == container.contract_id).flat_map(it => it.charges)
}

// Walks the calendar with a clock that the contract's two events switch on and off. The first
// days that the contract would charge for are let off, one for each extra free day.
fn plain_cost(
  board: Board,
  container: Container,
  charge_id: Int,
  events: [Int],
  through: Int,
) -> Int {
  charge = plain_charges(board, container).first_where(it => it.id == charge_id)
    else panic("it's on the contract")
  var cost = 0, clock = 0, is_running = false
  var extra_left: Int = container.extra_days.get(charge_id) else 0
  for day in events[0]..=through {
    is_start = events.get(Int(charge.starts)) == day
    if is_start { is_running = true }
    if is_running and (charge.counts_start_day or not is_start) {
      clock += 1
      if charge.tariff.bands.filter(band => band.first_day <= clock).last() is some(band) {
        if extra_left > 0 { extra_left -= 1 } else { cost += band.rate }
      }
    }

    if events.get(Int(charge.stops)) == day { is_running = false }
  }

  cost
}

fn recorded(container: Container) -> List<Int> { container.journey.days.map(day => Int(day)) }

fn plain_bill(board: Board, container: Container, events: [Int], through: Int) -> Int {
  plain_charges(board, container).sum(it => plain_cost(board, container, it.id, events, through))
}

fn plain_final_bill(board: Board, container: Container, next_move: Int) -> Int {
  var events = recorded(container)
  if events.size < 6 { events.push(next_move) }
  while events.size < 6 {
    events.push(events[events.size - 1] + board.times[events.size - 1])
  }

  plain_bill(board, container, events, events[5])
}

fn can_take(container: Container, day: Int, today: Day) -> Bool {
  container.is_ready or (day > today and container.expected_day is some(from) and day >= from)
}

// Where a walk along the calendar has got to: the booked trucks that have gone that day, and the
// day from which the regular one is free.
data Yard { day: Int, used: Int, regular: Int }

type Loads = List<(Container, Int)>

// Every plan within the rules, with each container's day. Those that take the first in the list
// sooner come first.
fn every_plan(waiting: [Container], depot: Trucks, take yard: Yard, today: Day) -> List<Loads> {
  if waiting.is_empty() { return [[]] }
  loop {
    has_load = waiting.any(it => can_take(it, yard.day, today))
    if has_load and yard.used < (depot.booked.get(yard.day) else 0) {
      yard.used += 1
      break
    }

    if has_load and yard.regular <= yard.day {
      yard.regular = yard.day + depot.gap
      break
    }

    (yard.day, yard.used) = (yard.day + 1, 0)
  }

  var plans = List<Loads>()
  for first in waiting.filter(it => can_take(it, yard.day, today)) {
    for rest in every_plan(waiting.filter(it => it.id != first.id), depot, yard, today) {
      plans.push([(first, yard.day)] + rest)
    }
  }

  plans
}

// Each truck's container, day and avoidable cost.
type Priced = List<(Int, Int, Int)>

fn cost_of(plan: Priced) -> Int { plan.sum(it => it.2) }

// The cheapest plan for each container that could go first, with the advised one first.
fn plain_choices(board: Board, depot: Depot, today: Day) -> List<Priced> {
  events = if depot == :mombasa { 1 } else { 4 }
  waiting = board.containers
    .filter(it => it.journey.days.size == events and (it.is_ready or it.expected_day is not none))
    .sorted_by(it => recorded(it)[events - 1])
  entered = board.trucks[Int(depot)]
  plans =
    every_plan(waiting, entered, Yard { day: today, used: 0, regular: entered.first_day }, today)
  priced = plans.map(plan => plan.map(((container, day)) => {
    soonest = plan.first_where(it => can_take(container, it.1, today)) else panic("it has a truck")
    (
      container.id,
      day,
      plain_final_bill(board, container, day) - plain_final_bill(board, container, soonest.1),
    )
  }))

  waiting
    .filter_map(first => priced.filter(plan => plan[0].0 == first.id).min_by(cost_of))
    .sorted_by(cost_of)
}

fn expect_plain_bills(board: Board, today: Day) {
  planned = Depot.all.flat_map(depot => plain_choices(board, depot, today).first() else [])
  for bill in bills_of(board, today) {
    container = bill.container
    events = recorded(container)
    expect bill.so_far() == plain_bill(board, container, events, today)
    expect bill.today() == bill.so_far() - plain_bill(board, container, events, today - 1)
    on_time = events[events.size - 1] + (board.times.get(events.size - 1) else 0)
    leaves =
      planned.first_where(it => it.0 == container.id).map(it => it.1) else max(today, on_time)
    expect bill.projected() == plain_final_bill(board, container, leaves)
  }
}

fn shown(plan: [Pickup]) -> Priced { plan.map(it => (it.container.id, Int(it.day), it.cost)) }

fn expect_plain_advice(board: Board, depot: Depot, today: Day) {
  plain = plain_choices(board, depot, today)
  advice = Advice.of(board, depot, today)
  plans = advice.comparison.choices.map(choice => advice.pickups(choice, board.times))
  expect plans.map(it => shown(it)) == plain
  expect advice.comparison.choices.map(choice => choice.cost) == plain.map(cost_of)
  expect plans.all(plan => plan.all(pickup => pickup.parts.sum(part => part.1) == pickup.cost))
  best: Priced = plain.first() else []
  first_day = best.filter(it => it.1 == best[0].1).map(it => it.0)
  expect shown(advice.plan) == best and advice.advised().map(it => it.id) == first_day
  next_best = plain.first_where(plan => not first_day.has(plan[0].0))
  expect advice.saving() == next_best.map(plan => cost_of(plan) - cost_of(best))
}

// However many invoices come for a charge, together they're passed for no more than it has run up.
fn expect_nothing_paid_twice(board: Board, today: Day) {
  var passed = Map<Int, Int>()
  for found in review.all(board, today) {
    (charge, check) = found.outcome else panic("no charge has been removed")
    passed.get_or_insert(charge.id, 0) += check.payable
    expect (passed.get(charge.id) else 0)
      <= plain_cost(board, found.container, charge.id, recorded(found.container), today)
  }
}

// An invoice's days are open for what they cost, less what any invoice for that charge has billed.
fn expect_plain_underbilling(board: Board, today: Day) {
  for found in review.all(board, today) {
    (charge, check) = found.outcome else panic("no charge has been removed")
    events = recorded(found.container)
    lines =
      found.container.invoices.filter(it => it.charge_id == charge.id).flat_map(it => it.lines)
    var open = 0
    for day in found.invoice.lines[0].from..=min(today, found.invoice.lines[0].to) {
      cost = plain_cost(board, found.container, charge.id, events, day)
        - plain_cost(board, found.container, charge.id, events, day - 1)
      open += max(0, cost - lines.filter(it => it.from <= day <= it.to).sum(it => it.rate))
    }

    expect check.underbilled == open
  }
}

test "a board's bills, advice and invoices agree with a plain model" (
  contracts: [[Terms; 2]; 6],
  stays: [Few; 6],
  steps: Steps,
) {
  var today: Day = default_today
  var board = first_board(contracts, stays, today)
  for step in steps { take_step(edit board, edit today, step) }

  expect_plain_bills(board, today)
  for depot in Depot.all { expect_plain_advice(board, depot, today) }

  expect_nothing_paid_twice(board, today)
  expect_plain_underbilling(board, today)
  expect Board.from_backup(json.encode(board)) == board
}

test "extra free days raise nothing, change no other charge, and leave no trace when removed" (
  contracts: [[Terms; 2]; 6],
  stays: [Few; 6],
  steps: Steps,
  granted: (Few, Few, Few),
) {
  var today: Day = default_today
  var before = first_board(contracts, stays, today)
  (place, charge, days) = granted
  for step in steps + [:bill(place, 5, 4 + charge % 2, 2), :grant(place, charge, 0)] {
    take_step(edit before, edit today, step)
  }

  var after = copy before
  take_step(edit after, edit today, :grant(place, charge, days))
  (bills, old_bills) = (bills_of(after, today), bills_of(before, today))
  for at, bill in bills {
    for which, entry in bill.entries {
      was = old_bills[at].entries[which]
      expect entry.so_far <= was.so_far
      if (at, which) != (place, charge % 2) {
        expect (entry.today, entry.so_far, entry.status) == (was.today, was.so_far, was.status)
        expect entry == was or bill.truck_day != old_bills[at].truck_day
      }
    }
  }

  old_reviews = review.all(before, today)
  for at, found in review.all(after, today) {
    (some((_, check)), some((_, was))) =
      (found.outcome, old_reviews[at].outcome) else panic("no charge has been removed")
    expect check.payable <= was.payable
  }

  take_step(edit after, edit today, :grant(place, charge, 0))
  expect after == before
}

// Generated steps seldom crowd one depot with bookings and expected days, so this does.
test "a crowded port's plan and projections agree with the model" (
  terms: [Terms; 2],
  drawn: [(Bool, Few, Few?, Few); 5],
  bookings: [(Few, Few); 2],
  regular: (Few, Few),
  later: Few,
) {
  set_time_limit(120s)
  var today: Day = default_today, board = Board()
  contracts = [0, 1].map(at => Contract {
    id: at + 1,
    name: "",
    charges: [charge_on(Terms { ..terms[at], starts: 0 })],
  })

  var steps: List<Step> = [:set_trucks(:mombasa, regular.0, regular.1)]
  for at, (is_first_contract, stay, expected_in, extra_days) in drawn {
    contract = contracts[if is_first_contract { 0 } else { 1 }]
    add_trip(edit board, trip("{at}", [today - stay], contract: contract, is_ready: true))
    steps.push(:grant(at, 0, extra_days))
    if expected_in is some(days) { steps.push(:expect_in(at, days)) }
  }

  for (days, count) in bookings { steps.push(:book(:mombasa, days, count)) }

  for step in steps + [:wait(later / 2)] { take_step(edit board, edit today, step) }

  expect_plain_advice(board, :mombasa, today)
  expect_plain_bills(board, today)
  take_step(edit board, edit today, :send_all(:mombasa))
}

test "what may yet be invoiced agrees with the model when invoices share their days" (
  drawn: [(Few, Few, Few); 3],
  extra_days: Few,
) {
  var board = board_with([trip("A1", [december(1)])]), today: Day = december(10)
  take_step(edit board, edit today, :grant(0, 0, extra_days))
  for (from, more, tens) in drawn {
    board.save_invoice(
      board.containers[0].id,
      invoice_for("P", 3 + from, 3 + from + more, tens * 10),
    )
  }

  expect_plain_underbilling(board, today)
}

test "the longest stay at the highest rate is priced like any other" {
  var board = Board()
  board.times = List.filled(5, max_stage_days)
  board.set_trucks(:mombasa, Trucks { first_day: latest_day, gap: max_gap })
  contract = round_trip_fee([(1, max_rate / 100)])
  for landed in [latest_day, earliest_day] {
    add_trip(edit board, trip("{landed}", [landed], contract: contract, is_ready: true))
  }

  expect_plain_bills(board, latest_day)
  expect_plain_advice(board, :mombasa, latest_day)
}
