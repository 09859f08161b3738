// Builds whole boards from generated steps, and compares what the page would show with a slow model
// that's written from the brief. Claims only cover calls that return, and this shows that they do.
import json
import ../december { board_with, december, invoice_for }
import ./advice { Advice }
import ./bill { Bill }
import ./board { Board, Container, Contract, earliest_day, latest_day, unsaved }
import ./charge { Charge, between }
import ./dispatch { Depot }
import ./invoice { Invoice, Line }
import ./journey { Day, Event, max_stage_days, on_days }
import ./review
import ./sample
import ./tariff { max_rate }
import ./trucks { Trucks, max_gap }

type Few = Int where 0 <= it <= 5

data Terms { starts: Few, stops: Few, counts_start_day: Bool, free: Few, low_days: Few, rise: Few }

// A step names a container by its place on the board, so that steps often meet at the same one.
type Step =
  | wait(Few)
  | drag_on(Few)
  | drag_back(Few)
  | mark_ready(Few)
  | send(Few)
  | set_time(Few, Few)
  | set_trucks(Depot, Few, Few)
  | bill(Few, ago: Few, days: Few, tens: Few)

type Steps = List<Step> where it.size <= 30

fn charge_on(terms: Terms) -> Charge {
  starts = min(4, min(terms.starts, terms.stops))
  stops = max(starts + 1, max(terms.starts, terms.stops))
  bands: List<(u16, Int)> = [
    (u16(terms.free + 1), 10),
    (u16(terms.free + terms.low_days + 2), 10 + terms.rise * 7),
  ]
  Charge {
    ..between(Event.all[starts], Event.all[stops], bands),
    id: unsaved,
    counts_start_day: terms.counts_start_day,
  }
}

// Three containers start at Mombasa and three at Kampala, each with a contract of its own.
fn first_board(contracts: [[Terms; 2]], stays: [Few], today: Day) -> Board {
  var board = Board()
  for at, terms in contracts {
    contract_id =
      board.save_contract(Contract { id: unsaved, name: "", charges: terms.map(charge_on) })
    arrived = today - stays[at]
    journey =
      on_days(if at < 3 { [arrived] } else { [today - 9 - at, today - 7, today - 6, arrived] })
    board.save_container(Container {
      id: unsaved,
      number: "{at}",
      cargo: "",
      contract_id,
      journey,
      is_ready: true,
    })
  }

  board
}

fn drag(edit board: Board, place: Int, stages: Int, today: Day) {
  container = board.containers[place]
  stage = Event.all.get(Int(container.journey.latest()) + stages) else return
  journey = container.journey.moved_to(stage, today) else panic("no stage is skipped")
  board.change_container(container.id, it => it.record(journey))
}

fn take_step(edit board: Board, edit today: Day, step: Step) {
  match step {
    :wait(days) => today += days
    :drag_on(place) => drag(edit board, place, 1, today)
    :drag_back(place) => drag(edit board, place, -1, today)
    :mark_ready(place) =>
      board.change_container(board.containers[place].id, it => it.is_ready = true)
    :send(place) => if Depot.holding(board.containers[place].journey) is some(depot) {
      // The page offers Send for a container in the queue, when the advice's truck is today's.
      id = board.containers[place].id
      advice = Advice.of(board, depot, today)
      if advice.plan.first()?.day == today and advice.queue.any(it => it.id == id) {
        board.send(depot, id, today)
      }
    }
    :set_time(stage, days) => board.times[min(4, stage)] = days
    :set_trucks(depot, wait, gap) =>
      board.set_trucks(depot, Trucks { first_day: today + wait, gap: gap + 1 })
    :bill(place, ago, days, tens) => {
      container = board.containers[place]
      charge_id = board.contract_of(container).charges[days % 2].id
      line = Line { from: today - ago, to: today - ago + days, rate: tens * 1000 }
      board.save_invoice(container.id, Invoice {
        id: unsaved,
        reference: "",
        charge_id,
        lines: [line],
      })
    }
  }
}

// Walks the calendar with a clock that the contract's two events switch on and off.
fn plain_cost(charge: Charge, events: [Int], through: Int) -> Int {
  var cost = 0, clock = 0, is_running = false
  for day in events[0]..=through {
    is_start = events.get(Int(charge.starts)) == day
    if is_start { is_running = true }
    if is_running and (charge.counts_start_day or not is_start) {
      clock += 1
      cost += charge.tariff.bands.filter(band => band.first_day <= clock).last()?.rate else 0
    }

    if events.get(Int(charge.stops)) == day { is_running = false }
  }

  cost
}

fn recorded(container: Container) -> List<Int> { container.journey.days.map(day => Int(day)) }

fn plain_bill(board: Board, container: Container, events: [Int], through: Int) -> Int {
  board.contracts
    .filter(contract => contract.id == container.contract_id)
    .sum(contract => contract.charges.sum(charge => plain_cost(charge, events, through)))
}

fn plain_final_bill(board: Board, container: Container, next_move: Int) -> Int {
  var events = recorded(container)
  if events.size < 6 { events.push(next_move) }
  while events.size < 6 {
    events.push(events[events.size - 1] + board.times[events.size - 1])
  }

  plain_bill(board, container, events, events[5])
}

// The least that these containers' whole bills can come to, trying every order.
fn least_bills(board: Board, waiting: [Container], day: Int, gap: Int) -> Int {
  waiting.map(first => bills_if_first(board, waiting, first, day, gap)).min() else 0
}

fn bills_if_first(board: Board, waiting: [Container], first: Container, day: Int, gap: Int) -> Int {
  others = waiting.filter(other => other.id != first.id)
  plain_final_bill(board, first, day) + least_bills(board, others, day + gap, gap)
}

fn expect_plain_bills(board: Board, today: Day) {
  for container in board.containers {
    bill = Bill.of(board, container, [], today)
    events = recorded(container)
    expect bill.so_far() == plain_bill(board, container, events, today)
    expect bill.today() == bill.so_far() - plain_bill(board, container, events, today - 1)
    on_time = events[events.size - 1] + (board.times.get(events.size - 1) else 0)
    expect bill.projected() == plain_final_bill(board, container, max(today, on_time))
  }
}

fn expect_plain_advice(board: Board, depot: Depot, today: Day) {
  events = if depot == :mombasa { 1 } else { 4 }
  waiting = board.containers.filter(it => it.is_ready and it.journey.days.size == events)
  trucks = board.trucks[Int(depot)]
  day = max(today, trucks.first_day)
  best = waiting.min_by(first => {
    (bills_if_first(board, waiting, first, day, trucks.gap), recorded(first)[events - 1])
  })

  advice = Advice.of(board, depot, today)
  expect advice.advised().first()?.id == best?.id
  unavoidable = waiting.sum(container => plain_final_bill(board, container, day))
  for choice in advice.comparison.choices {
    bills = bills_if_first(board, waiting, advice.taken(choice), day, trucks.gap)
    expect choice.cost == bills - unavoidable
    for pickup in advice.pickups(choice, board.times) {
      expect pickup.parts.sum(part => part.1) == pickup.cost
    }
  }
}

// However many invoices come for a charge, together they're passed for no more than it has run up.
fn expect_nothing_paid_twice(board: Board, today: Day) {
  var passed = Map<Int, Int>()
  for found in review.all(board, today) {
    (charge, check) = found.outcome else panic("no charge has been removed")
    passed.get_or_insert(charge.id, 0) += check.payable
    expect (passed.get(charge.id) else 0) <= plain_cost(charge, recorded(found.container), today)
  }
}

// An invoice's days are open for what they cost, less what any invoice for that charge has billed.
fn expect_plain_underbilling(board: Board, today: Day) {
  for found in review.all(board, today) {
    (charge, check) = found.outcome else panic("no charge has been removed")
    events = recorded(found.container)
    lines =
      found.container.invoices.filter(it => it.charge_id == charge.id).flat_map(it => it.lines)
    var open = 0
    for day in found.invoice.lines[0].from..=min(today, found.invoice.lines[0].to) {
      cost = plain_cost(charge, events, day) - plain_cost(charge, events, day - 1)
      open += max(0, cost - lines.filter(it => it.from <= day <= it.to).sum(it => it.rate))
    }

    expect check.underbilled == open
  }
}

test "a board's bills, advice and invoices agree with a plain model" (
  contracts: [[Terms; 2]; 6],
  stays: [Few; 6],
  steps: Steps,
) {
  var today: Day = 20_878
  var board = first_board(contracts, stays, today)
  for step in steps { take_step(edit board, edit today, step) }

  expect_plain_bills(board, today)
  for depot in Depot.all { expect_plain_advice(board, depot, today) }

  expect_nothing_paid_twice(board, today)
  expect_plain_underbilling(board, today)
  expect Board.from_backup(json.encode(board)) == board
}

test "what may yet be invoiced agrees with the model when invoices share their days" (
  drawn: [(Few, Few, Few); 3],
) {
  var board = board_with([("A1", [1])])
  for (from, more, tens) in drawn {
    board.save_invoice(
      board.containers[0].id,
      invoice_for("P", 3 + from, 3 + from + more, tens * 10),
    )
  }

  expect_plain_underbilling(board, december(10))
}

test "the longest stay at the highest rate is priced like any other" {
  var board = Board()
  board.times = List.filled(5, max_stage_days)
  board.set_trucks(:mombasa, Trucks { first_day: latest_day, gap: max_gap })
  charges: List<Charge> = [between(:landed, :returned, [(1, max_rate / 100)])]
  contract_id = board.save_contract(Contract { id: unsaved, name: "", charges })
  for landed in [latest_day, earliest_day] {
    journey = on_days([landed])
    board.save_container(Container {
      id: unsaved,
      number: "{landed}",
      cargo: "",
      contract_id,
      journey,
      is_ready: true,
    })
  }

  expect_plain_bills(board, latest_day)
  expect_plain_advice(board, :mombasa, latest_day)
}

// A trip of one of two containers. An open one is still in port.
data Trip { is_first_number: Bool, landed: Few, days: Few, is_open: Bool }

type Trips = List<Trip> where 1 <= it.size <= 4

fn Trip.number(self) -> Str {
  if @is_first_number { "A1" } else { "B2" }
}

fn Trip.dates(self) -> List<Int> {
  landed = 1 + 2 * @landed
  if @is_open { [landed] } else { List.filled(5, landed) + [landed + @days] }
}

// Each date in December on which a container is on two trips, with the places of those trips.
fn shared_dates(trips: [Trip]) -> List<(Int, Int, Int)> {
  var shared = List<(Int, Int, Int)>()
  for date in 1..=31 {
    for at, one in trips {
      for other_at, other in trips {
        are_out = [one.dates(), other.dates()].all(it => it[0] <= date <= (it.get(5) else 31))
        if at != other_at and one.number() == other.number() and are_out {
          shared.push((date, at, other_at))
        }
      }
    }
  }

  shared
}

test "a trip is refused just if it would share a new day, even on a board that has overlaps" (
  trips: Trips,
  place: Few,
  entered: Trip,
) {
  before = board_with(trips.map(trip => (trip.number(), trip.dates())))
  var wanted: List<Trip> = trips
  if place < trips.size { wanted[place] = entered } else { wanted.push(entered) }

  var board = copy before, is_refused = false
  board.save_container(Container {
    ..before.containers[0],
    id: before.containers.get(place)?.id else unsaved,
    number: entered.number(),
    journey: on_days(entered.dates().map(december)),
  }) catch _ {
    is_refused = true
  }

  expect is_refused == shared_dates(wanted).any(it => not shared_dates(trips).has(it))
  expect not is_refused or board == before
}

test "an invoice for nothing is fine to pay just if its trip overlaps no other" (trips: Trips) {
  var board = board_with(trips.map(trip => (trip.number(), trip.dates())))
  for id in board.containers.map(it => it.id) { board.save_invoice(id, invoice_for("P", 1, 1, 0)) }

  for at, found in review.all(board, december(40)).reversed() {
    expect found.is_fine_to_pay() == shared_dates(trips).all(shared => shared.1 != at)
  }
}

// Where each run of digits begins and ends.
fn numbers_in(text: Str) -> List<(Int, Int)> {
  var found = List<(Int, Int)>()
  for at, byte in text.bytes {
    if not byte.is_digit() { continue }
    if edit found.last() is some(run) and run.1 == at {
      run.1 += 1
    } else {
      found.push((at, at + 1))
    }
  }

  found
}

test "a backup with any one number edited is refused, or else can be priced, advised and checked" {
  set_time_limit(120s)
  today = 20_878
  text = json.encode(sample.board(today))
  edited = each("0", "-1", "47481", "2932896", "4294967295")
  for (from, to) in numbers_in(text) {
    board = Board.from_backup("{text[..from]}{edited}{text[to..]}") else continue
    expect board.containers.all(it => Bill.of(board, it, [], today).projected() >= 0)
    expect Depot.all.all(depot => not Advice.of(board, depot, today).advised().is_empty())
    expect review.all(board, today).size == 2
  }
}
