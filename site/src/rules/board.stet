// Everything that the dispatcher has entered. This is the one value that's saved.
import json { Json }
import ./charge { Charge }
import ./container_number
import ./dispatch { Depot }
import ./invoice { Invoice, asked_on }
import ./journey { Day, Journey, TravelTimes, event_count }
import ./trucks { Trucks, max_gap }

// The first day of the year 2000, and the last of 2099. Any other date is taken for a slip.
pub const earliest_day: Day = 10_957
pub const latest_day: Day = 47_481

pub type ExpectedDay = Day where earliest_day <= it <= latest_day

// The id of something from a form, until the board gives it one of its own.
pub const unsaved = 0

pub type ExtraDays = Int where 1 <= it <= 90

// A contract's own free days leave room in a band's `first_day` for a trip's extra ones.
pub data Contract { key id: Int, name: Text, charges: List<Charge> }
  where charges.all(charge => charge.tariff.free_days() < u16.max_value())

// `is_ready` says that a truck could take the container from the last depot that it reached:
// customs have released it, or it has been emptied. Only one that's waiting for that at a depot can
// have an `expected_day` for it. `extra_days` has the free days that this trip has been granted on
// top of its contract's, by the id of their charge.
pub data Container {
  key id: Int,
  number: Text,
  cargo: Text,
  contract_id: Int,
  journey: Journey,
  is_ready: Bool = false,
  expected_day: ExpectedDay? = none,
  extra_days: Map<Int, ExtraDays> = Map(),
  invoices: List<Invoice> = [],
}
  where earliest_day <= journey.days[0]
    and journey.latest_day() <= latest_day
    and (expected_day is none or (not is_ready and Depot.holding(journey) is not none))

// `trucks` has an entry for each depot. No field has a default, or any JSON object at all would
// read as an empty board.
pub type Board {
  pub readonly contracts: List<Contract>,
  pub readonly containers: List<Container>,
  pub times: TravelTimes,
  pub readonly trucks: [Trucks; 2],
  pub is_sample: Bool,
  last_id: u32,
}
  // No container is ever left without the contract that prices it.
  // allow(slow-guard): a haulier has only a handful of contracts.
  claim every container in @containers {
    any contract in @contracts { contract.id == container.contract_id }
  }
  // No extra free days outlive their charge, to be found again by a later one.
  // allow(slow-guard): a contract has only a handful of charges.
  claim every container in @containers { has_charges_for(@contracts, container) }

pub Board is Json

fn Contract.has_charge(self, id: Int) -> Bool { @charges.any(charge => charge.id == id) }

// Whether each of a container's extra free days is on a charge of its contract.
fn has_charges_for(contracts: [Contract], container: Container) -> Bool {
  container.extra_days.all((charge_id, _) => {
    contracts.first_where(it => it.id == container.contract_id)?.has_charge(charge_id) else false
  })
}

// Another tab can change or remove what a form in this one is still showing. `already_out` has the
// trip that's in the way.
pub type Refusal =
  | no_container
  | no_contract
  | no_charge
  | contract_in_use
  | already_out(Journey)
  | not_ready
  | not_held
  | no_truck
  | out_of_date
  | changed_meanwhile

// A form saves all of its fields, so it may only replace what it was opened with.
pub fn check_unchanged<T: Equal>(now: T, opened_with: T) {
  if now != opened_with { fail Refusal.out_of_date }
}

pub fn Board.new() -> Board {
  Board {
    contracts: [],
    containers: [],
    times: [4, 2, 1, 3, 4],
    trucks: [Trucks { first_day: earliest_day, gap: 2 }; 2],
    is_sample: false,
    last_id: unsaved,
  }
}

// A file may have been edited by hand, so this also checks what the types can't.
pub fn Board.from_backup(text: Str) -> Board? {
  var board = try json.try_decode<Board>(text)
  is_sound = are_ids(board.contracts.map(contract => contract.id))
    and board.contracts.all(contract => are_ids(contract.charges.map(charge => charge.id)))
    and are_ids(board.containers.map(container => container.id))
    and are_ids(board.containers.flat_map(it => it.invoices.map(invoice => invoice.id)))
    and board.trucks.all(trucks => trucks.first_day <= latest_day + max_gap)
  if not is_sound { return none }
  board.reserve(
    board.contracts.flat_map(it => it.ids()) + board.containers.flat_map(it => it.ids())
  )
  board
}

fn are_ids(ids: [Int]) -> Bool {
  Set.of(ids).size == ids.size and ids.all(id => unsaved < id <= u32.max_value())
}

fn Contract.ids(self) -> List<Int> { [@id] + @charges.map(charge => charge.id) }

fn Container.ids(self) -> List<Int> { [@id] + @invoices.map(invoice => invoice.id) }

// A form can outlive an Undo or another tab's clearing of the board, and then it brings ids that
// the board has no record of giving out. They mustn't be given out again.
fn Board.reserve(edit self, ids: [Int]) { @last_id = u32(max(@last_id, ids.max() else unsaved)) }

fn Board.id_for(edit self, id: Int) -> Int {
  if id != unsaved { return id }
  @last_id += 1
  @last_id
}

pub fn Board.contract(self, id: Int) -> read Contract? {
  @contracts.first_where(contract => contract.id == id)
}

pub fn Board.container(self, id: Int) -> read Container? {
  @containers.first_where(container => container.id == id)
}

// An invoice, with the id of the container that has it.
pub fn Board.invoice(self, id: Int) -> (Int, Invoice)? {
  for container in @containers {
    if container.invoices.first_where(it => it.id == id) is some(found) {
      return (container.id, found)
    }
  }

  none
}

pub fn Board.contract_of(self, container: Container) -> read Contract {
  claim @contracts.has(result) and result.id == container.contract_id

  @contract(container.contract_id) else panic("every container has a contract")
}

pub fn Container.extra_days_on(self, charge_id: Int) -> Size { @extra_days.get(charge_id) else 0 }

// The charges that price a trip, which are its contract's with its own extra free days.
pub fn Board.charges_of(self, container: Container) -> List<Charge> {
  // Each charge gets the days that were granted on it to this trip, and no others.
  spec terms = @contract_of(container).charges
  claim result.size == terms.size and every at, charge in terms {
    result[at]
      == (if container.extra_days.get(charge.id) is some(days) {
        charge.with_extra(days)
      } else {
        charge
      })
  }

  @contract_of(container).charges.map(it => it.with_extra(container.extra_days_on(it.id)))
}

pub fn Board.users_of(self, contract_id: Int) -> Int {
  @containers.count(container => container.contract_id == contract_id)
}

// Adds a contract, or replaces the one that has its id, and returns that id.
pub fn Board.save_contract(edit self, take contract: Contract) -> ignorable Int {
  // A new contract never takes another's place, which would price that one's containers again.
  claim if (old contract).id == unsaved {
    every other in old @contracts { other.id != result }
  } else {
    result == (old contract).id
  }

  claim every at, other in old @contracts { other.id == result or @contracts.get(at) == other }
  claim identical(self, Board {
    ..old self,
    contracts: @contracts,
    containers: @containers,
    last_id: @last_id,
  })

  // A container only loses its extra free days on a charge that has left its own contract.
  claim @containers.size == (old @containers).size and every at, before in old @containers {
    @containers[at] == Container { ..before, extra_days: @containers[at].extra_days }
      and every charge_id: Int {
        spec is_kept = before.contract_id != result
          or (@contract(result) is some(saved) and saved.charges.any(it => it.id == charge_id))
        @containers[at].extra_days.get(charge_id)
          == (if is_kept { before.extra_days.get(charge_id) } else { none })
      }
  }

  // It's saved on the terms that were entered.
  claim @contract(result) is some(saved)
    and saved.name == (old contract).name
    and saved.charges.size == (old contract).charges.size
    and every at, charge in saved.charges {
      charge == Charge { ..(old contract).charges[at], id: charge.id }
    }

  @reserve(@contracts.flat_map(other => other.ids()) + contract.ids())
  id = @id_for(contract.id)
  contract.id = id
  for edit charge in contract.charges { charge.id = @id_for(charge.id) }

  for edit container in @containers { container.drop_lost_days(contract) }

  match @contracts.find_where(other => other.id == contract.id) {
    some(at) => @contracts[at] = contract
    none => @contracts.push(contract)
  }

  id
}

// Drops the extra free days of any charge that has left the container's contract.
fn Container.drop_lost_days(edit self, changed: Contract) {
  claim identical(self, Container { ..old self, extra_days: @extra_days })
  claim every charge_id: Int {
    spec is_kept = @contract_id != changed.id or changed.has_charge(charge_id)
    @extra_days.get(charge_id) == (if is_kept { (old @extra_days).get(charge_id) } else { none })
  }

  if @contract_id == changed.id {
    @extra_days.retain((charge_id, _) => changed.has_charge(charge_id))
  }
}

pub fn Board.remove_contract(edit self, id: Int) {
  claim fails == (@users_of(id) > 0)
  claim if fails {
    identical(self, old self)
  } else {
    identical(self, Board { ..old self, contracts: (old @contracts).filter(it => it.id != id) })
  }

  if @containers.any(container => container.contract_id == id) { fail Refusal.contract_in_use }
  @contracts.retain(contract => contract.id != id)
}

spec fn Board.open_trips(self, number: Text) -> Int {
  @containers.count(
    it => container_number.identity(it.number) == number and it.journey.days.size < event_count
  )
}

// A trip takes up every day from its landing to its return. An open trip has no last day.
spec fn Container.takes_up(self, day: Day) -> Bool {
  @journey.days[0] <= day and day <= (@journey.days.get(event_count - 1) else day)
}

// Whether these are trips of one container, and both take up this day.
pub spec fn share_day(one: Container, other: Container, day: Day) -> Bool {
  container_number.identity(one.number) == container_number.identity(other.number)
    and one.takes_up(day)
    and other.takes_up(day)
}

// Any day that two trips share, the trips in those places shared before.
spec fn has_no_new_shared_day(now: [Container], before: [Container]) -> Bool {
  every at, one in now {
    every other_at, other in now {
      at == other_at or every day: Day {
        if share_day(one, other, day) {
          max(at, other_at) < before.size and share_day(before[at], before[other_at], day)
        }
      }
    }
  }
}

// An open trip runs on past any date that can be recorded.
fn Container.last_day(self) -> Day { @journey.day_of(:returned) else (latest_day + 1) }

// The first and last days that two trips of one container have in common.
fn Container.shared_days(self, other: Container) -> (Day, Day)? {
  (first, last) = (max(@journey.days[0], other.journey.days[0]), min(@last_day(), other.last_day()))
  if first > last or container_number.identity(@number) != container_number.identity(other.number) {
    return none
  }

  (first, last)
}

// The same container's other trips that have a day in common with this one. No change can add to
// them, but a board that an older page saved may have some.
pub fn Board.overlapping(self, trip: Container) -> List<Journey> {
  claim result.is_empty() == (every other in @containers {
    other.id == trip.id or every day: Day { not share_day(trip, other, day) }
  })

  @containers
    .filter(other => other.id != trip.id and trip.shared_days(other) is not none)
    .map(other => other.journey)
}

pub fn Container.has_a_day_of(self, invoice: Invoice) -> Bool {
  claim result == (any day: Day { asked_on(invoice.lines, day) > 0 and @takes_up(day) })

  invoice.billed_days().any(day => @journey.days[0] <= day <= (@journey.day_of(:returned) else day))
}

// A trip with which this one would share a day that it doesn't yet, if it were saved. Its own saved
// version never counts, since that already shares all of its days with itself.
pub fn Board.clash_with(self, trip: Container) -> read Container? {
  spec saved = if trip.id == unsaved { none } else { @container(trip.id) }
  claim if result is some(other) {
    @containers.has(other) and any day: Day {
      share_day(trip, other, day) and not (saved is some(it) and share_day(it, other, day))
    }
  }

  claim if result is none {
    every other in @containers {
      every day: Day {
        if share_day(trip, other, day) { saved is some(it) and share_day(it, other, day) }
      }
    }
  }

  own = if trip.id == unsaved { none } else { @container(trip.id) }
  @containers.first_where(other => {
    (first, last) = trip.shared_days(other) else return false
    not (own?.shared_days(other) is some((from, to)) and from <= first and last <= to)
  })
}

// Adds a container, or replaces the one that has its id.
pub fn Board.save_container(edit self, take container: Container) {
  spec entered = old container
  claim fails
    == ((old self).contract(entered.contract_id) is none
      or not has_charges_for(old @contracts, entered)
      or (old self).clash_with(entered) is not none)
  claim if fails { identical(self, old self) }
  claim identical(self, Board { ..old self, containers: @containers, last_id: @last_id })

  // A new container never takes another's place, and a changed one takes only its own.
  claim every at, other in old @containers {
    (entered.id != unsaved and other.id == entered.id) or @containers.get(at) == other
  }

  claim if succeeds {
    any saved in @containers {
      saved == Container { ..entered, id: saved.id, invoices: saved.invoices }
        and (saved.id == entered.id or entered.id == unsaved)
    }
  }

  claim has_no_new_shared_day(@containers, old @containers)

  // No container is put on a second open trip. A board that was saved with two can keep them.
  claim every number: Text { @open_trips(number) <= max(1, (old self).open_trips(number)) }

  if @contract(container.contract_id) is none { fail Refusal.no_contract }
  if not has_charges_for(@contracts, container) { fail Refusal.no_charge }
  if @clash_with(container) is some(other) { fail Refusal.already_out(other.journey) }

  // Two open trips would share the day after the last that can be recorded.
  prove every other in @containers {
    if share_day(entered, other, latest_day + 1) {
      entered.id != unsaved
        and @container(entered.id) is some(own)
        and share_day(own, other, latest_day + 1)
    }
  }

  @reserve(@containers.flat_map(other => other.ids()) + container.ids())
  container.id = @id_for(container.id)
  for edit invoice in container.invoices { invoice.id = @id_for(invoice.id) }

  match @containers.find_where(other => other.id == container.id) {
    some(at) => @containers[at] = container
    none => @containers.push(container)
  }
}

pub fn Board.change_container(edit self, id: Int, change: fn(edit Container) fails Refusal) {
  claim has_no_new_shared_day(@containers, old @containers)

  var container: Container = @container(id) else fail Refusal.no_container
  change(edit container)
  @save_container(container)
}

pub fn Board.remove_container(edit self, id: Int) {
  claim identical(self, Board {
    ..old self,
    containers: (old @containers).filter(it => it.id != id),
  })

  @containers.retain(it => it.id != id)
}

// Adds an invoice, or replaces the one that has its id, even if another container had that.
pub fn Board.save_invoice(edit self, container_id: Int, invoice: Invoice) {
  var container: Container = @container(container_id) else fail Refusal.no_container
  match container.invoices.find_where(other => other.id == invoice.id) {
    some(at) => container.invoices[at] = invoice
    none => container.invoices.push(invoice)
  }

  @remove_invoice(invoice.id)
  @save_container(container)
}

pub fn Board.remove_invoice(edit self, id: Int) {
  claim identical(self, Board { ..old self, containers: @containers })
  claim @containers.size == (old @containers).size and every at, before in old @containers {
    @containers[at] == Container { ..before, invoices: before.invoices.filter(it => it.id != id) }
  }

  for edit container in @containers { container.invoices.retain(invoice => invoice.id != id) }
}

// Puts a container just before another in the list, or last.
pub fn Board.place(edit self, id: Int, before: Int?) {
  claim is_permutation(@containers, old @containers)

  container = @containers.remove(@containers.find_where(it => it.id == id) else return)
  @containers.insert(@containers.find_where(it => it.id == before) else @containers.size, container)
}

// A container keeps its mark after it leaves a depot, in case that move is taken back. The mark
// says nothing of the other depot, so it's cleared when the arrival at Kampala is recorded or taken
// back.
pub fn Container.record(edit self, take journey: Journey) {
  claim identical(self, Container {
    ..old self,
    journey: old journey,
    is_ready: @is_ready,
    expected_day: @expected_day,
  })

  spec kampala = Int(Depot.kampala.arrival)
  spec is_same_depot = ((old journey).days.size > kampala) == ((old @journey).days.size > kampala)
  claim @is_ready == (old @is_ready and is_same_depot)

  // Only the dispatcher says that a container is ready. No move does.
  claim if @is_ready { old @is_ready }

  // A corrected date keeps the expected day, and a move to another stage clears it.
  spec is_same_stage = (old journey).days.size == (old @journey).days.size
  claim @expected_day == (if is_same_stage { old @expected_day } else { none })

  if journey.latest() != @journey.latest() { @expected_day = none }
  if Depot.last_reached(journey) != Depot.last_reached(@journey) { @is_ready = false }
  @journey = journey
}

// Extra free days go with the old contract, even if the new one is a duplicate, whose charges have
// the same ids.
pub fn Container.put_on(edit self, contract_id: Int) {
  claim self == Container { ..old self, contract_id, extra_days: @extra_days }
  claim if contract_id == old @contract_id {
    @extra_days == old @extra_days
  } else {
    @extra_days.is_empty()
  }

  if contract_id != @contract_id { @extra_days.clear() }
  @contract_id = contract_id
}

pub fn Container.mark(edit self, is_ready: Bool) {
  spec expected_day = if is_ready { none } else { old @expected_day }
  claim self == Container { ..old self, is_ready, expected_day }

  if is_ready { @expected_day = none }
  @is_ready = is_ready
}

// Sets or removes the day when a container is expected to be released or emptied.
pub fn Container.expect_on(edit self, expected_day: ExpectedDay?) {
  claim fails == (old @is_ready or Depot.holding(old @journey) is none)
  claim self == (if fails { old self } else { Container { ..old self, expected_day } })

  if @is_ready or Depot.holding(@journey) is none { fail Refusal.not_held }
  @expected_day = expected_day
}

pub fn Board.set_trucks(edit self, depot: Depot, trucks: Trucks) {
  claim every other: Depot {
    @trucks[Int(other)] == (if other == depot { trucks } else { (old self).trucks[Int(other)] })
  }

  @trucks[Int(depot)] = trucks
}

// Puts a container on one of today's trucks, which uses that truck up.
pub fn Board.send(edit self, depot: Depot, id: Int, today: Day) {
  spec before = (old self).container(id)
  spec trucks_before = (old self).trucks[Int(depot)]
  claim succeeds
    == (before is some(it)
      and it.is_ready
      and it.journey.latest() == depot.arrival
      and (trucks_before.booked.has(today) or trucks_before.first_day <= today))
  claim if fails { identical(self, old self) }

  claim if succeeds { @trucks[Int(depot)].has_one_less_than(trucks_before, today) }
  claim every other: Depot {
    other == depot or @trucks[Int(other)] == (old self).trucks[Int(other)]
  }

  // The container leaves today, and nothing else on the board changes.
  claim if succeeds and before is some(it) {
    @container(id) is some(sent)
      and sent.journey.latest() == depot.departure
      and sent.journey == it.journey.moved_to(depot.departure, today)
      and identical(sent, Container { ..it, journey: sent.journey })
  }

  claim @containers.size == (old self).containers.size
    and every at, other in (old self).containers {
      other.id == id or identical(@containers[at], other)
    }

  claim identical(self, Board { ..old self, containers: @containers, trucks: @trucks })
  claim has_no_new_shared_day(@containers, old @containers)

  at = @containers.find_where(it => it.id == id) else fail Refusal.no_container
  journey = @containers[at].journey
  if not @containers[at].is_ready or journey.latest() != depot.arrival { fail Refusal.not_ready }
  if not @trucks[Int(depot)].has_one_on(today) { fail Refusal.no_truck }
  @containers[at].record(
    journey.moved_to(depot.departure, today) else panic("that's its next stage")
  )
  @trucks[Int(depot)].use_one(today)
}

spec fn Board.has_sent(self, before: Board, depot: Depot, id: Int, today: Day) -> Bool {
  before.container(id) is some(it)
    and it.is_ready
    and it.journey.latest() == depot.arrival
    and @container(id)?.journey == it.journey.moved_to(depot.departure, today)
}

// Sends each of these containers in turn, or none of them.
pub fn Board.send_all(edit self, depot: Depot, ids: [Int], today: Day) {
  claim if fails { identical(self, old self) }

  // Each was ready here and leaves today, and no other container changes.
  claim if succeeds {
    every id in ids { @has_sent(old self, depot, id, today) }
  }

  claim @containers.size == (old self).containers.size
    and every at, other in (old self).containers { ids.has(other.id) or @containers[at] == other }

  // Each uses up one of today's trucks.
  spec trucks_before = (old self).trucks[Int(depot)]
  claim if succeeds {
    ids.size + @trucks[Int(depot)].count_on(today) == trucks_before.count_on(today)
  }

  claim has_no_new_shared_day(@containers, old @containers)

  var sent = copy self
  for done, id in ids {
    invariant every gone in ids[..done] { sent.has_sent(self, depot, gone, today) }
    invariant sent.containers.size == @containers.size and every at, other in @containers {
      sent.containers[at].id == other.id
        and (ids[..done].has(other.id) or identical(sent.containers[at], other))
    }

    invariant done + sent.trucks[Int(depot)].count_on(today) == trucks_before.count_on(today)
    invariant has_no_new_shared_day(sent.containers, @containers)

    sent.send(depot, id, today)
  }

  self = sent
}
