// Everything that the dispatcher has entered. This is the one value that's saved.
import json { Json }
import ./charge { Charge }
import ./container_number { Number }
import ./dispatch { Depot }
import ./invoice { Invoice, asked_on }
import ./journey { Day, Journey, TravelTimes, event_count }
import ./trucks { Trucks, max_gap }

part board/backup, board/ids, board/overlaps, board/sending, board/trip

// The first day of the year 2000, and the last of 2099. Any other date is taken for a slip.
pub const earliest_day: Day = 10_957
pub const latest_day: Day = 47_481

pub type ExpectedDay = Day where earliest_day <= it <= latest_day

pub type ExtraDays = Int where 1 <= it <= 90

// A contract's own free days leave room in a band's `first_day` for a trip's extra ones.
pub data Contract { key id: Int, name: Text, charges: List<Charge> }
  where charges.all(charge => charge.tariff.free_days() < u16.max_value())

// `is_ready` says that a truck could take the container from the last depot that it reached:
// customs have released it, or it has been emptied. Only one that's waiting for that at a depot can
// have an `expected_day` for it. `extra_days` has the free days that this trip has been granted on
// top of its contract's, by the id of their charge.
pub data Container {
  key id: Int,
  number: Text,
  cargo: Text,
  contract_id: Int,
  journey: Journey,
  is_ready: Bool = false,
  expected_day: ExpectedDay? = none,
  extra_days: Map<Int, ExtraDays> = Map(),
  invoices: List<Invoice> = [],
}
  where earliest_day <= journey.days[0]
    and journey.latest_day() <= latest_day
    and (expected_day is none or (not is_ready and Depot.holding(journey) is not none))

// `trucks` has an entry for each depot. No field has a default, or any JSON object at all would
// read as an empty board.
pub type Board {
  pub readonly contracts: List<Contract>,
  pub readonly containers: List<Container>,
  pub times: TravelTimes,
  pub readonly trucks: [Trucks; 2],
  pub is_sample: Bool,
  last_id: u32,
}
  // No container is ever left without the contract that prices it.
  // allow(slow-guard): a haulier has only a handful of contracts.
  claim every container in @containers {
    any contract in @contracts { contract.id == container.contract_id }
  }
  // No extra free days outlive their charge, to be found again by a later one.
  // allow(slow-guard): a contract has only a handful of charges.
  claim every container in @containers { has_charges_for(@contracts, container) }

pub Board is Json

fn Contract.has_charge(self, id: Int) -> Bool { @charges.any(charge => charge.id == id) }

// Whether each of a container's extra free days is on a charge of its contract.
fn has_charges_for(contracts: [Contract], container: Container) -> Bool {
  container.extra_days.all((charge_id, _) => {
    contracts.first_where(it => it.id == container.contract_id)?.has_charge(charge_id) else false
  })
}

// Another tab can change or remove what a form in this one is still showing. `overlaps` has the
// trip that's in the way.
pub type Refusal =
  | no_container
  | no_contract
  | no_charge
  | contract_in_use
  | overlaps(Journey)
  | not_ready
  | not_held
  | no_truck
  | out_of_date
  | changed_meanwhile

pub fn Board.new() -> Board {
  Board {
    contracts: [],
    containers: [],
    times: [4, 2, 1, 3, 4],
    trucks: [Trucks { first_day: earliest_day, gap: 2 }; 2],
    is_sample: false,
    last_id: unsaved,
  }
}

pub fn Board.contract(self, id: Int) -> read Contract? {
  @contracts.first_where(contract => contract.id == id)
}

pub fn Board.container(self, id: Int) -> read Container? {
  @containers.first_where(container => container.id == id)
}

// An invoice, with the id of the container that has it.
pub fn Board.invoice(self, id: Int) -> (Int, Invoice)? {
  for container in @containers {
    if container.invoices.first_where(it => it.id == id) is some(found) {
      return (container.id, found)
    }
  }

  none
}

pub fn Board.contract_of(self, container: Container) -> read Contract {
  claim @contracts.has(result) and result.id == container.contract_id

  @contract(container.contract_id) else panic("every container has a contract")
}

pub fn Container.extra_days_on(self, charge_id: Int) -> Size { @extra_days.get(charge_id) else 0 }

// The charges that price a trip, which are its contract's with its own extra free days.
pub fn Board.charges_of(self, container: Container) -> List<Charge> {
  // Each charge gets the days that were granted on it to this trip, and no others.
  spec terms = @contract_of(container).charges
  claim result.size == terms.size and every at, charge in terms {
    result[at]
      == (if container.extra_days.get(charge.id) is some(days) {
        charge.with_extra(days)
      } else {
        charge
      })
  }

  @contract_of(container).charges.map(it => it.with_extra(container.extra_days_on(it.id)))
}

pub fn Board.users_of(self, contract_id: Int) -> Int {
  @containers.count(container => container.contract_id == contract_id)
}

// Adds a contract, or replaces the one that has its id, and returns that id.
pub fn Board.save_contract(edit self, take contract: Contract) -> ignorable Int {
  // A new contract never takes another's place, which would price that one's containers again.
  claim if (old contract).id == unsaved {
    every other in old @contracts { other.id != result }
  } else {
    result == (old contract).id
  }

  claim every at, other in old @contracts { other.id == result or @contracts.get(at) == other }
  claim identical(self, Board {
    ..old self,
    contracts: @contracts,
    containers: @containers,
    last_id: @last_id,
  })

  // A container only loses its extra free days on a charge that has left its own contract.
  claim @containers.size == (old @containers).size and every at, before in old @containers {
    @containers[at] == Container { ..before, extra_days: @containers[at].extra_days }
      and every charge_id: Int {
        spec is_kept = before.contract_id != result
          or (@contract(result) is some(saved) and saved.charges.any(it => it.id == charge_id))
        @containers[at].extra_days.get(charge_id)
          == (if is_kept { before.extra_days.get(charge_id) } else { none })
      }
  }

  // It's saved on the terms that were entered.
  claim @contract(result) is some(saved)
    and saved.name == (old contract).name
    and saved.charges.size == (old contract).charges.size
    and every at, charge in saved.charges {
      charge == Charge { ..(old contract).charges[at], id: charge.id }
    }

  @reserve(@contracts.flat_map(other => other.ids()) + contract.ids())
  id = @id_for(contract.id)
  contract.id = id
  for edit charge in contract.charges { charge.id = @id_for(charge.id) }

  for edit container in @containers { container.drop_lost_days(contract) }

  match @contracts.find_where(other => other.id == contract.id) {
    some(at) => @contracts[at] = contract
    none => @contracts.push(contract)
  }

  id
}

pub fn Board.remove_contract(edit self, id: Int) {
  claim fails == (@users_of(id) > 0)
  claim if fails {
    identical(self, old self)
  } else {
    identical(self, Board { ..old self, contracts: (old @contracts).filter(it => it.id != id) })
  }

  if @containers.any(container => container.contract_id == id) { fail Refusal.contract_in_use }
  @contracts.retain(contract => contract.id != id)
}

// Adds a container, or replaces the one that has its id.
pub fn Board.save_container(edit self, take container: Container) {
  spec entered = old container
  claim fails
    == ((old self).contract(entered.contract_id) is none
      or not has_charges_for(old @contracts, entered)
      or (old self).clash_with(entered) is not none)
  claim if fails { identical(self, old self) }
  claim identical(self, Board { ..old self, containers: @containers, last_id: @last_id })

  // A new container never takes another's place, and a changed one takes only its own.
  claim every at, other in old @containers {
    (entered.id != unsaved and other.id == entered.id) or @containers.get(at) == other
  }

  claim if succeeds {
    any saved in @containers {
      saved == Container { ..entered, id: saved.id, invoices: saved.invoices }
        and (saved.id == entered.id or entered.id == unsaved)
    }
  }

  claim has_no_new_shared_day(@containers, old @containers)

  if @contract(container.contract_id) is none { fail Refusal.no_contract }
  if not has_charges_for(@contracts, container) { fail Refusal.no_charge }
  if @clash_with(container) is some(other) { fail Refusal.overlaps(other.journey) }

  @reserve(@containers.flat_map(other => other.ids()) + container.ids())
  container.id = @id_for(container.id)
  for edit invoice in container.invoices { invoice.id = @id_for(invoice.id) }

  match @containers.find_where(other => other.id == container.id) {
    some(at) => @containers[at] = container
    none => @containers.push(container)
  }
}

pub fn Board.change_container(edit self, id: Int, change: fn(edit Container) fails Refusal) {
  claim has_no_new_shared_day(@containers, old @containers)

  var container: Container = @container(id) else fail Refusal.no_container
  change(edit container)
  @save_container(container)
}

pub fn Board.remove_container(edit self, id: Int) {
  claim identical(self, Board {
    ..old self,
    containers: (old @containers).filter(it => it.id != id),
  })

  @containers.retain(it => it.id != id)
}

// Adds an invoice, or replaces the one that has its id, even if another container had that.
pub fn Board.save_invoice(edit self, container_id: Int, invoice: Invoice) {
  var container: Container = @container(container_id) else fail Refusal.no_container
  match container.invoices.find_where(other => other.id == invoice.id) {
    some(at) => container.invoices[at] = invoice
    none => container.invoices.push(invoice)
  }

  @remove_invoice(invoice.id)
  @save_container(container)
}

pub fn Board.remove_invoice(edit self, id: Int) {
  claim identical(self, Board { ..old self, containers: @containers })
  claim @containers.size == (old @containers).size and every at, before in old @containers {
    @containers[at] == Container { ..before, invoices: before.invoices.filter(it => it.id != id) }
  }

  for edit container in @containers { container.invoices.retain(invoice => invoice.id != id) }
}

// Puts a container just before another in the list, or last.
pub fn Board.place(edit self, id: Int, before: Int?) {
  claim is_permutation(@containers, old @containers)

  container = @containers.remove(@containers.find_where(it => it.id == id) else return)
  @containers.insert(@containers.find_where(it => it.id == before) else @containers.size, container)
}
