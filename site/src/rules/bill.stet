// What a container's charges stand at today, and what they're projected to come to.
import ./board { Board, Container }
import ./charge { Charge, Kind }
import ./journey { Day, Journey }
import ./tariff { Cents, never_falls }

// `days_left` counts the free days after today.
pub type Status = not_started | starts_tomorrow | free(days_left: Int) | running | stopped

pub data Entry { charge: Charge, status: Status, today: Cents, so_far: Cents, projected: Cents }

// `trip` is the container's journey, projected to its end.
pub data Bill { container: Container, contract: Text, trip: Journey, entries: List<Entry> }

pub fn Bill.of(board: Board, container: Container, today: Day) -> Bill {
  contract = board.contract_of(container)
  trip = container.journey.projected(today, board.times)
  entries = contract.charges.map(charge => entry(charge, container.journey, trip, today))
  Bill { container, contract: contract.name, trip, entries }
}

fn entry(charge: Charge, journey: Journey, trip: Journey, today: Day) -> Entry {
  require trip.is_over() and trip.days[..journey.days.size] == journey.days
  require trip.days[journey.days.size..].all(day => day >= today)

  // A projection never promises less than is already owed, and never changes a closed bill.
  claim result.projected >= result.so_far
  claim if journey.day_of(charge.stops) is some(stop) and stop <= today {
    result.projected == result.so_far
  }

  proof never_falls(charge.tariff, charge.days_through(journey, today), charge.final_days(trip))
  Entry {
    charge,
    status: status(charge, journey, today),
    today: charge.due_on(journey, today),
    so_far: charge.cost_through(journey, today),
    projected: charge.final_cost(trip),
  }
}

fn status(charge: Charge, journey: Journey, today: Day) -> Status {
  if journey.day_of(charge.starts) is none { return :not_started }
  if journey.day_of(charge.stops) is not none { return :stopped }
  days = charge.days_through(journey, today)
  if days == 0 and charge.tariff.free_days() == 0 { return :starts_tomorrow }
  if days <= charge.tariff.free_days() { :free(charge.tariff.free_days() - days) } else { :running }
}

pub fn Bill.today(self) -> Cents { @entries.sum(entry => entry.today) }

pub fn Bill.so_far(self) -> Cents { @entries.sum(entry => entry.so_far) }

pub fn Bill.projected(self) -> Cents { @entries.sum(entry => entry.projected) }

pub fn Bill.so_far_of(self, kind: Kind) -> Cents {
  @entries.sum(entry => if entry.charge.kind == kind { entry.so_far } else { 0 })
}
