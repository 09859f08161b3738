// What a container's charges stand at today, and what they're projected to come to.
import ./advice { Pickup }
import ./board { Board, Container }
import ./charge { Charge, Kind }
import ./dispatch { Waiting }
import ./journey { Day, Journey }
import ./tariff { Cents, never_falls }

// `days_left` counts the free days after today.
pub type Status = not_started | starts_tomorrow | free(days_left: Int) | running | stopped

pub data Entry { charge: Charge, status: Status, today: Cents, so_far: Cents, projected: Cents }

// `trip` is the container's journey, projected to its end. `truck_day` is when it's planned to
// leave the depot that it's at.
pub data Bill {
  container: Container,
  contract: Text,
  truck_day: Day?,
  trip: Journey,
  entries: List<Entry>,
}

// `plan` has the pickups that are advised, at either depot.
pub fn Bill.of(board: Board, container: Container, plan: [Pickup], today: Day) -> Bill {
  // It has each charge of the container's own contract, with the trip's extra free days.
  spec charges = board.charges_of(container)
  claim result.container == container and result.contract == board.contract_of(container).name
  claim result.entries.map(entry => entry.charge) == charges

  // A planned container is projected at its final bill on its truck, and any other by the board's
  // typical times alone.
  claim if result.truck_day is some(day) {
    spec waiting = Waiting { journey: container.journey, charges, ready_day: day }
    plan.any(pickup => pickup.container == container and pickup.day == day)
      and result.trip == container.journey.continued(day, board.times)
      and result.projected() == waiting.final_bill(day, board.times)
  } else {
    plan.all(pickup => pickup.container != container)
      and result.trip == container.journey.projected(today, board.times)
  }

  // Each figure is what the contract asks, day by day.
  claim every entry in result.entries {
    entry.today == entry.charge.owed_on(container.journey, today)
      and entry.so_far == entry.charge.owed_through(container.journey, today)
      and entry.projected == entry.charge.owed_through(result.trip, result.trip.latest_day())
      and entry.status == status(entry.charge, container.journey, today)
  }

  claim every entry in result.entries { 0 <= entry.today <= entry.so_far <= entry.projected }

  // The totals have each charge once.
  claim result.today() == charges.sum(charge => charge.owed_on(container.journey, today))
  claim result.so_far() == charges.sum(charge => charge.owed_through(container.journey, today))
  claim result.projected()
    == charges.sum(charge => charge.owed_through(result.trip, result.trip.latest_day()))

  contract = board.contract_of(container).name
  truck_day = plan.first_where(pickup => pickup.container == container)?.day
  trip = match truck_day {
    some(day) => container.journey.continued(day, board.times)
    none => container.journey.projected(today, board.times)
  }

  entries = board.charges_of(container).map(charge => entry(charge, container.journey, trip, today))
  Bill { container, contract, truck_day, trip, entries }
}

fn entry(charge: Charge, journey: Journey, trip: Journey, today: Day) -> Entry {
  require trip.is_over() and trip.days[..journey.days.size] == journey.days
  require trip.days[journey.days.size..].all(day => day >= today)

  // A projection never promises less than is already owed, and never changes a closed bill.
  claim result.projected >= result.so_far
  claim if journey.day_of(charge.stops) is some(stop) and stop <= today {
    result.projected == result.so_far
  }

  // The whole trip has at least the days that are on the clock today.
  proof never_falls(charge.tariff, charge.days_through(journey, today), charge.final_days(trip))
  Entry {
    charge,
    status: status(charge, journey, today),
    today: charge.due_on(journey, today),
    so_far: charge.cost_through(journey, today),
    projected: charge.final_cost(trip),
  }
}

fn status(charge: Charge, journey: Journey, today: Day) -> Status {
  // Only the contract's own two events start and stop a charge.
  claim (result == :not_started) == (journey.days.size <= Int(charge.starts))
  claim (result == :stopped) == (journey.days.size > Int(charge.stops))

  // No day that's promised as free is charged, and the rates begin on the day after the last.
  claim if result is :free(left) {
    left >= 0 and every day: Day {
      if day <= today + left { charge.owed_on(journey, day) == 0 }
    }
  }

  claim if result is :free(left) and journey.latest_day() <= today {
    every day: Day {
      if day == today + left + 1 { charge.owed_on(journey, day) == charge.tariff.bands[0].rate }
    }
  }

  if journey.day_of(charge.starts) is none { return :not_started }
  if journey.day_of(charge.stops) is not none { return :stopped }
  days = charge.days_through(journey, today)
  if days == 0 and charge.tariff.free_days() == 0 { return :starts_tomorrow }
  if days <= charge.tariff.free_days() { :free(charge.tariff.free_days() - days) } else { :running }
}

pub fn Bill.today(self) -> Cents { @entries.sum(entry => entry.today) }

pub fn Bill.so_far(self) -> Cents { @entries.sum(entry => entry.so_far) }

pub fn Bill.projected(self) -> Cents { @entries.sum(entry => entry.projected) }

pub fn Bill.so_far_of(self, kind: Kind) -> Cents {
  claim result == @entries.filter(entry => entry.charge.kind == kind).sum(entry => entry.so_far)

  @entries.sum(entry => if entry.charge.kind == kind { entry.so_far } else { 0 })
}
