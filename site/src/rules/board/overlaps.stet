// A container is on one trip at a time. These find the trips of one that have a day in common.
part of board

// 31 December 9999.
const last_day_of_calendar: Day = 2_932_896

// A trip takes up every day from its landing to its return. An open trip has no last day.
spec fn Container.takes_up(self, day: Day) -> Bool {
  @journey.days[0] <= day and day <= (@journey.days.get(event_count - 1) else day)
}

// Whether these are trips of one container, and both take up this day.
pub spec fn share_day(one: Container, other: Container, day: Day) -> Bool {
  Number(one.number) == Number(other.number) and one.takes_up(day) and other.takes_up(day)
}

// Any day that two trips share, the trips in those places shared before.
spec fn has_no_new_shared_day(now: [Container], before: [Container]) -> Bool {
  every at, one in now {
    every other_at, other in now {
      at == other_at or every day: Day {
        if share_day(one, other, day) {
          max(at, other_at) < before.size and share_day(before[at], before[other_at], day)
        }
      }
    }
  }
}

// An open trip runs on to the end of the calendar. `latest_day` wouldn't do, since an invoice in a
// backup can have days after that.
fn Container.last_day(self) -> Day { @journey.day_of(:returned) else last_day_of_calendar }

// The first and last days that two trips of one container have in common.
fn Container.shared_days(self, other: Container) -> (Day, Day)? {
  (first, last) = (max(@journey.days[0], other.journey.days[0]), min(@last_day(), other.last_day()))
  if first > last or Number(@number) != Number(other.number) { return none }

  (first, last)
}

pub fn Container.has_a_day_of(self, invoice: Invoice) -> Bool {
  claim result == (any day: Day { asked_on(invoice.lines, day) > 0 and @takes_up(day) })

  invoice.billed_days().any(day => @journey.days[0] <= day <= @last_day())
}

// The same container's other trips that have a day in common with this one. No change can add to
// them, but a board that an older page saved may have some.
pub fn Board.overlapping(self, trip: Container) -> List<Journey> {
  claim result.is_empty() == (every other in @containers {
    other.id == trip.id or every day: Day { not share_day(trip, other, day) }
  })

  @containers
    .filter(other => other.id != trip.id and trip.shared_days(other) is not none)
    .map(other => other.journey)
}

// A trip with which this one would share a day that it doesn't yet, if it were saved. Its own saved
// version never counts, since that already shares all of its days with itself.
pub fn Board.clash_with(self, trip: Container) -> read Container? {
  spec saved = if trip.id == unsaved { none } else { @container(trip.id) }
  claim if result is some(other) {
    @containers.has(other) and any day: Day {
      share_day(trip, other, day) and not (saved is some(it) and share_day(it, other, day))
    }
  }

  claim if result is none {
    every other in @containers {
      every day: Day {
        if share_day(trip, other, day) { saved is some(it) and share_day(it, other, day) }
      }
    }
  }

  own = if trip.id == unsaved { none } else { @container(trip.id) }
  @containers.first_where(other => {
    (first, last) = trip.shared_days(other) else return false
    not (own?.shared_days(other) is some((from, to)) and from <= first and last <= to)
  })
}
