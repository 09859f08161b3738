// A depot's trucks, and the days on which they leave with its containers.
import json { Json }
import ./journey { Day }

pub const max_gap = 30

pub type Gap = Int where 1 <= it <= max_gap, "Enter a number of days from 1 to 30."
pub type TruckCount = Int where 1 <= it <= 50

// The regular truck is free from `first_day`, and the next comes `gap` days after it leaves.
// `booked` has the other trucks that haven't been used, each of which is only there on its own day.
pub data Trucks { first_day: Day, gap: Gap, booked: Map<Day, TruckCount> = Map() }

pub Trucks is Json

pub spec fn Trucks.booked_on(self, day: Day) -> Int { @booked.get(day) else 0 }

pub spec fn Trucks.count_on(self, day: Day) -> Int {
  @booked_on(day) + (if @first_day <= day { 1 } else { 0 })
}

// The days that are booked from today on, in order, each with its number of trucks.
pub fn Trucks.bookings(self, today: Day) -> List<(Day, TruckCount)> {
  @booked.map((day, count) => (day, count)).filter(it => it.0 >= today).sorted()
}

pub fn Trucks.has_one_on(self, day: Day) -> Bool { @booked.has(day) or @first_day <= day }

// Whether these are what's left of `before` once one truck has gone on this day. That's a booked
// one if there was any, and otherwise the regular one.
pub spec fn Trucks.has_one_less_than(self, before: Trucks, day: Day) -> Bool {
  was_booked = before.booked_on(day) > 0
  @gap == before.gap
    and @first_day == (if was_booked { before.first_day } else { day + before.gap })
    and every other: Day {
      @booked_on(other)
        == before.booked_on(other) - (if was_booked and other == day { 1 } else { 0 })
    }
}

pub fn Trucks.use_one(edit self, day: Day) {
  require @has_one_on(day)
  claim @has_one_less_than(old self, day)

  match @booked.get(day) {
    none => @first_day = day + @gap
    some(1) => @booked.swap_remove(day)
    some(count) => @booked[day] = count - 1
  }
}

// The first day, from this one on, that has a truck.
fn Trucks.next_from(self, from: Day) -> Day {
  claim result >= from and @has_one_on(result)
  claim every day: Day {
    if from <= day < result { not @has_one_on(day) }
  }

  var next = max(from, @first_day)
  for day, _ in @booked {
    invariant every seen, _ in @booked { _rest.has(seen) or not (from <= seen < next) }

    if from <= day < next { next = day }
  }

  next
}

// Whether a truck is still there on this day, after one has left on each day in `gone`. Booked
// trucks go first, so the regular one has left on any day when more went than were booked.
spec fn Trucks.is_any_left(self, gone: [Day], day: Day) -> Bool {
  gone.count(it => it == day) < @booked_on(day) or @is_regular_free(gone, day)
}

spec fn Trucks.is_regular_free(self, gone: [Day], day: Day) -> Bool {
  @first_day <= day and every other: Day {
    gone.count(it => it == other) <= @booked_on(other) or other + @gap <= day
  }
}

// `ready_days` has the first day on which each container could go, from the earliest. So the nth
// truck has a load from the nth of those days, whichever containers the others took. It's the first
// that's there from then on, since no truck stands idle while a container could take it.
pub spec fn Trucks.leave_on(self, days: [Day], ready_days: [Day]) -> Bool {
  days.size == ready_days.size and every truck, day in days {
    ready_days[truck] <= day and @is_any_left(days[..truck], day) and every sooner: Day {
      if ready_days[truck] <= sooner < day { not @is_any_left(days[..truck], sooner) }
    }
  }
}

// Whether the depot has a truck for each of these days. Beyond what's booked for a day there's only
// the regular truck, which never goes before it's free, or twice within its gap.
pub spec fn Trucks.are_enough_for(self, days: [Day]) -> Bool {
  every day: Day {
    extra = days.count(it => it == day) - @booked_on(day)
    extra <= 0
      or (extra == 1 and @first_day <= day and every earlier: Day {
        earlier >= day
          or earlier + @gap <= day
          or days.count(it => it == earlier) <= @booked_on(earlier)
      })
  }
}

// The day on which each truck leaves, until all the containers have gone.
pub fn Trucks.leaving_days(self, ready_days: [Day]) -> List<Day> {
  claim @leave_on(result, ready_days)
  claim @are_enough_for(result)

  // The first truck in the list is the first to leave.
  claim if ready_days.all(it => it >= ready_days[0]) { result.all(it => it >= result[0]) }

  var left = copy self, days = List<Day>()
  for at, ready_day in ready_days {
    invariant left.is_left_of(self, days)
    invariant @leave_on(days, ready_days[..at]) and @are_enough_for(days)

    day = left.next_from(ready_day)
    spec before = left
    left.use_one(day)
    proof one_more_goes(self, days, before, day, left)
    days.push(day)
  }

  days
}

// Whether these are the trucks that `all` has left, after one has gone on each day in `gone`.
spec fn Trucks.is_left_of(self, all: Trucks, gone: [Day]) -> Bool {
  @gap == all.gap and every day: Day {
    @booked_on(day) == max(0, all.booked_on(day) - gone.count(it => it == day))
      and (@first_day <= day) == all.is_regular_free(gone, day)
  }
}

proof fn one_more_goes(all: Trucks, gone: [Day], before: Trucks, day: Day, after: Trucks) {
  require before.is_left_of(all, gone) and all.are_enough_for(gone)
  require before.has_one_on(day) and after.has_one_less_than(before, day)
  claim after.is_left_of(all, gone + [day])
  claim all.are_enough_for(gone + [day])
}

// The rules leave no choice of days, so any plan within them uses the same trucks.
pub proof fn days_are_settled(trucks: Trucks, ready_days: [Day], one: [Day], other: [Day]) {
  require trucks.leave_on(one, ready_days) and trucks.leave_on(other, ready_days)
  claim one == other

  if ready_days.size > 0 {
    last = ready_days.size - 1
    days_are_settled(trucks, ready_days[..last], one[..last], other[..last])
  }
}
