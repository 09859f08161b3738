// A charge is one daily fee in a contract. Its clock runs between two events, and its tariff prices
// the days on that clock.
import json { Json }
import ./journey { Day, Event, Journey }
import ./tariff { Cents, Rate, Tariff, at_one_rate, never_falls }

pub table Kind | label: Str {
  storage      | "Port storage"
  line         | "Shipping line"
  truck        | "Truck waiting"
}

// The day of the stopping event is always on the clock. Contracts differ on whether the day of the
// starting event is.
pub data Charge {
  key id: Int,
  name: Text,
  kind: Kind,
  starts: Event,
  stops: Event,
  counts_start_day: Bool,
  tariff: Tariff,
} where Int(starts) < Int(stops)

pub Charge is Json

// Whether a day is on the clock, and among the `extra_days` straight after the charge's free days.
pub spec fn Charge.is_extra_day(self, journey: Journey, extra_days: Int, day: Day) -> Bool {
  start = journey.days.get(Int(@starts)) else return false
  number = day - start + (if @counts_start_day { 1 } else { 0 })
  day <= (journey.days.get(Int(@stops)) else day)
    and @tariff.free_days() < number <= @tariff.free_days() + extra_days
}

// The charge as it runs on a trip that has been granted this many extra free days.
pub fn Charge.with_extra(self, extra_days: Size) -> Charge {
  require @tariff.has_room_for(extra_days)
  claim never panics
  claim result == Charge { ..self, tariff: result.tariff }
  claim if extra_days == 0 { result == self }

  // Those days cost nothing, and every other day costs what it did.
  claim every journey: Journey {
    every day: Day {
      result.owed_on(journey, day)
        == (if @is_extra_day(journey, extra_days, day) { 0 } else { @owed_on(journey, day) })
    }
  }

  Charge { ..self, tariff: @tariff.with_extra(extra_days) }
}

// Where a calendar day stands on a charge's clock. The clock's first day is number 1.
pub type Reading = not_started | running(number: Int) | stopped

// The calendar day that's number 1 on the clock, or none if the starting event is still to come.
pub fn Charge.first_day(self, journey: Journey) -> Int? {
  start: Int = try journey.day_of(@starts)
  if @counts_start_day { start } else { start + 1 }
}

pub fn Charge.reading(self, journey: Journey, day: Day) -> Reading {
  first = @first_day(journey) else return :not_started
  if day < first { return :not_started }
  if journey.day_of(@stops) is some(stop) and day > stop { return :stopped }
  :running(day - first + 1)
}

// The brief's rule for one calendar day. Claims about bills, advice and invoices are worded by
// this, so it reads the recorded days itself. It shares only `rate_on` with the code, and that has
// its own claims.
pub spec fn Charge.owed_on(self, journey: Journey, day: Day) -> Int {
  start = journey.days.get(Int(@starts)) else return 0
  if day < start or day > (journey.days.get(Int(@stops)) else day) { return 0 }
  @tariff.rate_on(day - start + (if @counts_start_day { 1 } else { 0 }))
}

// The plain way to work out a bill: every day since the container landed, one at a time.
pub spec fn Charge.owed_through(self, journey: Journey, day: Day) -> Int {
  decreases max(0, day - journey.days[0])
  claim result >= @owed_on(journey, day) >= 0

  @owed_on(journey, day) + (if day > journey.days[0] { @owed_through(journey, day - 1) } else { 0 })
}

// What the contract asks for one calendar day.
pub fn Charge.due_on(self, journey: Journey, day: Day) -> Cents {
  claim result == @owed_on(journey, day)

  // Nothing is due before the starting event, or after the stopping event.
  claim if result != 0 { journey.day_of(@starts) is some(start) and start <= day }
  claim if journey.day_of(@stops) is some(stop) and day > stop { result == 0 }

  // Between them the tariff applies, whatever other events have happened.
  claim if journey.day_of(@starts) is some(start) and day <= (journey.day_of(@stops) else day) {
    result == @tariff.rate_on(day - start + (if @counts_start_day { 1 } else { 0 }))
  }

  if @reading(journey, day) is :running(number) { @tariff.rate_on(number) } else { 0 }
}

// How many days are on the clock by the end of this one.
pub fn Charge.days_through(self, journey: Journey, day: Day) -> Int {
  first = @first_day(journey) else return 0
  last = min(day, journey.day_of(@stops) else day)
  max(0, last - first + 1)
}

// What has been run up by the end of this day.
pub fn Charge.cost_through(self, journey: Journey, day: Day) -> Cents {
  claim result == @owed_through(journey, day)

  proof priced_by_the_clock(self, journey, day)
  @tariff.cost(@days_through(journey, day))
}

// How many days are on the clock once the trip is over.
pub fn Charge.final_days(self, trip: Journey) -> Int {
  claim if trip.day_of(@starts) is some(start) and trip.day_of(@stops) is some(stop) {
    result == stop - start + (if @counts_start_day { 1 } else { 0 })
  }

  @days_through(trip, trip.latest_day())
}

pub fn Charge.final_cost(self, trip: Journey) -> Cents {
  claim result == @owed_through(trip, trip.latest_day())

  proof priced_by_the_clock(self, trip, trip.latest_day())
  @tariff.cost(@final_days(trip))
}

// Neighboring calendar days that are all free, or all in one band.
pub data Stretch { first_day: Day, days: Int, rate: Rate }

spec fn Stretch.has(self, day: Int) -> Bool { @first_day <= day < @first_day + @days }

// Whether a day is between the contract's two events, by the end of the trip.
spec fn Charge.is_counted(self, trip: Journey, day: Int) -> Bool {
  start = trip.days.get(Int(@starts)) else return false
  stop = trip.days.get(Int(@stops)) else trip.days[trip.days.size - 1]
  (start < day or (start == day and @counts_start_day)) and day <= stop
}

// The days on the clock for a whole trip, in order.
pub fn Charge.stretches(self, trip: Journey) -> List<Stretch> {
  // Each day on the clock is in exactly one stretch, and no other day is in any.
  claim every day: Day {
    result.count(stretch => stretch.has(day)) == (if @is_counted(trip, day) { 1 } else { 0 })
  }

  // A stretch shows the rate that's owed on each of its days, and together they make up the bill.
  claim every stretch in result {
    stretch.days > 0 and every day: Day {
      if stretch.has(day) { stretch.rate == @owed_on(trip, day) }
    }
  }

  claim result.sum(stretch => stretch.days * stretch.rate) == @owed_through(trip, trip.latest_day())
  claim every at in 1..result.size {
    result[at].first_day == result[at - 1].first_day + result[at - 1].days
  }

  first = @first_day(trip) else return []
  counted = @final_days(trip)
  var found = List<Stretch>()
  free = min(counted, @tariff.free_days())
  if free > 0 {
    found.push(Stretch { first_day: first, days: free, rate: 0 })
  }

  for at, band in @tariff.bands {
    invariant tiles(found, first, min(counted, @tariff.days_before(at, counted)))
    invariant found.sum(stretch => stretch.days * stretch.rate)
      == @tariff.day_by_day(min(counted, @tariff.days_before(at, counted)))

    days = @tariff.days_in(at, counted)
    proof at_one_rate(@tariff, band.first_day - 1, days, band.rate)
    if days > 0 {
      found.push(Stretch { first_day: first + band.first_day - 1, days, rate: band.rate })
    }
  }

  proof priced_by_the_clock(self, trip, trip.latest_day())
  found
}

// The stretches follow one another, and have each of these days once.
spec fn tiles(stretches: [Stretch], first: Int, days: Int) -> Bool {
  has_each_once = every day: Day {
    stretches.count(it => it.has(day)) == (if first <= day < first + days { 1 } else { 0 })
  }

  has_no_gaps = every at in 1..stretches.size {
    stretches[at].first_day == stretches[at - 1].first_day + stretches[at - 1].days
  }

  ends_there = stretches.last().map(last => last.first_day + last.days == first + days) else true
  has_each_once and has_no_gaps and ends_there
}

// Whether the clock runs for as long as a container stays in the stage that this event begins.
pub fn Charge.runs_after(self, event: Event) -> Bool { Int(@starts) <= Int(event) < Int(@stops) }

// A bill is nothing before the container lands, and each day adds just what's due on that day.
pub proof fn grows_by_the_day(charge: Charge, journey: Journey, yesterday: Day, day: Day) {
  require day == yesterday + 1
  claim if day < journey.days[0] { charge.cost_through(journey, day) == 0 }
  claim charge.cost_through(journey, day)
    == charge.cost_through(journey, yesterday) + charge.due_on(journey, day)
}

pub proof fn bill_never_falls(charge: Charge, journey: Journey, earlier: Day, later: Day) {
  require earlier <= later
  claim charge.owed_through(journey, earlier) <= charge.owed_through(journey, later)
}

pub proof fn extra_days_never_raise_a_bill(
  charge: Charge,
  fewer: Size,
  more: Size,
  journey: Journey,
  day: Day,
) {
  require fewer <= more and charge.tariff.has_room_for(more)
  decreases max(0, day - journey.days[0])
  claim charge.with_extra(more).owed_through(journey, day)
    <= charge.with_extra(fewer).owed_through(journey, day)

  if day > journey.days[0] {
    extra_days_never_raise_a_bill(charge, fewer, more, journey, day - 1)
  }
}

pub proof fn more_days_cost_more(
  charge: Charge,
  one: Journey,
  through: Day,
  other: Journey,
  until: Day,
) {
  require charge.days_through(one, through) <= charge.days_through(other, until)
  claim charge.owed_through(one, through) <= charge.owed_through(other, until)

  // Each bill is the tariff's price for its days on the clock, and that never falls.
  priced_by_the_clock(charge, one, through)
  priced_by_the_clock(charge, other, until)
  never_falls(charge.tariff, charge.days_through(one, through), charge.days_through(other, until))
}

// Adding up calendar days comes to the same as pricing the days that are on the clock.
proof fn priced_by_the_clock(charge: Charge, journey: Journey, day: Day) {
  decreases max(0, day - journey.days[0])
  claim charge.owed_through(journey, day)
    == charge.tariff.day_by_day(charge.days_through(journey, day))

  if day > journey.days[0] { priced_by_the_clock(charge, journey, day - 1) }
}
