// A container's round trip is six events in a fixed order. Its journey is the days of those that
// have happened so far.
import json { Json }
import time

// Days are counted from 1 January 1970.
pub type Day = time.DayNumber

// A trip that goes on from such a day still ends within the calendar, which stops at the year 9999.
pub type PlannedDay = Day where it <= 2_900_000

// Each event begins the stage beside it, which lasts until the next event.
pub table Event  | label: Str            | stage: Str {
  landed         | "Landed at Mombasa"   | "Port"
  left_port      | "Left the port"       | "Outbound"
  reached_border | "Reached Malaba"      | "Border"
  delivered      | "Reached Kampala"     | "Unloading"
  left_empty     | "Left Kampala empty"  | "Returning empty"
  returned       | "Returned at Mombasa" | "Returned"
}

pub const event_count = 6
pub const max_stage_days = 90

pub type StageDays = Int where 0 <= it <= max_stage_days, "Enter a number of days from 0 to 90."

// How many days each stage typically takes. The last stage never ends, so it has no entry.
pub type TravelTimes = List<StageDays> where it.size == event_count - 1

pub type Journey { pub readonly days: List<Day> }
  claim is_in_order(@days)

pub Journey is Json

fn is_in_order(days: [Day]) -> Bool {
  1 <= days.size <= event_count and every later in 0..days.size {
    every earlier in 0..later { days[earlier] <= days[later] }
  }
}

// Returns none unless the container has landed, and no event comes before the one that leads to it.
pub fn Journey.of(take days: List<Day>) -> Journey? {
  claim if result is some(journey) { journey.days == days } else { not is_in_order(days) }

  if is_in_order(days) { Journey { days } } else { none }
}

pub fn Journey.day_of(self, event: Event) -> Day? { @days.get(Int(event)) }

// The latest event, which names the stage that the container is in.
pub fn Journey.latest(self) -> Event { Event.all[@days.size - 1] }

pub fn Journey.latest_day(self) -> Day {
  claim @days.has(result) and every day in @days { day <= result }

  @days[@days.size - 1]
}

pub fn Journey.is_over(self) -> Bool { @days.size == event_count }

// The journey of a container that's put in this stage today. Going back forgets the later events.
// Returns none if a stage would be skipped, since nobody has said when that happened.
pub fn Journey.moved_to(self, stage: Event, today: Day) -> Journey? {
  claim (result is none) == (Int(stage) > @days.size)
  claim if result is some(moved) {
    moved.days.size == Int(stage) + 1
      and every at in 0..min(moved.days.size, @days.size) { moved.days[at] == @days[at] }
  }

  // A move on is dated today, unless the clock has been set back to before the last one.
  claim if result is some(moved) and Int(stage) == @days.size {
    moved.days[Int(stage)] == max(today, @latest_day())
  }

  if Int(stage) > @days.size { return none }
  if Int(stage) < @days.size { return Journey { days: @days[..Int(stage) + 1] } }
  Journey { days: @days + [max(today, @latest_day())] }
}

// The whole trip, if the next event is on `next_day` and each stage after it takes its typical
// time.
pub fn Journey.continued(self, next_day: PlannedDay, times: TravelTimes) -> Journey {
  require next_day >= @latest_day()
  claim never panics
  claim result.is_over() and result.days[..@days.size] == @days
  claim every at in @days.size..event_count {
    result.days[at] == next_day + times[@days.size..at].sum()
  }

  var days = @days
  for at in @days.size..event_count {
    days.push(if at == @days.size { next_day } else { days[at - 1] + times[at - 1] })
  }

  Journey { days }
}

// The whole trip as it's expected to go. A stage that has overrun is expected to end today.
pub fn Journey.projected(self, today: Day, times: TravelTimes) -> Journey {
  claim result.is_over() and result.days[..@days.size] == @days
  claim every at in @days.size..event_count { result.days[at] >= today }
  claim every at in @days.size..event_count {
    spec on_time = result.days[at - 1] + times[at - 1]
    result.days[at] == (if at == @days.size { max(today, on_time) } else { on_time })
  }

  typical = times.get(Int(@latest())) else return self
  @continued(max(today, @latest_day() + typical), times)
}
