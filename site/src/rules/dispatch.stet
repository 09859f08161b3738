// Compares the containers that the next truck could take. The others wait for the trucks after it,
// so a choice costs whatever that waiting adds to their bills.
import ./assignment {
  can_take, cheapest_orders, cost_of, is_cheapest, is_order, settle_ties, total,
}
import ./charge { Charge, more_days_cost_more }
import ./journey { Day, Event, Journey, PlannedDay, TravelTimes }
import ./tariff { Cents, never_falls }
import ./trucks { Trucks }

// The two places where a container waits for a truck.
pub table Depot | place: Str | arrival: Event | departure: Event | ready: Str            | held: Str {
  mombasa       | "Mombasa"  | :landed        | :left_port       | "Released by customs" | "Not released"
  kampala       | "Kampala"  | :delivered     | :left_empty      | "Emptied"             | "Not emptied"
}

pub fn Depot.holding(journey: Journey) -> Depot? {
  Depot.all.first_where(depot => depot.arrival == journey.latest())
}

pub fn Depot.last_reached(journey: Journey) -> Depot {
  if journey.day_of(Depot.kampala.arrival) is none { :mombasa } else { :kampala }
}

// `ready_day` is the first on which a truck could take the container.
pub data Waiting { journey: Journey, charges: List<Charge>, ready_day: Day }
  where journey.latest_day() <= ready_day

// The whole bill of a container that leaves on this day, added up day by day from its landing to
// its return. The advice's claims are worded by this, and not by the code that prices a wait.
pub spec fn Waiting.final_bill(self, leaves: PlannedDay, times: TravelTimes) -> Int {
  require @journey.latest_day() <= leaves

  trip = @journey.continued(leaves, times)
  @charges.sum(charge => charge.owed_through(trip, trip.latest_day()))
}

// What a charge gains if its container leaves on `leaves`, when it could have left on `soonest`.
pub fn delay_cost(
  charge: Charge,
  journey: Journey,
  soonest: PlannedDay,
  leaves: PlannedDay,
  times: TravelTimes,
) -> Cents {
  require journey.latest_day() <= soonest <= leaves

  // It's the difference between the two final bills, so whatever both would have is left out.
  spec later_bill = charge.final_cost(journey.continued(leaves, times))
  claim result == later_bill - charge.final_cost(journey.continued(soonest, times))

  // A charge that has stopped, or has yet to start, is the same whenever the container leaves.
  claim if not charge.runs_after(journey.latest()) { result == 0 }

  // Waiting never looks like a saving, and nothing run up by the truck's day is ever counted.
  claim 0 <= result <= later_bill - charge.cost_through(journey, soonest)

  fewer = charge.final_days(journey.continued(soonest, times))
  more = charge.final_days(journey.continued(leaves, times))

  // Leaving at once has all the days that are on the clock by then.
  proof never_falls(charge.tariff, charge.days_through(journey, soonest), fewer)

  // A wait can only add to those.
  proof never_falls(charge.tariff, fewer, more)
  charge.tariff.cost(more) - charge.tariff.cost(fewer)
}

fn Waiting.bill_if_leaving(self, leaves: PlannedDay, times: TravelTimes) -> Cents {
  require @journey.latest_day() <= leaves
  claim result == @final_bill(leaves, times)

  trip = @journey.continued(leaves, times)
  @charges.sum(charge => charge.final_cost(trip))
}

// The day of the first of these trucks that the container could take.
pub fn Waiting.soonest(self, days: [Day]) -> Day {
  claim days.has(result) and result >= @ready_day
  claim every day in days { day < @ready_day or result <= day }

  days.filter(day => day >= @ready_day).min() else panic("a truck waits for every container")
}

// What the wait for a truck on this day adds to the final bill, or none if it goes too early.
pub spec fn Waiting.added_by(self, day: Day, soonest: Day, times: TravelTimes) -> Int? {
  if day < @ready_day { return none }
  @final_bill(day, times) - @final_bill(soonest, times)
}

// The container's avoidable cost on each of these trucks.
fn Waiting.avoidable(self, days: [Day], times: TravelTimes) -> List<Cents?> {
  claim result.size == days.size
  claim every truck, cost in result { cost == @added_by(days[truck], @soonest(days), times) }

  // Taking the first truck that it can costs nothing, however large the bill already is.
  claim every truck, cost in result {
    if days[truck] == @soonest(days) { cost == 0 }
  }

  spec run_up = @charges.sum(charge => charge.owed_through(@journey, @soonest(days)))
  claim every truck, priced in result {
    if priced is some(cost) { 0 <= cost <= @final_bill(days[truck], times) - run_up }
  }

  least = @bill_if_leaving(@soonest(days), times)
  costs = days.map(day => if day < @ready_day {
    none
  } else {
    some(@bill_if_leaving(day, times) - least)
  })

  prove every day in days {
    if day >= @ready_day {
      run_up <= @final_bill(@soonest(days), times) <= @final_bill(day, times)
    }
  } by {
    waiting_never_saves(self, @soonest(days), day, times)
  }

  costs
}

proof fn waiting_never_saves(
  waiting: Waiting,
  soonest: PlannedDay,
  leaves: PlannedDay,
  times: TravelTimes,
) {
  require waiting.journey.latest_day() <= soonest <= leaves

  spec run_up = waiting.charges.sum(charge => charge.owed_through(waiting.journey, soonest))
  claim run_up <= waiting.final_bill(soonest, times) <= waiting.final_bill(leaves, times)

  (early, late) =
    (waiting.journey.continued(soonest, times), waiting.journey.continued(leaves, times))
  prove every charge in waiting.charges {
    charge.owed_through(waiting.journey, soonest)
      <= charge.owed_through(early, early.latest_day())
      <= charge.owed_through(late, late.latest_day())
  } by {
    more_days_cost_more(charge, waiting.journey, soonest, early, early.latest_day())
    more_days_cost_more(charge, early, early.latest_day(), late, late.latest_day())
  }
}

// `order` has the place in the queue of each truck's container. It's one of the cheapest that begin
// that way, and `order_for` says which of those is planned.
pub data Choice { order: List<Int>, cost: Cents }

spec fn Choice.ranks_above(self, other: Choice) -> Bool {
  @cost < other.cost
    or (@cost == other.cost and (@order.first() else 0) < (other.order.first() else 0))
}

// `days[truck]` is when a truck leaves. `costs[truck][place]` is the avoidable cost of the
// container at that place if it takes that truck, or none if it can't. There's a choice for each
// container that could go first, and the cheapest comes first. `prices` is the search's evidence
// for the choices.
pub data Comparison {
  days: List<Day>,
  costs: List<List<Cents?>>,
  choices: List<Choice>,
  prices: List<Int>,
}

// Among equal orders, each truck in turn takes the container that's first in the queue. That's slow
// to work out for every choice, so it's left until one is wanted.
pub fn Comparison.order_for(self, choice: Choice) -> List<Int> {
  claim is_order(@costs, result) and result.first() == choice.order.first()
  claim total(@costs, result) == total(@costs, choice.order)

  settle_ties(@costs, choice.order, @prices)
}

// Each cost is only what the wait for that truck adds to that container's final bill.
pub spec fn Comparison.is_priced_for(self, queue: [Waiting], times: TravelTimes) -> Bool {
  @costs.size == @days.size == queue.size and every truck, row in @costs {
    row.size == queue.size and every place, waiting in queue {
      row[place] == waiting.added_by(@days[truck], waiting.soonest(@days), times)
    }
  }
}

// Each container that the first truck could take begins one choice, which is the cheapest order
// that it could begin. The choices go from the cheapest to the dearest, and those that tie keep
// their places in the queue.
pub spec fn Comparison.is_ranked(self) -> Bool {
  are_cheapest = every choice in @choices {
    choice.order.size > 0
      and is_order(@costs, choice.order)
      and choice.cost == total(@costs, choice.order)
      and is_cheapest(@costs, choice.order)
  }

  are_all_offered = every place in 0..@costs.size {
    not can_take(@costs, 0, place) or any choice in @choices { choice.order.first() == place }
  }

  are_each_once = every later in 0..@choices.size {
    every earlier in 0..later {
      @choices[earlier].ranks_above(@choices[later])
        and @choices[earlier].order.first() != @choices[later].order.first()
    }
  }

  are_cheapest and are_all_offered and are_each_once
}

pub fn compare(queue: [Waiting], trucks: Trucks, times: TravelTimes) -> Comparison {
  claim trucks.leave_on(result.days, queue.map(it => it.ready_day).sorted())
  claim trucks.are_enough_for(result.days)
  claim result.is_priced_for(queue, times) and result.is_ranked()
  claim result.choices.is_empty() == queue.is_empty()

  // No order at all is cheaper than the one that's advised.
  claim if result.choices.first() is some(advised) {
    every order: List<Int> {
      if is_order(result.costs, order) { advised.cost <= total(result.costs, order) }
    }
  }

  days = trucks.leaving_days(queue.map(it => it.ready_day).sorted())
  columns = queue.map(waiting => waiting.avoidable(days, times))
  costs = List.filled_by(queue.size, truck => columns.map(column => column[truck]))

  // The first truck waits for a load, so there's always a choice.
  prove queue.is_empty() or any place in 0..queue.size { queue[place].ready_day <= days[0] }
  prove queue.is_empty() or any place in 0..queue.size { costs[0][place] is not none }
  found = cheapest_orders(costs)
  choices = found.orders.map(order => Choice { order, cost: cost_of(costs, order) })
  ranked = choices.sorted_by(choice => choice.cost)
  Comparison { days, costs, choices: ranked, prices: found.prices }
}
