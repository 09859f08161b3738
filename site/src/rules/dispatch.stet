// Compares the containers that the next truck could take. The others wait for the trucks after it,
// so a choice costs whatever that waiting adds to their bills.
import ./assignment { cheapest_orders, cost_of, is_cheapest, is_order, settle_ties, total }
import ./charge { Charge }
import ./journey { Day, Event, Journey, PlannedDay, TravelTimes }
import ./tariff { Cents, never_falls }
import ./trucks { Trucks }

// The two places where a container waits for a truck.
pub table Depot | place: Str | arrival: Event | departure: Event | ready: Str            | held: Str {
  mombasa       | "Mombasa"  | :landed        | :left_port       | "Released by customs" | "Not released"
  kampala       | "Kampala"  | :delivered     | :left_empty      | "Emptied"             | "Not emptied"
}

pub fn Depot.holding(journey: Journey) -> Depot? {
  Depot.all.first_where(depot => depot.arrival == journey.latest())
}

pub fn Depot.last_reached(journey: Journey) -> Depot {
  if journey.day_of(Depot.kampala.arrival) is none { :mombasa } else { :kampala }
}

pub data Waiting { journey: Journey, charges: List<Charge> }

// The whole bill of a container that leaves on this day, added up day by day from its landing to
// its return. The advice's claims are worded by this, and not by the code that prices a wait.
pub spec fn Waiting.final_bill(self, leaves: PlannedDay, times: TravelTimes) -> Int {
  require @journey.latest_day() <= leaves

  trip = @journey.continued(leaves, times)
  @charges.sum(charge => charge.owed_through(trip, trip.latest_day()))
}

// What a charge gains if its container leaves on `leaves`, when it could have left on `soonest`.
pub fn delay_cost(
  charge: Charge,
  journey: Journey,
  soonest: PlannedDay,
  leaves: PlannedDay,
  times: TravelTimes,
) -> Cents {
  require journey.latest_day() <= soonest <= leaves

  // It's the difference between the two final bills, so whatever both would have is left out.
  spec later_bill = charge.final_cost(journey.continued(leaves, times))
  claim result == later_bill - charge.final_cost(journey.continued(soonest, times))

  // A charge that has stopped, or has yet to start, is the same whenever the container leaves.
  claim if not charge.runs_after(journey.latest()) { result == 0 }

  // Waiting never looks like a saving, and nothing run up by the truck's day is ever counted.
  claim 0 <= result <= later_bill - charge.cost_through(journey, soonest)

  fewer = charge.final_days(journey.continued(soonest, times))
  more = charge.final_days(journey.continued(leaves, times))

  // Leaving at once has all the days that are on the clock by then.
  proof never_falls(charge.tariff, charge.days_through(journey, soonest), fewer)

  // A wait can only add to those.
  proof never_falls(charge.tariff, fewer, more)
  charge.tariff.cost(more) - charge.tariff.cost(fewer)
}

pub fn Waiting.avoidable(
  self,
  soonest: PlannedDay,
  leaves: PlannedDay,
  times: TravelTimes,
) -> Cents {
  require @journey.latest_day() <= soonest <= leaves
  claim result == @final_bill(leaves, times) - @final_bill(soonest, times)

  // Taking the first truck costs nothing, however large the bill already is.
  claim if leaves == soonest { result == 0 }
  spec run_up = @charges.sum(charge => charge.owed_through(@journey, soonest))
  claim 0 <= result <= @final_bill(leaves, times) - run_up

  @charges.sum(charge => delay_cost(charge, @journey, soonest, leaves, times))
}

// `order` has the place in the queue of each truck's container. It's one of the cheapest that begin
// that way, and `order_for` says which of those is planned.
pub data Choice { order: List<Int>, cost: Cents }

spec fn Choice.ranks_above(self, other: Choice) -> Bool {
  @cost < other.cost
    or (@cost == other.cost and (@order.first() else 0) < (other.order.first() else 0))
}

// `costs[truck][place]` is the avoidable cost of the container at that place, if it waits for that
// truck. There's a choice for each container that could go first, and the cheapest comes first.
// `prices` is the search's evidence for those choices.
pub data Comparison { costs: List<List<Cents?>>, choices: List<Choice>, prices: List<Int> }

// Among equal orders, each truck in turn takes the container that's first in the queue. That's slow
// to work out for every choice, so it's left until one is wanted.
pub fn Comparison.order_for(self, choice: Choice) -> List<Int> {
  claim is_order(@costs, result) and result.first() == choice.order.first()
  claim total(@costs, result) == total(@costs, choice.order)

  settle_ties(@costs, choice.order, @prices)
}

// Each cost is only what the wait for that truck adds to that container's final bill.
pub spec fn Comparison.is_priced_for(
  self,
  queue: [Waiting],
  trucks: Trucks,
  times: TravelTimes,
) -> Bool {
  @costs.size == queue.size and every truck, row in @costs {
    row.size == queue.size and every place, waiting in queue {
      row[place]
        == waiting.final_bill(trucks.first_day + truck * trucks.gap, times)
          - waiting.final_bill(trucks.first_day, times)
    }
  }
}

// Each container begins one choice, which is the cheapest order that it could begin. The choices
// go from the cheapest to the dearest, and those that tie keep their places in the queue.
pub spec fn Comparison.is_ranked(self) -> Bool {
  are_cheapest = every choice in @choices {
    is_order(@costs, choice.order)
      and choice.cost == total(@costs, choice.order)
      and is_cheapest(@costs, choice.order)
  }

  are_all_offered = every place in 0..@costs.size {
    any choice in @choices { choice.order.first() == place }
  }

  @choices.size == @costs.size
    and are_cheapest
    and are_all_offered
    and every later in 0..@choices.size {
      every earlier in 0..later { @choices[earlier].ranks_above(@choices[later]) }
    }
}

pub fn compare(queue: [Waiting], trucks: Trucks, times: TravelTimes) -> Comparison {
  claim result.costs.size == result.choices.size == queue.size
  claim result.is_priced_for(queue, trucks, times) and result.is_ranked()
  claim every truck, row in result.costs {
    row == queue.map(
      waiting => some(waiting.avoidable(trucks.first_day, trucks.day_of(truck), times))
    )
  }

  claim every choice in result.choices {
    is_order(result.costs, choice.order) and choice.cost == total(result.costs, choice.order)
  }

  claim every choice in result.choices { is_cheapest(result.costs, choice.order) }

  // No order at all is cheaper than the one that's advised.
  claim if result.choices.first() is some(advised) {
    every order: List<Int> {
      if is_order(result.costs, order) { advised.cost <= total(result.costs, order) }
    }
  }

  costs = List.filled_by(queue.size, truck => {
    queue.map(waiting => some(waiting.avoidable(trucks.first_day, trucks.day_of(truck), times)))
  })

  found = cheapest_orders(costs)
  choices = found.orders.map(order => Choice { order, cost: cost_of(costs, order) })
  spec by_first = choices
  ranked = choices.sorted_by(choice => choice.cost)
  prove every order: List<Int> {
    if is_order(costs, order) and order.first() is some(first) {
      0 <= first < queue.size and by_first[first].cost <= total(costs, order)
    }
  }

  Comparison { costs, choices: ranked, prices: found.prices }
}
