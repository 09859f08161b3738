// The dispatch advice for one depot, from the board as it stands.
import ./assignment { is_order, total }
import ./board { Board, Container }
import ./charge { Charge }
import ./dispatch { Choice, Comparison, Depot, Waiting, compare, delay_cost }
import ./journey { Day, PlannedDay, TravelTimes }
import ./tariff { Cents }

// `queue` has the containers that are planned for, with the longest wait first, and `held` has the
// others at the depot. `waiting` has the terms and days of each in the queue, and `plan` is the
// advised one.
pub data Advice {
  depot: Depot,
  queue: List<Container>,
  held: List<Container>,
  waiting: List<Waiting>,
  comparison: Comparison,
  plan: List<Pickup>,
}

// One truck's load, and its place in the queue. `parts` has the charges that grow while it waits.
pub data Pickup {
  place: Int,
  container: Container,
  day: PlannedDay,
  cost: Cents,
  parts: List<(Charge, Cents)>,
}

spec fn arrival(container: Container, depot: Depot) -> Day {
  container.journey.days[Int(depot.arrival)]
}

fn is_planned_for(container: Container) -> Bool {
  container.is_ready or container.expected_day is not none
}

// A container's arrival is only after today if the clock has been set back.
fn ready_day(container: Container, today: Day) -> Day {
  soonest = if container.expected_day is some(expected) { max(expected, today + 1) } else { today }
  max(soonest, container.journey.latest_day())
}

// One that isn't marked ready can go from its expected day, but never before tomorrow.
spec fn can_go(container: Container, depot: Depot, day: Int, today: Day) -> Bool {
  day >= max(today, arrival(container, depot))
    and (container.is_ready or (day > today and container.expected_day is some(it) and day >= it))
}

pub fn Advice.of(board: Board, depot: Depot, today: Day) -> Advice {
  // Nothing at the depot is left out, and the longest wait there comes first.
  spec at_depot = board.containers.filter(it => it.journey.days.size == Int(depot.arrival) + 1)
  claim result.depot == depot
  claim result.held == at_depot.filter(it => not it.is_ready and it.expected_day is none)
  claim is_permutation(
    result.queue,
    at_depot.filter(it => it.is_ready or it.expected_day is not none),
  )
  claim every later in 0..result.queue.size {
    every earlier in 0..later {
      arrival(result.queue[earlier], depot) <= arrival(result.queue[later], depot)
    }
  }

  // The trucks are the depot's own, and none stands idle while a container could take it.
  spec entered = board.trucks[Int(depot)]
  claim entered.leave_on(result.comparison.days, result.waiting.map(it => it.ready_day).sorted())
  claim entered.are_enough_for(result.comparison.days)

  // The costs come from each container's own moves and charges, and the board's typical times.
  claim result.waiting.size == result.queue.size and every place, container in result.queue {
    spec own = result.waiting[place]
    own.journey == container.journey
      and own.charges == board.charges_of(container)
      and every day: Day {
        can_go(container, depot, day, today) == (day >= own.ready_day)
      }
  }

  claim result.comparison.is_priced_for(result.waiting, board.times)
  claim result.comparison.is_ranked()

  // The plan is the first choice's, and takes no container before it can go.
  claim if result.comparison.choices.first() is some(advised) {
    result.is_plan_for(advised, result.plan)
  } else {
    result.queue.is_empty() and result.plan.is_empty()
  }

  claim every pickup in result.plan {
    pickup.container.journey.latest() == depot.arrival
      and can_go(pickup.container, depot, pickup.day, today)
  }

  // No order costs less than the advised one, and none that costs the same begins with a container
  // that has waited longer.
  claim every order: List<Int> {
    if is_order(result.comparison.costs, order) and order.first() is some(first) {
      spec advised = result.comparison.choices[0]
      spec cost = total(result.comparison.costs, order)
      advised.cost < cost
        or (advised.cost == cost
          and arrival(result.taken(advised), depot) <= arrival(result.queue[first], depot))
    }
  }

  here = board.containers.filter(container => container.journey.latest() == depot.arrival)
  queue = here.filter(is_planned_for).sorted_by(it => it.journey.latest_day())
  prove every container in queue {
    container.journey.latest() == depot.arrival and is_planned_for(container)
  }

  held = here.filter(it => not is_planned_for(it))
  waiting = queue.map(it => Waiting {
    journey: it.journey,
    charges: board.charges_of(it),
    ready_day: ready_day(it, today),
  })

  comparison = compare(waiting, board.trucks[Int(depot)], board.times)
  prove every choice in comparison.choices { 0 <= choice.order[0] < queue.size }
  var advice = Advice { depot, queue, held, waiting, comparison, plan: [] }
  if advice.comparison.choices.first() is some(best) {
    advice.plan = advice.pickups(best, board.times)
    prove advice.is_plan_for(best, advice.plan)
    prove every pickup in advice.plan {
      0 <= pickup.place < advice.queue.size
        and identical(advice.queue[pickup.place], pickup.container)
    }
  }

  advice
}

// The container that the next truck takes under this choice.
pub fn Advice.taken(self, choice: Choice) -> read Container { @queue[choice.order[0]] }

// What the advised plan sends on its first day.
pub fn Advice.advised(self) -> List<Container> {
  claim result.is_empty() == @plan.is_empty()
  claim every container: Container {
    result.has(container)
      == any pickup in @plan { pickup.container == container and pickup.day == @plan[0].day }
  }

  @plan.filter(it => it.day == @plan[0].day).map(it => it.container)
}

// How much less the advised plan costs than the best choice that it doesn't send on its first day,
// if there's any.
pub fn Advice.saving(self) -> Cents? {
  spec others = @comparison.choices.filter(choice => {
    not @plan.any(it => it.day == @plan[0].day and choice.order.first() == it.place)
  })

  claim (result is none) == others.is_empty()
  claim if result is some(saved) and @comparison.is_ranked() {
    spec next_best = @comparison.choices[0].cost + saved
    saved >= 0 and others.all(it => it.cost >= next_best) and others.any(it => it.cost == next_best)
  }

  next_best = try @comparison.choices.first_where(choice => {
    not @plan.any(it => it.day == @plan[0].day and choice.order.first() == it.place)
  })

  next_best.cost - @comparison.choices[0].cost
}

// Whether each truck takes one container of the queue, beginning with this choice's and at its
// cost.
spec fn Advice.is_plan_for(self, choice: Choice, plan: [Pickup]) -> Bool {
  order = plan.map(pickup => pickup.place)
  is_order(@comparison.costs, order)
    and order.first() == choice.order.first()
    and total(@comparison.costs, order) == total(@comparison.costs, choice.order)
    and every truck, pickup in plan {
      @queue.get(pickup.place) == pickup.container
        and @comparison.days.get(truck) == pickup.day
        and @comparison.costs[truck].get(pickup.place) == some(some(pickup.cost))
    }
}

pub fn Advice.pickups(self, choice: Choice, times: TravelTimes) -> List<Pickup> {
  claim @is_plan_for(choice, result)
  claim every pickup in result { identical(pickup.container, @queue[pickup.place]) }

  // The parts leave out nothing that the wait adds, and have nothing else.
  claim every pickup in result {
    spec own = @waiting[pickup.place]
    if own.added_by(pickup.day, own.soonest(@comparison.days), times) is some(added) {
      pickup.parts.sum(part => part.1) == added
    }
  }

  // None of it is from a charge that isn't running.
  claim every pickup in result {
    pickup.parts.all(part => part.0.runs_after(@waiting[pickup.place].journey.latest()))
  }

  order = @comparison.order_for(choice)
  List.filled_by(order.size, truck => {
    (place, day) = (order[truck], @comparison.days[truck])
    own = @waiting[place]
    soonest = own.soonest(@comparison.days)
    parts =
      own.charges.map(charge => (charge, delay_cost(charge, own.journey, soonest, day, times)))
    cost = @comparison.costs[truck][place] else panic("its truck can take it")
    Pickup { place, container: @queue[place], day, cost, parts: parts.filter(part => part.1 > 0) }
  })
}
