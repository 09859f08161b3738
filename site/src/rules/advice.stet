// The dispatch advice for one depot, from the board as it stands.
import ./assignment { is_order, total }
import ./board { Board, Container }
import ./charge { Charge }
import ./dispatch { Choice, Comparison, Depot, Waiting, compare, delay_cost }
import ./journey { Day, PlannedDay }
import ./tariff { Cents }
import ./trucks { Trucks }

// `queue` has the containers that a truck could take, with the longest wait first, and `held` has
// the others at the depot.
pub data Advice {
  depot: Depot,
  trucks: Trucks,
  queue: List<Container>,
  held: List<Container>,
  comparison: Comparison,
}

spec fn arrival(container: Container, depot: Depot) -> Day {
  container.journey.days[Int(depot.arrival)]
}

pub fn Advice.of(board: Board, depot: Depot, today: Day) -> Advice {
  // No truck is planned for a day that has gone, or for a container that it couldn't take.
  claim result.trucks.first_day >= today
  claim every container in result.queue {
    container.is_ready and container.journey.latest() == depot.arrival
  }

  // Nothing at the depot is left out, and the longest wait there comes first.
  spec at_depot = board.containers.filter(it => it.journey.days.size == Int(depot.arrival) + 1)
  claim result.depot == depot and result.held == at_depot.filter(it => not it.is_ready)
  claim is_permutation(result.queue, at_depot.filter(it => it.is_ready))
  claim every later in 0..result.queue.size {
    every earlier in 0..later {
      arrival(result.queue[earlier], depot) <= arrival(result.queue[later], depot)
    }
  }

  // The trucks are the depot's own. The first is put off only until today, or the last arrival.
  spec entered = board.trucks[Int(depot)]
  claim result.trucks.gap == entered.gap
  claim result.trucks.first_day >= entered.first_day
  claim every container in result.queue { result.trucks.first_day >= arrival(container, depot) }
  claim result.trucks.first_day == max(today, entered.first_day)
    or any container in result.queue { result.trucks.first_day == arrival(container, depot) }

  // The costs come from each container's own moves and contract, and the board's typical times.
  spec own_terms =
    result.queue.map(it => Waiting { journey: it.journey, charges: board.contract_of(it).charges })
  claim result.comparison.is_priced_for(own_terms, result.trucks, board.times)
  claim result.comparison.is_ranked()

  // No order costs less than the advised one, and none that costs the same begins with a container
  // that has waited longer.
  claim every order: List<Int> {
    if is_order(result.comparison.costs, order) and order.first() is some(first) {
      spec advised = result.comparison.choices[0]
      spec cost = total(result.comparison.costs, order)
      advised.cost < cost
        or (advised.cost == cost
          and arrival(result.taken(advised), depot) <= arrival(result.queue[first], depot))
    }
  }

  here = board.containers.filter(container => container.journey.latest() == depot.arrival)
  queue = here.filter(it => it.is_ready).sorted_by(it => it.journey.latest_day())
  saved = board.trucks[Int(depot)]
  last_arrival = queue.last()?.journey.latest_day() else today
  trucks = Trucks { ..saved, first_day: max(saved.first_day, max(today, last_arrival)) }
  waiting = queue.map(it => Waiting { journey: it.journey, charges: board.contract_of(it).charges })
  comparison = compare(waiting, trucks, board.times)
  Advice { depot, trucks, queue, held: here.filter(it => not it.is_ready), comparison }
}

// The container that the next truck takes under this choice.
pub fn Advice.taken(self, choice: Choice) -> read Container { @queue[choice.order[0]] }

pub fn Advice.advised(self) -> read Container? {
  claim (result is none) == @comparison.choices.is_empty()
  claim if result is some(container) { container == @queue[@comparison.choices[0].order[0]] }

  @taken(try @comparison.choices.first())
}

// How much less the advised choice costs than the next best, if there's another.
pub fn Advice.saving(self) -> Cents? {
  claim (result is none) == (@comparison.choices.size < 2)
  claim if result is some(saved) and @comparison.is_ranked() {
    spec next_best = @comparison.choices[0].cost + saved
    spec others = @comparison.choices[1..]
    saved >= 0 and others.all(it => it.cost >= next_best) and others.any(it => it.cost == next_best)
  }

  (try @comparison.choices.get(1)).cost - @comparison.choices[0].cost
}

// One truck's load. `parts` has the charges that grow while the container waits for it.
pub data Pickup { container: Container, day: Day, cost: Cents, parts: List<(Charge, Cents)> }

pub fn Advice.pickups(self, board: Board, choice: Choice) -> List<Pickup> {
  spec planned = @comparison.order_for(choice)
  claim result.map(pickup => pickup.container) == planned.map(place => @queue[place])
  claim every truck, pickup in result {
    pickup.day == @trucks.first_day + truck * @trucks.gap
      and pickup.cost == @comparison.costs[truck][planned[truck]]
  }

  // The parts leave out nothing that the wait adds, and have nothing else.
  claim every pickup in result {
    if pickup.container.journey.latest_day() <= @trucks.first_day
        and PlannedDay.of(pickup.day) is some(day) {
      spec waiting = Waiting {
        journey: pickup.container.journey,
        charges: board.contract_of(pickup.container).charges,
      }

      pickup.parts.sum(part => part.1)
        == waiting.final_bill(day, board.times) - waiting.final_bill(@trucks.first_day, board.times)
    }
  }

  order = @comparison.order_for(choice)
  List.filled_by(order.size, truck => {
    place = order[truck]
    container = @queue[place]
    day = @trucks.day_of(truck)
    parts = board.contract_of(container).charges.map(charge => {
      (charge, delay_cost(charge, container.journey, @trucks.first_day, day, board.times))
    })

    cost = @comparison.costs[truck][place] else panic("its truck can take it")
    Pickup { container, day, cost, parts: parts.filter(part => part.1 > 0) }
  })
}
