// The dispatch advice for one depot, from the board as it stands.
import ./board { Board, Container }
import ./charge { Charge }
import ./dispatch { Choice, Comparison, Depot, Trucks, Waiting, compare, delay_cost }
import ./journey { Day }
import ./tariff { Cents }

// `queue` has the containers that a truck could take, with the longest wait first, and `held` has
// the others at the depot.
pub data Advice {
  depot: Depot,
  trucks: Trucks,
  queue: List<Container>,
  held: List<Container>,
  comparison: Comparison,
}

pub fn Advice.of(board: Board, depot: Depot, today: Day) -> Advice {
  // No truck is planned for a day that has gone, or for a container that it couldn't take.
  claim result.trucks.first_day >= today
  claim every container in result.queue {
    container.is_ready and container.journey.latest() == depot.arrival
  }

  here = board.containers.filter(container => container.journey.latest() == depot.arrival)
  queue = here.filter(it => it.is_ready).sorted_by(it => it.journey.latest_day())
  saved = board.trucks[Int(depot)]
  last_arrival = queue.last()?.journey.latest_day() else today
  trucks = Trucks { ..saved, first_day: max(saved.first_day, max(today, last_arrival)) }
  waiting = queue.map(it => Waiting { journey: it.journey, charges: board.contract_of(it).charges })
  comparison = compare(waiting, trucks, board.times)
  Advice { depot, trucks, queue, held: here.filter(it => not it.is_ready), comparison }
}

// The container that the next truck takes under this choice.
pub fn Advice.taken(self, choice: Choice) -> read Container { @queue[choice.order[0]] }

pub fn Advice.advised(self) -> read Container? { @taken(try @comparison.choices.first()) }

// How much less the advised choice costs than the next best, if there's another.
pub fn Advice.saving(self) -> Cents? {
  (try @comparison.choices.get(1)).cost - @comparison.choices[0].cost
}

// One truck's load. `parts` has the charges that grow while the container waits for it.
pub data Pickup { container: Container, day: Day, cost: Cents, parts: List<(Charge, Cents)> }

pub fn Advice.pickups(self, board: Board, choice: Choice) -> List<Pickup> {
  List.filled_by(choice.order.size, truck => {
    place = choice.order[truck]
    container = @queue[place]
    day = @trucks.day_of(truck)
    parts = board.contract_of(container).charges.map(charge => {
      (charge, delay_cost(charge, container.journey, @trucks.first_day, day, board.times))
    })

    cost = @comparison.costs[truck][place]
    Pickup { container, day, cost, parts: parts.filter(part => part.1 > 0) }
  })
}
