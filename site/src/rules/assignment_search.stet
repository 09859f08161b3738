// Searches for the cheapest ways to share out containers among trucks, by the method of shortest
// augmenting paths. Nothing here is proved, since assignment.stet checks each answer.
//
// `costs[truck][container]` is what it costs for that truck to take that container.

// `orders[first]` lists each truck's container, when the first truck takes container `first`.
// `prices` is the evidence that each order is the cheapest that begins that way.
pub data Proposal { orders: List<List<Int>>, prices: List<Int> }

// Which truck, if any, has each container.
type Takers = List<Int?>

// For each container, the least that it would cost to free it, and which container its truck would
// then take instead. That one may have to be freed in turn.
type Swaps { extra: List<Int>, instead: List<Int> }

// Trucks are added from the last to the first, and the assignment is kept cheapest at every step.
// So when the first truck's turn comes, one set of swaps prices every choice that it has.
pub fn propose(costs: [List<Int>]) -> Proposal {
  var takers: Takers = List.filled(costs.size, none)
  for truck in reverse 1..costs.size {
    swaps = cheapest_swaps(costs, takers)
    give(edit takers, truck, best_choice(costs[truck], takers, swaps), swaps)
  }

  last_swaps = cheapest_swaps(costs, takers)
  orders = List.filled_by(costs.size, first => order_from(first, takers, last_swaps))
  Proposal { orders, prices: last_swaps.extra }
}

// Where costs are equal, a later truck takes a container from further down the list.
fn best_choice(costs: [Int], takers: [Int?], swaps: Swaps) -> Int {
  List.filled_by(costs.size, container => container).min_by(container => {
    (costs[container] + swaps.extra[container], takers[container] is not none, -container)
  }) else panic("there's a container for every truck")
}

fn cheapest_swaps(costs: [List<Int>], takers: [Int?]) -> Swaps {
  spare = takers.find_where(taker => taker is none) else 0
  var swaps = Swaps { extra: List.filled(takers.size, 0), instead: List.filled(takers.size, spare) }
  for container, taker in takers {
    truck = taker else continue
    swaps.extra[container] = costs[truck][spare] - costs[truck][container]
  }

  // A chain of swaps visits each container at most once, which bounds the number of rounds.
  for _ in takers {
    if not swaps.improve(costs, takers) { break }
  }

  swaps
}

// Returns whether any container could be freed more cheaply than before.
fn Swaps.improve(edit self, costs: [List<Int>], takers: [Int?]) -> Bool {
  var has_improved = false
  for container, taker in takers {
    row = costs[taker else continue]
    for other, cost in row {
      extra = cost - row[container] + @extra[other]
      if extra < @extra[container] {
        @extra[container] = extra
        @instead[container] = other
        has_improved = true
      }
    }
  }

  has_improved
}

// Gives a truck a container, and moves along the trucks that have to make way.
fn give(edit takers: Takers, truck: Int, container: Int, swaps: Swaps) {
  var moving: Int? = truck, wanted = container
  while moving is not none {
    moving = replace(edit takers[wanted], moving)
    wanted = swaps.instead[wanted]
  }
}

fn order_from(first: Int, take takers: Takers, swaps: Swaps) -> List<Int> {
  give(edit takers, 0, first, swaps)
  var order = List.filled(takers.size, 0)
  for container, taker in takers {
    order[taker else panic("every container has a truck by now")] = container
  }

  order
}
