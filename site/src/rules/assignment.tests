import random

type SmallCost = Int where 0 <= it <= 30
type Count = Int where 0 <= it <= 5
type LongCount = Int where 6 <= it <= 40

// Every way to finish an order, with its cost.
fn finishes(costs: [List<Int?>], begun: List<Int>, spent: Int) -> List<(Int, List<Int>)> {
  row = costs.get(begun.size) else return [(spent, begun)]
  var found = List<(Int, List<Int>)>()
  for next, offer in row {
    if offer is some(cost) and not begun.has(next) {
      found.append(finishes(costs, begun + [next], spent + cost))
    }
  }

  found
}

// Bars each container from some of the first trucks, but leaves an order possible.
fn barred(count: Int, seed: u32, cost: fn(Int, Int) -> Int) -> List<List<Int?>> {
  var rng = random.new(seed)
  var first_trucks = List.filled_by(count, at => if seed % 3 == 0 { 0 } else { rng.below(at + 1) })
  rng.shuffle(edit first_trucks)
  List.filled_by(count, truck => {
    List.filled_by(count, at => if truck < first_trucks[at] { none } else { some(cost(truck, at)) })
  })
}

test "each order is the cheapest, and the lowest of those, as trying every one finds" (
  count: Count,
  cells: [SmallCost; 25],
  seed: u32,
) {
  for spread in [2, 3, 31] {
    costs = barred(count, seed, (truck, at) => cells[truck * 5 + at] % spread)
    found = cheapest_orders(costs)
    expect found.orders.size == (costs.first()?.count(cost => cost is not none) else 0)
    for order in found.orders {
      best = finishes(costs, [], 0).filter(it => it.1[0] == order[0]).min()
      expect best == (cost_of(costs, order), settle_ties(costs, order, found.prices))
    }
  }
}

// An order that failed the check would panic, and take the page's advice with it.
test "the search passes the check on long queues, with many ties or with none" (
  count: LongCount,
  seed: u32,
) {
  var rng = random.new(seed)
  for spread in [2, 10, 1_000_000_000] {
    costs = barred(count, seed, (_, _) => rng.below(spread))
    found = cheapest_orders(costs)
    expect found.orders.size == costs[0].count(cost => cost is not none)

    // However the search came by an order, settling its ties leaves one that's settled throughout.
    settled = settle_ties(costs, found.orders[0], found.prices)
    rest = settled[1..].sorted()
    later_costs = costs[1..].map(row => rest.map(container => row[container]))
    later = cheapest_orders(later_costs)
    best = later.orders.min_by(order => cost_of(later_costs, order)) else panic("there's an order")
    expect settle_ties(later_costs, best, later.prices).map(at => rest[at]) == settled[1..]
  }
}

test "containers keep their order when it makes no difference" {
  costs = List.filled(4, List.filled(4, some(0)))
  found = cheapest_orders(costs)
  expect settle_ties(costs, found.orders[0], found.prices) == [0, 1, 2, 3]
}

test "the check refuses an order that could be bettered, or isn't possible" {
  costs: List<List<Int?>> = [[0, 0, none], [0, 1, 5], [0, 5, 1]]
  expect is_supported(costs, [0, 1, 2], [9, 0, 0], [9, 1, 1])
  expect not is_supported(costs, [0, 2, 1], [9, 0, 0], [9, 1, 1])
  expect not is_supported(costs, [0, 1, 1], [9, 0, 0], [9, 1, 1])
  expect not is_supported(costs, [2, 1, 0], [1, 0, 0], [0, 1, 1])
}
