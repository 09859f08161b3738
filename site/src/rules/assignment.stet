// Shares out containers among as many trucks, one each. `costs[truck][container]` is what it costs
// for that truck to take that container, or none if it can't. An order lists each truck's
// container.
import ./assignment_search { Proposal }

// Each container goes once, on a truck that can take it.
pub spec fn is_order(costs: [List<Int?>], order: [Int]) -> Bool {
  is_permutation(order, range_list(0, costs.size))
    and every truck, container in order { can_take(costs, truck, container) }
}

pub spec fn can_take(costs: [List<Int?>], truck: Int, container: Int) -> Bool {
  cell(costs, truck, container) is not none
}

spec fn cell(costs: [List<Int?>], truck: Int, container: Int) -> Int? {
  try (try costs.get(truck)).get(container)
}

pub spec fn total(costs: [List<Int?>], order: [Int]) -> Int {
  last = order.last() else return 0
  total(costs, order[..order.size - 1]) + (cell(costs, order.size - 1, last) else 0)
}

// No order that begins with the same container costs less.
pub spec fn is_cheapest(costs: [List<Int?>], order: [Int]) -> Bool {
  every other: List<Int> {
    if is_order(costs, other) and other.first() == order.first() {
      total(costs, order) <= total(costs, other)
    }
  }
}

// For each container that the first truck could take, a cheapest order for all the trucks.
pub fn cheapest_orders(costs: [List<Int?>]) -> Proposal {
  require every row in costs { row.size == costs.size }
  claim every order in result.orders {
    order.size > 0 and is_order(costs, order) and is_cheapest(costs, order)
  }

  claim every first in 0..costs.size {
    costs[0][first] is none or any order in result.orders { order[0] == first }
  }

  claim every later, order in result.orders {
    every earlier in 0..later { result.orders[earlier][0] < order[0] }
  }

  firsts = List.filled_by(costs.size, at => Int(at)).filter(at => costs[0][at] is not none)
  found = assignment_search.propose(costs, firsts)
  if found.orders.size != firsts.size or found.prices.size != costs.size {
    panic("the search left out a container")
  }

  floors = costs.map(row => least_with_prices(row, found.prices))
  for at, order in found.orders {
    if order.first() != firsts[at] or not is_supported(costs, order, found.prices, floors) {
      panic("the search's order isn't the cheapest")
    }
  }

  found
}

// Of the orders that begin as this cheapest one does and cost the same, the one whose second truck
// has the lowest container, then its third, and so on. That it's the lowest is only tested.
pub fn settle_ties(costs: [List<Int?>], order: [Int], prices: [Int]) -> List<Int> {
  claim is_order(costs, result) and result.first() == order.first()
  claim total(costs, result) == total(costs, order)

  settled = assignment_search.settle_ties(costs, order, prices)
  is_equal = settled.first() == order.first() and cost_of(costs, settled) == cost_of(costs, order)
  if not is_equal or not has_each_once(settled, costs.size) { panic("a tie changed the cost") }
  settled
}

pub fn cost_of(costs: [List<Int?>], order: [Int]) -> Int {
  claim result == total(costs, order)
  claim every truck, container in order { can_take(costs, truck, container) }

  var cost = 0
  for truck, container in order {
    cost += costs[truck][container] else panic("that truck can't take that container")
  }

  cost
}

fn has_each_once(order: [Int], count: Size) -> Bool {
  claim if result { is_permutation(order, range_list(0, count)) }

  order.sorted() == List.filled_by(count, container => container)
}

// The least that a truck could pay for a container, with that container's price added.
fn least_with_prices(costs: [Int?], prices: [Int]) -> Int {
  claim is_floor(result, costs, prices)

  var least = Int.max_value()
  for container, offer in costs {
    if offer is some(cost) { least = min(least, cost + prices[container]) }
  }

  least
}

spec fn is_floor(floor: Int, costs: [Int?], prices: [Int]) -> Bool {
  every container, offer in costs {
    if offer is some(cost) { floor <= cost + (prices.get(container) else 0) }
  }
}

// Suppose that each container also had a price, and every truck but the first has the one that's
// cheapest for it with the price added. Every order pays all the prices, so none can beat this one.
fn is_supported(costs: [List<Int?>], order: [Int], prices: [Int], floors: [Int]) -> Bool {
  require prices.size == floors.size == costs.size and every row in costs { row.size == costs.size }
  proved require every truck, row in costs { is_floor(floors[truck], row, prices) }
  claim if result { is_order(costs, order) and is_cheapest(costs, order) }

  if not has_each_once(order, costs.size) { return false }
  for truck, container in order {
    invariant every done in 0..truck { can_take(costs, done, order[done]) }
    invariant every done in 1..truck { paid(costs, done, order[done], prices) == floors[done] }

    cost = costs[truck][container] else return false
    if truck > 0 and cost + prices[container] != floors[truck] { return false }
  }

  prove every other: List<Int> {
    if is_order(costs, other) and other.first() == order.first() {
      total(costs, order) <= total(costs, other)
    }
  } by {
    no_dearer_with_prices(costs, order, other, prices)

    // Both orders pay the same prices in all, so the prices cancel out.
    permutation_sum(order, other, container => prices.get(container) else 0)
  }

  true
}

spec fn paid(costs: [List<Int?>], truck: Int, container: Int, prices: [Int]) -> Int {
  (cell(costs, truck, container) else 0) + (prices.get(container) else 0)
}

proof fn no_dearer_with_prices(costs: [List<Int?>], order: [Int], other: [Int], prices: [Int]) {
  require order.size == other.size and order.first() == other.first()
  require every truck in 1..order.size {
    paid(costs, truck, order[truck], prices) <= paid(costs, truck, other[truck], prices)
  }

  claim total(costs, order) + order.sum(container => prices.get(container) else 0)
    <= total(costs, other) + other.sum(container => prices.get(container) else 0)

  if order.size > 0 {
    no_dearer_with_prices(costs, order[..order.size - 1], other[..order.size - 1], prices)
  }
}
