// Shares out containers among as many trucks, one each. `costs[truck][container]` is what it costs
// for that truck to take that container, and an order lists each truck's container.
import ./assignment_search

pub spec fn is_order(order: [Int], count: Int) -> Bool {
  is_permutation(order, range_list(0, count))
}

pub spec fn total(costs: [List<Int>], order: [Int]) -> Int {
  last = order.last() else return 0
  total(costs, order[..order.size - 1]) + (costs.get(order.size - 1)?.get(last) else 0)
}

// No order that begins with the same container costs less.
pub spec fn is_cheapest(costs: [List<Int>], order: [Int]) -> Bool {
  every other: List<Int> {
    if is_order(other, costs.size) and other.first() == order.first() {
      total(costs, order) <= total(costs, other)
    }
  }
}

// For each container that the first truck could take, the cheapest order for all the trucks.
pub fn cheapest_orders(costs: [List<Int>]) -> List<List<Int>> {
  require every row in costs { row.size == costs.size }
  claim result.size == costs.size
  claim every first, order in result {
    is_order(order, costs.size) and order.first() == first and is_cheapest(costs, order)
  }

  found = assignment_search.propose(costs)
  if found.orders.size != costs.size or found.prices.size != costs.size {
    panic("the search left out a container")
  }

  for first, order in found.orders {
    if order.first() != first or not is_supported(costs, order, found.prices) {
      panic("the search's order isn't the cheapest")
    }
  }

  found.orders
}

// Suppose that each container also had a price, and every truck but the first has the one that's
// cheapest for it with the price added. Every order pays all the prices, so none can beat this one.
fn is_supported(costs: [List<Int>], order: [Int], prices: [Int]) -> Bool {
  require prices.size == costs.size and every row in costs { row.size == costs.size }
  claim if result { is_order(order, costs.size) and is_cheapest(costs, order) }

  if order.sorted() != List.filled_by(costs.size, container => container) { return false }
  for truck in 1..costs.size {
    invariant every done in 1..truck { is_content(costs[done], order[done], prices) }

    own = costs[truck][order[truck]] + prices[order[truck]]
    for other, price in prices {
      if costs[truck][other] + price < own { return false }
    }
  }

  prove every other: List<Int> {
    if is_order(other, costs.size) and other.first() == order.first() {
      total(costs, order) <= total(costs, other)
    }
  } by {
    no_dearer_with_prices(costs, order, other, prices)

    // Both orders pay the same prices in all, so the prices cancel out.
    permutation_sum(order, other, container => prices.get(container) else 0)
  }

  true
}

spec fn is_content(costs: [Int], own: Int, prices: [Int]) -> Bool {
  0 <= own < costs.size == prices.size
    and every other in 0..costs.size { costs[own] + prices[own] <= costs[other] + prices[other] }
}

proof fn no_dearer_with_prices(costs: [List<Int>], order: [Int], other: [Int], prices: [Int]) {
  require order.size == other.size <= costs.size and order.first() == other.first()
  require every container in other { 0 <= container < prices.size }
  require every truck in 1..order.size { is_content(costs[truck], order[truck], prices) }
  claim total(costs, order) + order.sum(container => prices.get(container) else 0)
    <= total(costs, other) + other.sum(container => prices.get(container) else 0)

  if order.size > 0 {
    no_dearer_with_prices(costs, order[..order.size - 1], other[..order.size - 1], prices)
  }
}
