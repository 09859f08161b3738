import random

type SmallCost = Int where 0 <= it <= 30
type Count = Int where 0 <= it <= 5
type LongCount = Int where 6 <= it <= 40

fn cost_of(costs: [List<Int>], order: [Int]) -> Int {
  List.filled_by(order.size, truck => costs[truck][order[truck]]).sum()
}

// Tries every way to finish an order.
fn least_after(costs: [List<Int>], begun: List<Int>) -> Int {
  unused = List.filled_by(costs.size, at => Int(at)).filter(container => not begun.has(container))
  unused.map(next => least_after(costs, begun + [next])).min() else cost_of(costs, begun)
}

test "each order costs as little as trying every one finds" (count: Count, cells: [SmallCost; 25]) {
  costs = List.filled_by(count, truck => List.filled_by(count, at => Int(cells[truck * 5 + at])))
  for first, order in cheapest_orders(costs) {
    expect order[0] == first
    expect cost_of(costs, order) == least_after(costs, [first])
  }
}

// An order that failed the check would panic, and take the page's advice with it.
test "the search passes the check on long queues, with many ties or with none" (
  count: LongCount,
  seed: u32,
) {
  var rng = random.new(seed)
  for spread in [2, 10, 1_000_000_000] {
    costs = List.filled_by(count, _ => List.filled_by(count, _ => rng.below(spread)))
    expect cheapest_orders(costs).size == count
  }
}

test "containers keep their order when it makes no difference" {
  expect cheapest_orders(List.filled(4, List.filled(4, 0)))[0] == [0, 1, 2, 3]
}

test "the check refuses an order that could be bettered" {
  costs: List<List<Int>> = [[0, 0, 0], [0, 1, 5], [0, 5, 1]]
  expect is_supported(costs, [0, 1, 2], [9, 0, 0])
  expect not is_supported(costs, [0, 2, 1], [9, 0, 0])
  expect not is_supported(costs, [0, 1, 1], [9, 0, 0])
}
