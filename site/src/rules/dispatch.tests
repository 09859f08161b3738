import ../testing/contracts { between }
import ../testing/dates { on_days, usual_times }

const every_two_days = Trucks { first_day: 100, gap: 2 }

fn in_port(landed: Day, bands: [(u16, Int)]) -> Waiting {
  Waiting {
    journey: on_days([landed]),
    charges: [between(:landed, :left_port, bands)],
    ready_day: 100,
  }
}

fn ranking(queue: [Waiting]) -> List<(List<Int>, Int)> {
  comparison = compare(queue, every_two_days, usual_times)
  comparison.choices.map(it => (comparison.order_for(it), it.cost / 100))
}

test "a large bill that's already run up doesn't win the truck" {
  long_stay = in_port(10, [(1, 20)])
  about_to_rise = in_port(97, [(5, 50)])
  expect ranking([long_stay, about_to_rise]) == [([1, 0], 40), ([0, 1], 100)]
}

test "the advice looks past the second truck" {
  // Two containers are free until the second truck, and ruinous after it. Only one can have it.
  steady = in_port(90, [(1, 10)])
  cliff = in_port(100, [(4, 500)])
  steeper = in_port(100, [(4, 600)])
  expect ranking([steady, cliff, steeper]) == [([1, 2, 0], 40), ([2, 1, 0], 40), ([0, 2, 1], 1000)]
}

test "a wait today counts the dearer days that it adds at the end of the trip" {
  // Leaving on day 100 gets the container back on day 111, its last free day.
  line_fee = between(:landed, :returned, [(13, 30), (14, 70)])
  expect delay_cost(line_fee, on_days([100]), 100, 102, usual_times) == 10000
}

test "a charge that has stopped, or hasn't started, can't be avoided by leaving sooner" {
  journey = on_days([50, 80, 82, 90])
  expect delay_cost(between(:landed, :left_port, [(1, 40)]), journey, 100, 110, usual_times) == 0
  expect delay_cost(between(:left_empty, :returned, [(1, 40)]), journey, 100, 110, usual_times) == 0
  expect delay_cost(between(:landed, :returned, [(1, 40)]), journey, 100, 110, usual_times) == 40000
}

test "when nothing is at stake the queue keeps its order" {
  free = in_port(100, [(60, 10)])
  expect ranking([free, free, free])[0] == ([0, 1, 2], 0)
  expect ranking([]) == []
}
