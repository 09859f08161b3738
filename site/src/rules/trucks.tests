fn trucks_with(first_day: Day, gap: Gap, booked: List<(Day, TruckCount)>) -> Trucks {
  Trucks { first_day, gap, booked: Map.of_pairs(booked) }
}

test "booked trucks come on top of the regular one, in whatever order they were booked" {
  trucks = trucks_with(9, 2, [(14, 1), (9, 2)])
  expect trucks.leaving_days(List.filled(7, 9)) == [9, 9, 9, 11, 13, 14, 15]
  expect trucks.leaving_days([]) == []
}

test "booked trucks are loaded first, so the regular one is still there the next day" {
  expect trucks_with(9, 5, [(9, 2)]).leaving_days([9, 9, 10, 10]) == [9, 9, 10, 15]
}

test "a booked truck with no load is gone, and the regular one waits" {
  expect trucks_with(9, 5, [(8, 3), (10, 1)]).leaving_days([11, 11]) == [11, 16]
}
