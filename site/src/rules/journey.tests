import ../testing/dates { on_days, usual_times }

test "the rest of a trip is projected from the typical times" {
  expect on_days([100]).projected(101, usual_times).days == [100, 104, 106, 107, 110, 115]
  expect on_days([100, 101, 109]).projected(109, usual_times).days == [100, 101, 109, 110, 113, 118]
}

test "a stage that has overrun is expected to end today" {
  expect on_days([100]).projected(120, usual_times).days == [100, 120, 122, 123, 126, 131]
}

test "a trip that's over is left as it was" {
  journey = on_days([1, 2, 3, 4, 5, 6])
  expect journey.latest() == :returned
  expect journey.projected(50, usual_times) == journey
}

test "events may share a day, but can't go backward" {
  expect Journey.of([7, 7, 7]) is not none
  expect Journey.of([7, 9, 8]) is none
  expect Journey.of([]) is none
  expect Journey.of([1, 2, 3, 4, 5, 6, 7]) is none
}

test "a container moves on one stage at a time, and back by any number" {
  journey = on_days([1, 2, 3])
  expect journey.moved_to(:delivered, 9) == on_days([1, 2, 3, 9])
  expect journey.moved_to(:reached_border, 9) == journey
  expect journey.moved_to(:landed, 9) == on_days([1])
  expect journey.moved_to(:left_empty, 9) is none
}

test "a clock that was set back can't put a move before the last one" {
  expect on_days([5]).moved_to(:left_port, 3) == on_days([5, 5])
}
