import ./sample

const today: Day = 20_878

test "the queue has only the containers that are ready at that depot" {
  advice = Advice.of(sample.board(today), :mombasa, today)
  expect advice.queue.map(it => it.cargo) == ["Floor tiles", "Solar panels", "Apples"]
  expect advice.held.map(it => it.cargo) == ["Printing paper"]
  expect advice.advised()?.cargo == "Apples" and advice.saving() == 22_500
}

test "each pickup's parts add up to its cost, and the pickups to the choice's" (wait: u8) {
  board = sample.board(today)
  for depot in Depot.all {
    advice = Advice.of(board, depot, today + wait)
    for choice in advice.comparison.choices {
      pickups = advice.pickups(board, choice)
      expect pickups.all(pickup => pickup.parts.sum(part => part.1) == pickup.cost)
      expect pickups.sum(pickup => pickup.cost) == choice.cost
    }
  }
}

test "a clock that was set back doesn't send a truck before its container has landed" {
  expect Advice.of(sample.board(today), :mombasa, today - 10).trucks.first_day == today - 3
}

test "an empty depot has no advice" {
  advice = Advice.of(Board(), :kampala, today)
  expect advice.advised() is none and advice.saving() is none
}
