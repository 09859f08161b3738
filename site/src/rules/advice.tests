import ../testing/boards { board_with, expect_on, trip, trucks_from }
import ../testing/contracts { high, round_trip_fee }
import ../testing/dates { default_today, january }
import ./sample

const today = default_today

test "the queue has only the containers that are ready at that depot" {
  advice = Advice.of(sample.board(today), :mombasa, today)
  expect advice.queue.map(it => it.cargo) == ["Floor tiles", "Solar panels", "Apples"]
  expect advice.held.map(it => it.cargo) == ["Printing paper"]
  expect advice.advised().map(it => it.cargo) == ["Apples"] and advice.saving() == 22_500
}

test "each pickup's parts add up to its cost, and the pickups to the choice's" (wait: u8) {
  board = sample.board(today)
  for depot in Depot.all {
    advice = Advice.of(board, depot, today + wait)
    for choice in advice.comparison.choices {
      pickups = advice.pickups(choice, board.times)
      expect pickups.all(pickup => pickup.parts.sum(part => part.1) == pickup.cost)
      expect pickups.sum(pickup => pickup.cost) == choice.cost
    }
  }
}

test "a clock that was set back doesn't send a truck before its container has landed" {
  plan = Advice.of(sample.board(today), :mombasa, today - 10).plan
  expect plan.map(it => (it.container.cargo, today - it.day))
    == [("Floor tiles", 10), ("Solar panels", 5), ("Apples", 3)]
}

test "an empty depot has no advice" {
  advice = Advice.of(Board(), :kampala, today)
  expect advice.advised().is_empty() and advice.saving() is none
}

test "a slower road pushes the days that a wait adds into a dearer band" {
  // Leaving today gets a container back on day 11 of its fee, and the second truck on day 13.
  contract = round_trip_fee([(1, 10), (14, 100)])
  var board =
    board_with(["A", "B"].map(it => trip(it, [today], contract: contract, is_ready: true)))
  expect Advice.of(board, :mombasa, today).comparison.choices[0].cost == 2000
  board.times = [4, 2, 1, 3, 5]
  expect Advice.of(board, :mombasa, today).comparison.choices[0].cost == 11_000
}

test "a tie at Kampala goes to the first to get there, and not the first to land" {
  contract = round_trip_fee([(1, 10)])
  board = board_with([
    trip("A", [today - 30, today - 9, today - 8, today - 2], contract: contract, is_ready: true),
    trip("B", [today - 10, today - 9, today - 8, today - 7], contract: contract, is_ready: true),
  ])
  advice = Advice.of(board, :kampala, today)
  expect advice.advised().map(it => it.number) == ["B"] and advice.saving() == 0
}

// Each truck's container, date in January and avoidable dollars.
fn planned(board: Board, date: Int) -> List<(Text, Int, Int)> {
  plan = Advice.of(board, :mombasa, january(date)).plan
  plan.map(it => (it.container.number, it.day - january(0), it.cost / 100))
}

test "an expected container joins the plan from its day, but never before tomorrow" {
  var board = board_with(
    [
      trip("A", [january(1)], is_ready: true),
      trip("B", [january(2)], is_ready: true),
      trip("H", [january(1)], contract: high),
    ],
    trucks: trucks_from(9, 2, []),
  )
  expect planned(board, 9) == [("A", 9, 0), ("B", 11, 100)]
  expect_on(edit board, "H", january(11))
  expect planned(board, 9) == [("A", 9, 0), ("H", 11, 0), ("B", 13, 200)]
  expect planned(board, 11) == [("A", 11, 0), ("H", 13, 0), ("B", 15, 200)]
  expect planned(board, 12) == [("A", 12, 0), ("H", 14, 0), ("B", 16, 200)]
}

test "no truck is held back for a dearer container that's expected tomorrow" {
  var board = board_with(
    [trip("A", [january(9)], is_ready: true), trip("H", [january(1)], contract: high)],
    trucks: trucks_from(9, 5, []),
  )
  expect_on(edit board, "H", january(10))
  expect planned(board, 9) == [("A", 9, 0), ("H", 14, 0)]
}
