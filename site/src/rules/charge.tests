import ../testing/contracts { between }
import ../testing/dates { on_days }

fn dollars_due(charge: Charge, journey: Journey, days: [Day]) -> List<Int> {
  days.map(day => charge.due_on(journey, day) / 100)
}

test "a charge runs from its starting event to its stopping event, both days included" {
  charge = between(:left_port, :delivered, [(1, 10), (3, 25)])
  journey = on_days([100, 103, 104, 106, 110])
  expect dollars_due(charge, journey, [102, 103, 104, 105, 106, 107]) == [0, 10, 10, 25, 25, 0]
  expect charge.cost_through(journey, 104) == 2000
  expect charge.cost_through(journey, 200) == 7000
}

test "a contract may begin counting on the day after the event" {
  charge = Charge { ..between(:left_port, :delivered, [(1, 10), (3, 25)]), counts_start_day: false }
  journey = on_days([100, 103, 104, 106])
  expect dollars_due(charge, journey, [103, 104, 105, 106, 107]) == [0, 10, 10, 25, 0]
  expect charge.cost_through(on_days([100, 103, 103, 103]), 200) == 0
}

test "a charge costs nothing until its event happens, and runs on until the other does" {
  charge = between(:left_port, :delivered, [(1, 10)])
  expect charge.cost_through(on_days([100]), 500) == 0
  expect charge.cost_through(on_days([100, 101, 102]), 110) == 10000
}

test "a charge can't stop before it starts" {
  text = json.encode(between(:left_port, :delivered, [(1, 10)]))
  expect json.try_decode<Charge>(text) is not none
  expect json.try_decode<Charge>(text.replace("delivered", "landed")) is none
}

type Few = Int where 0 <= it <= 9

test "the stretches have each day on the clock once, at the rate that's due on it" (
  free: Few,
  stay: Few,
  counts_start_day: Bool,
) {
  bands: List<(u16, Int)> = [(u16(free + 1), 10), (u16(free + 3), 25)]
  charge = Charge { ..between(:left_port, :reached_border, bands), counts_start_day }
  trip = on_days([90, 100, 100 + stay, 120, 130, 140])
  stretches = charge.stretches(trip)
  for day in 90..=140 {
    covering = stretches.filter(it => it.first_day <= day < it.first_day + it.days)
    expect covering.size == (if charge.reading(trip, day) is :running(_) { 1 } else { 0 })
    expect covering.sum(it => Int(it.rate)) == charge.due_on(trip, day)
  }
}
