// Compares what's made of one container's trips with a slow model that walks the calendar.
import ../../testing/boards { board_with, invoice_for, trip }
import ../../testing/dates { december, in_december, january, on_days }
import ../invoice { Line }
import ../review
import ../warning

type Few = Int where 0 <= it <= 5

// A trip of one of two containers. An open one is still in port.
data DrawnTrip { is_first_number: Bool, landed: Few, days: Few, is_open: Bool }

type DrawnTrips = List<DrawnTrip> where 1 <= it.size <= 4

fn DrawnTrip.number(self) -> Str {
  if @is_first_number { "A1" } else { "B2" }
}

fn DrawnTrip.dates(self) -> List<Int> {
  landed = 1 + 2 * @landed
  if @is_open { [landed] } else { List.filled(5, landed) + [landed + @days] }
}

fn board_of(trips: [DrawnTrip]) -> Board {
  board_with(trips.map(it => trip(it.number(), in_december(it.dates()))))
}

// Each date in December on which a container is on two trips, with the places of those trips.
fn shared_dates(trips: [DrawnTrip]) -> List<(Int, Int, Int)> {
  var shared = List<(Int, Int, Int)>()
  for date in 1..=31 {
    for at, one in trips {
      for other_at, other in trips {
        are_out = [one.dates(), other.dates()].all(it => it[0] <= date <= (it.get(5) else 31))
        if at != other_at and one.number() == other.number() and are_out {
          shared.push((date, at, other_at))
        }
      }
    }
  }

  shared
}

test "a trip is refused just if it would share a new day, even on a board that has overlaps" (
  trips: DrawnTrips,
  place: Few,
  entered: DrawnTrip,
) {
  before = board_of(trips)
  var wanted: List<DrawnTrip> = trips
  if place < trips.size { wanted[place] = entered } else { wanted.push(entered) }

  var board = copy before, is_refused = false
  board.save_container(Container {
    ..before.containers[0],
    id: before.containers.get(place)?.id else unsaved,
    number: entered.number(),
    journey: on_days(in_december(entered.dates())),
  }) catch _ {
    is_refused = true
  }

  expect is_refused == shared_dates(wanted).any(it => not shared_dates(trips).has(it))
  expect not is_refused or board == before
}

test "an invoice for nothing is fine to pay just if its trip overlaps no other" (
  trips: DrawnTrips,
) {
  var board = board_of(trips)
  for id in board.containers.map(it => it.id) { board.save_invoice(id, invoice_for("P", 1, 1, 0)) }

  for at, found in review.all(board, january(9)).reversed() {
    expect (found.verdict() == :fine_to_pay) == shared_dates(trips).all(shared => shared.1 != at)
  }
}

test "an invoice points to the trips that have its billed days, unless its own has one" (
  trips: DrawnTrips,
  drawn: [(Few, Few, Bool); 2],
) {
  board = board_of(trips)
  lines = drawn.map(((from, more, is_free)) => Line {
    from: december(3 * from),
    to: december(3 * from + more),
    rate: if is_free { 0 } else { 5000 },
  })

  billed =
    drawn.filter(it => not it.2).flat_map(it => List.filled_by(it.1 + 1, at => 3 * it.0 + at))
  with_a_day = trips
    .filter(it => it.number() == trips[0].number())
    .map(it => it.dates())
    .filter(dates => billed.any(date => dates[0] <= date <= (dates.get(5) else 31)))
  found = warning.likelier_trips(board, board.containers[0], Invoice {
    ..invoice_for("P", 1, 1, 0),
    lines,
  })

  expect found
    == (if with_a_day.has(trips[0].dates()) {
      []
    } else {
      with_a_day.map(it => on_days(in_december(it)))
    })
}

test "a board that was saved with a container on two open trips can finish them, but not add a third" {
  text = json.encode(with_containers(2)).replace(`"number":"2"`, `"number":"1"`)
  var board = Board.from_backup(text) else panic("that's a board")
  expect board.save_container(Container {
    ..board.containers[0],
    id: unsaved,
  }) fails Refusal.overlaps(on_days([20_000]))

  board.change_container(2, it => it.record(on_days([20_000, 20_001])))
  board.change_container(2, it => it.record(on_days(List.filled(6, 20_001))))
  expect board.change_container(2, it => it.record(on_days([20_000]))) fails Refusal.overlaps(
    on_days([20_000])
  )
}
