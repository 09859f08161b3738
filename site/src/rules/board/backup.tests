import ../../testing/boards { bills_of }
import ../../testing/dates { default_today }
import ../advice { Advice }
import ../review
import ../sample

test "a saved board reads back, unless a container has lost its contract" {
  text = json.encode(with_containers(2))
  expect json.try_decode<Board>(text) == with_containers(2)
  expect json.try_decode<Board>(text.replace(`"id":100`, `"id":101`)) is none
}

test "a backup is refused if two containers share an id, or its trucks are off the calendar" {
  text = json.encode(Board { ..with_containers(2), last_id: 100 })
  expect Board.from_backup(text) is not none
  expect Board.from_backup(text.replace(`"id":2`, `"id":1`)) is none
  expect Board.from_backup(text.replace(`"last_id":100`, `"last_id":99`)) == Board.from_backup(text)
  expect Board.from_backup(text.replace(`"id":2`, `"id":4294967296`)) is none
  expect Board.from_backup(text.replace("10957", "2932896")) is none
  expect Board.from_backup(`{}`) is none
}

type Behind = u32 where it <= 25
type DaysLeft = Int where 0 <= it <= 40

test "any board that the page backs up can be restored whole" (
  last_id: Behind,
  days_left: DaysLeft,
  gap: trucks.Gap,
) {
  today = latest_day - days_left
  var board = Board { ..sample.board(today), last_id }
  board.set_trucks(:mombasa, Trucks { first_day: today, gap })
  board.send(:mombasa, board.containers[0].id, today)
  expect Board.from_backup(json.encode(board)) == Board { ..board, last_id: 25 }
}

test "bookings are backed up, and a backup is refused if a day has 0 or 51 trucks" {
  var board = Board()
  board.set_trucks(:kampala, Trucks {
    first_day: 20_003,
    gap: 5,
    booked: Map.of_pairs([(20_004, 50)]),
  })

  text = json.encode(board)
  expect Board.from_backup(text) == board
  expect Board.from_backup(text.replace("[20004,50]", "[20004,{each(0, 51)}]")) is none
}

test "an expected day is backed up, and refused if it's off the calendar or its container is ready" {
  var board = with_containers(1)
  board.change_container(1, it => it.expect_on(20_010))
  text = json.encode(board)
  expect Board.from_backup(text) == board
  expect Board.from_backup(text.replace("20010", "2932896")) is none
  expect Board.from_backup(text.replace(`"is_ready":false`, `"is_ready":true`)) is none
}

test "a backup is refused if its extra free days aren't 1 to 90, or have no charge" {
  text = json.encode(with_extra_days())
  expect Board.from_backup(text) == with_extra_days()
  expect Board.from_backup(text.replace("[7,3]", each("[7,0]", "[7,91]", "[9,3]"))) is none
}

test "extra free days fit after the most free days that a backup can have" {
  text = json.encode(with_extra_days())
  board = Board.from_backup(text.replace(`"first_day":5,`, `"first_day":65535,`))
    else panic("that's a board")
  expect board.charges_of(board.containers[0]).map(it => it.tariff.free_days()) == [65_537, 65_624]
  expect Board.from_backup(text.replace(`"first_day":5,`, `"first_day":65536,`)) is none
}

// Where each run of digits begins and ends.
fn numbers_in(text: Str) -> List<(Int, Int)> {
  var found = List<(Int, Int)>()
  for at, byte in text.bytes {
    if not byte.is_digit() { continue }
    if edit found.last() is some(run) and run.1 == at {
      run.1 += 1
    } else {
      found.push((at, at + 1))
    }
  }

  found
}

test "a backup with any one number edited is refused, or else can be priced, advised and checked" {
  set_time_limit(120s)
  today = default_today
  var saved = sample.board(today)
  saved.change_container(saved.containers[3].id, it => it.expect_on(today + 1))
  saved.set_trucks(:mombasa, Trucks { ..saved.trucks[0], booked: Map.of_pairs([(today + 1, 2)]) })
  charge_id = saved.contracts[0].charges[0].id
  saved.change_container(saved.containers[0].id, it => it.extra_days[charge_id] = 5)
  text = json.encode(saved)
  edited = each("0", "-1", "47481", "65535", "2932896", "4294967295")
  for (from, to) in numbers_in(text) {
    board = Board.from_backup("{text[..from]}{edited}{text[to..]}") else continue
    expect bills_of(board, today).all(bill => bill.projected() >= 0)
    expect Depot.all.all(depot => not Advice.of(board, depot, today).advised().is_empty())
    expect review.all(board, today).size == 2
  }
}
