// Backups that have been edited by hand.
import json
import ../testing/boards { bills_of }
import ../testing/dates { default_today }
import ./advice { Advice }
import ./board { Board }
import ./dispatch { Depot }
import ./review
import ./sample
import ./trucks { Trucks }

// Where each run of digits begins and ends.
fn numbers_in(text: Str) -> List<(Int, Int)> {
  var found = List<(Int, Int)>()
  for at, byte in text.bytes {
    if not byte.is_digit() { continue }
    if edit found.last() is some(run) and run.1 == at {
      run.1 += 1
    } else {
      found.push((at, at + 1))
    }
  }

  found
}

test "a backup with any one number edited is refused, or else can be priced, advised and checked" {
  set_time_limit(120s)
  today = default_today
  var saved = sample.board(today)
  saved.change_container(saved.containers[3].id, it => it.expect_on(today + 1))
  saved.set_trucks(:mombasa, Trucks { ..saved.trucks[0], booked: Map.of_pairs([(today + 1, 2)]) })
  charge_id = saved.contracts[0].charges[0].id
  saved.change_container(saved.containers[0].id, it => it.extra_days[charge_id] = 5)
  text = json.encode(saved)
  edited = each("0", "-1", "47481", "65535", "2932896", "4294967295")
  for (from, to) in numbers_in(text) {
    board = Board.from_backup("{text[..from]}{edited}{text[to..]}") else continue
    expect bills_of(board, today).all(bill => bill.projected() >= 0)
    expect Depot.all.all(depot => not Advice.of(board, depot, today).advised().is_empty())
    expect review.all(board, today).size == 2
  }
}
