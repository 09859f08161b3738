// The dispatcher's board, which is saved in the browser, and today's date.
import locale
import storage
import time
import ./rules/bill { Bill }
import ./rules/journey { Day }
import ./rules/sample

pub var today = local_today()

// The sample is dated once, or its containers would never get any older.
var opened_on = local_today()

live store = storage.slot("board", sample.board(@opened_on))

pub live board = @store.value
pub live bills = @board.containers.map(container => Bill.of(@board, container, @today))

fn local_today() -> Day {
  (locale.local_date(Clock.now()) else time.date(Clock.now())).day_number()
}

// A board is often left open overnight.
task follow_the_date {
  loop {
    await sleep(30s)
    @today = local_today()
  }
}
