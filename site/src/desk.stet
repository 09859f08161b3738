// The dispatcher's board, which is saved in the browser, and today's date.
import json
import locale
import storage
import time
import extra/sortable
import extra/undo
import widgets/toasts
import ./rules/advice { Advice }
import ./rules/bill { Bill }
import ./rules/board { Board, Container, Refusal, earliest_day, latest_day }
import ./rules/dispatch { Depot }
import ./rules/journey { Day, Event }
import ./rules/sample
import ./words

var device_day = local_today()

// A device whose clock is far out can still show its board and back it up, but not change it.
pub live today: Day = @device_day.clamp(earliest_day, latest_day)
pub live is_clock_wrong = @device_day != @today

// The sample is dated once, or its containers would never get any older.
var opened_on = local_today()

var history = undo.History<Board>.new(max_steps: 100)

live store = storage.slot("board", sample.board(@opened_on), on.outside_change: forget_history())

pub live board = @store.value
pub live advice = Depot.all.map(depot => Advice.of(@board, depot, @today))
pub live plan = @advice.flat_map(advice => advice.plan)
pub live bills = @board.containers.map(container => Bill.of(@board, container, @plan, @today))
pub live is_unreadable = @store.is_unreadable
pub live can_undo = @history.can_undo()
pub live can_redo = @history.can_redo()

// Each unreadable board that the browser still has, as it was stored, with the newest last. Before
// the slot saves over one, it copies that to "board.unread", or else "board.unread.2" and so on.
pub fn unreadable_texts() -> List<Text> {
  copies =
    Storage.keys(:local).filter(key => key.starts_with("board.unread")).sorted_by(key => key.size)
  var texts = copies.filter_map(key => Storage.get(:local, key))
  if Storage.get(:local, "board") is some(text) and json.try_decode<Board>(text) is none {
    texts.push(text)
  }

  texts
}

// Makes one change that can be undone, and says `done` unless that's empty. Returns false, having
// said why, if the board refuses it.
pub fn change(done: Str, make_change: pure fn(edit Board) fails Refusal) -> ignorable Bool {
  if @is_clock_wrong {
    toasts.show("Set this device's clock first.", kind: :error)
    return false
  }

  before = @store.change(saved => {
    earlier = copy saved
    make_change(edit saved)
    earlier
  }) catch refusal {
    toasts.show(words.refusal(refusal), kind: :error)
    return false
  }

  if before != @board {
    @history.record(before)
    if done.is_empty() { announce.stop() } else { announce(done) }
  }

  true
}

// Only the latest change has a toast, so its Undo can't take back some other change.
action announce(done: Text) {
  restart if running

  if await toasts.show_with_button(done, "Undo", duration: 6s) { undo_change() }
}

// Undoing after another tab has saved would erase that tab's work.
fn forget_history() {
  @history.clear()
  announce.stop()
}

pub fn undo_change() {
  var wanted = copy @board
  @history.undo(edit wanted)
  retrace_to(wanted)
}

pub fn redo_change() {
  var wanted = copy @board
  @history.redo(edit wanted)
  retrace_to(wanted)
}

// A tab that was frozen can have missed another's save, so this looks at what's stored. That may
// also be a board that this page can't read, which leaves the one that's shown as it was.
fn retrace_to(wanted: Board) {
  known = copy @board
  @store.read_again()
  if @board != known or (wanted != known and @is_unreadable) {
    toasts.show(
      "Another tab has saved the board since, so nothing was undone or redone.",
      kind: :error,
    )
    @history.clear()
  } else if wanted != known {
    // Unlike `set`, this never saves over a board that the slot hasn't seen.
    @store.change(saved => if saved == known { saved = copy wanted })
  }

  announce.stop()
}

// Records that a container is in this stage as of today. A drag also gives its place in the column.
pub fn move_container(id: Int, stage: Event, position: sortable.Move<Int>? = none) {
  read_clock()
  container = @board.container(id) else return
  journey = container.journey.moved_to(stage, @today) else return
  change(describe_move(container, stage), saved => {
    saved.change_container(id, it => it.record(journey))
    if position is some(move) { saved.place(id, move.before) }
  })
}

pub fn send(depot: Depot, id: Int) {
  read_clock()
  container = @board.container(id) else return
  day = @today
  change(describe_move(container, depot.departure), saved => saved.send(depot, id, day))
}

pub fn send_all(depot: Depot, take ids: List<Int>) {
  read_clock()
  day = @today
  done = "{ids.size} containers: {depot.departure.label} today."
  change(done, saved => saved.send_all(depot, ids, day))
}

pub fn set_ready(id: Int, is_ready: Bool) {
  change("", saved => saved.change_container(id, it => it.mark(is_ready)))
}

// A card that's only put in another place in its column needs no remark.
fn describe_move(container: Container, stage: Event) -> Text {
  number = words.number(container.number)
  from = container.journey.latest()
  if stage == from { return "" }
  if Int(stage) > Int(from) { return "{number}: {stage.label} today." }
  "{number} is back in {stage.stage}, and its later dates are cleared."
}

fn local_today() -> Day {
  (locale.local_date(Clock.now()) else time.date(Clock.now())).day_number()
}

// Call this before dating a move, since a device that has just woken may be days behind.
pub fn read_clock() { @device_day = local_today() }

// A board is often left open overnight.
task follow_the_date {
  loop {
    await sleep(30s)
    read_clock()
  }
}
