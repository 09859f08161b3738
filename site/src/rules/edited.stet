// A form saves all of its fields, so it may only replace what it was opened with.
import ./board { Board, Container }
import ./dispatch { Depot }

// What a form's fields replace. Each Int is an id, and the last four are a container's.
pub type Edited =
  | nothing
  | times
  | trucks(Depot)
  | contract(Int)
  | invoice(Int)
  | details(Int)
  | moves(Int)
  | expected_day(Int)
  | extra_days(Int)

// Whether saving the form would replace newer work. There's none in something that has been
// deleted. A contract's or an invoice's form has the whole of it, and so brings it back. The others
// have only a part of a container, and the board refuses those.
pub fn Edited.has_changed(self, opened: Board, now: Board) -> Bool {
  match self {
    :nothing => false
    :times => now.times != opened.times
    :trucks(depot) => now.trucks[Int(depot)] != opened.trucks[Int(depot)]
    :contract(id) => now.contract(id) is some(it) and opened.contract(id) != it
    :invoice(id) => now.invoice(id) is some(it) and opened.invoice(id) != it
    :details(id) => differs(opened, now, id, it => (it.number, it.cargo, it.contract_id))
    :moves(id) => differs(opened, now, id, it => it.journey)
    // An expected day is for one stage, and extra free days are for one contract's charges.
    :expected_day(id) => differs(opened, now, id, it => (it.journey.latest(), it.expected_day))
    :extra_days(id) => differs(opened, now, id, it => (it.contract_id, it.extra_days))
  }
}

fn differs<T: Equal>(opened: Board, now: Board, id: Int, part_of: fn(Container) -> T) -> Bool {
  container = now.container(id) else return false
  opened.container(id).map(it => part_of(it)) != some(part_of(container))
}
