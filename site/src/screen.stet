// Which part of the page is showing.
import ./desk
import ./rules/dispatch { Depot }

pub table Tab | label: Str {
  board       | "Board"
  dispatch    | "Next truck"
  bills       | "Bills"
  invoices    | "Invoices"
  contracts   | "Contracts"
}

pub var tab = Tab.board
pub var depot = Depot.mombasa

pub fn show(chosen: Tab) { @tab = chosen }

pub fn show_depot(chosen: Depot) { (@tab, @depot) = (:dispatch, chosen) }

// The container whose details are open.
var opened: Int? = none

// The bills need the plan, which isn't worth working out for a screen that doesn't show it.
pub live opened_bill = if @opened is some(id) {
  desk.bills.first_where(bill => bill.container.id == id)
} else {
  none
}

// Otherwise the details of a deleted container would open by themselves if it came back.
task forget_deleted {
  run while @opened is not none and @opened_bill is none

  @opened = none
}

pub fn open_container(id: Int) { @opened = id }

pub fn close_container() { @opened = none }
