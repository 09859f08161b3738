// Which part of the page is showing.

// The container whose details are open.
pub var opened: Int? = none

pub fn open_container(id: Int) { @opened = id }

pub fn close_container() { @opened = none }
