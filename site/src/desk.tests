import test_tabs { BrowserTab, css, role, wait }
import ./screen
import ./testing/dates { clock_on, default_today, just_before_midnight }
import ./testing/page { drag_to, open_board, stored_board }

with test_tabs

// Opens a board that was saved on 1 March 2027.
fn open_saved() -> BrowserTab { open_board(sample.board(default_today)) }

test "a saved board still opens on a device whose clock has gone back to 1970"
    with Clock = clock_on(0, at: 0s) {
  expect open_saved().count(css(".box")) == 10
}

test "whatever the device's date, every screen opens, and only a possible date is recorded" {
  set_time_limit(3m)
  date = each("1970-01-01", "1999-12-31", "2000-01-01", "2099-12-31", "2100-01-01", "9999-12-30")
  is_possible = date.starts_with("20")
  day = time.Date.parse(date)?.day_number() else panic("that's a date")
  with Clock = clock_on(day, at: 12h) {
    tab = open_saved()
    for shown in reverse screen.Tab.all { tab.click(role(:tab, shown.label)) }

    expect tab.count(css(".notice"), showing: "date isn't from 2000 to 2099")
      == (if is_possible { 0 } else { 1 })
    tab.click("PWNU 204817 6")
    tab.click("Left the port today")
    expect tab.count(css(".moves .is-recorded")) == (if is_possible { 2 } else { 1 })
  }
}

// The page opens on Monday, and Tuesday begins before it next looks at the clock. A laptop that
// wakes up after a night or a weekend is in the same state.
fn open_across_midnight() -> BrowserTab {
  tab = open_saved()
  tab.resize(1360, 1200)
  wait(15s)
  tab
}

test "a move just after midnight has the new day's date"
    with Clock = clock_on(default_today, at: just_before_midnight) {
  tab = open_across_midnight()
  tab.click("PWNU 204817 6")
  tab.click("Left the port today")
  expect tab.texts(css(".moves span"))[1] == "Tue 2 Mar"
}

type Way = drag | skip | send | add

test "every way of recording a move today takes the date from the clock"
    with Clock = clock_on(default_today, at: just_before_midnight) {
  set_time_limit(3m)
  tab = open_across_midnight()
  match each(Way.all) {
    :drag => drag_to(tab, "PWNU2048176", :left_port)
    :skip => {
      drag_to(tab, "PWNU2048176", :reached_border)
      tab.type("Left the port", "2027-02-27")
      tab.click("Save moves")
    }
    :send => {
      tab.click(role(:tab, "Next truck"))
      tab.click("Send EQRU 731052 5 today")
    }
    :add => {
      tab.click("Add container")
      tab.type("Container number", "BOX7")
      tab.click("Save container")
    }
  }

  expect stored_board(tab).containers.map(it => it.journey.latest_day()).max() == default_today + 1
}
