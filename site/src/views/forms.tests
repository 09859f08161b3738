// What has to be true of every form. A new form needs a row in `Form`.
import json
import test_tabs { BrowserTab, css, open_tab, role }
import ../rules/sample
import ../testing/boards { board_with, trip }
import ../testing/dates { clock_on, december, default_today, january }
import ../testing/page { drag_to, open_board, stored_board }

with test_tabs

// `mine` and `theirs` are two things that could be typed in `field`.
table Form  | field: Str                       | mine: Str    | theirs: Str  | save: Str {
  contract  | "Free days of Line fee"          | "7"          | "8"          | "Save contract"
  container | "Cargo or customer"              | "Tea"        | "Coffee"     | "Save container"
  skip      | "Left the port"                  | "2027-02-27" | "2027-02-28" | "Save moves"
  dates     | "Left the port"                  | "2027-02-22" | "2027-02-23" | "Save moves"
  invoice   | "$ a day, line 1"                | "51"         | "52"         | "Check it"
  times     | "Outbound"                       | "5"          | "6"          | "Save times"
  trucks    | "Days between trucks after that" | "3"          | "4"          | "Save trucks"
  expected  | "Expected on"                    | "2027-03-04" | "2027-03-05" | "Save day"
  extra     | "Extra free days on Line fee"    | "2"          | "3"          | "Save extra days"
}

fn open_form(form: Form) -> BrowserTab {
  tab = open_tab("/")
  tab.resize(1360, 1200)
  match form {
    :contract => {
      tab.click(role(:tab, "Contracts"))
      tab.click("Edit Pwani Lines 20 ft")
    }
    :container => {
      tab.click("PWNU 198305 0")
      tab.click("Edit container")
    }
    :skip => drag_to(tab, "PWNU2048176", :reached_border)
    :dates => {
      tab.click("PWNU 198305 0")
      tab.click("Edit dates")
    }
    :invoice => {
      tab.click(role(:tab, "Invoices"))
      tab.click("Edit invoice")
    }
    :times => tab.click("Typical times")
    :trucks => {
      tab.click(role(:tab, "Next truck"))
      tab.click("Change trucks")
    }
    :expected => {
      tab.click(role(:tab, "Next truck"))
      tab.click("Set expected day of PWNU 219644 5")
    }
    :extra => {
      tab.click("PWNU 198305 0")
      tab.click("Extra free days")
    }
  }

  tab
}

fn saved_board(tab: BrowserTab) -> Text? { tab.stored(:local, "board") }

test "a form never replaces what was saved while it was open, and keeps what was typed" {
  set_time_limit(3m)
  form = each(Form.all)
  (first, second) = (open_form(form), open_form(form))
  first.type(form.field, form.mine)
  second.type(form.field, form.theirs)
  second.click(form.save)
  theirs = saved_board(second)
  first.click(form.save)
  expect theirs is not none and saved_board(second) == theirs
  expect first.value(form.field) == form.mine
  expect first.has_text(css(".toast"), "changed since this form was opened")
}

test "a form brings back a deleted contract or invoice, but not a deleted container" {
  set_time_limit(3m)
  form = each(Form.contract, Form.invoice, Form.container, Form.dates, Form.expected, Form.extra)
  tab = open_form(form)
  tab.type(form.field, form.mine)
  var theirs = sample.board(default_today)
  for id in theirs.containers[..9].map(it => it.id) { theirs.remove_container(id) }

  theirs.remove_contract(theirs.contracts[0].id)
  theirs.remove_invoice(theirs.containers[0].invoices[1].id)
  tab.store(:local, "board", json.encode(theirs), is_heard: false)
  tab.click(form.save)
  saved = stored_board(tab)
  match form {
    :contract => expect saved.contracts.last()?.name == "Pwani Lines 20 ft"
    :invoice => expect saved.containers[0].invoices.last()?.reference == "NS-20417"
    else => expect saved == theirs and tab.is_visible("That container is no longer on the board.")
  }
}

test "a form is saved as usual after another tab has changed something else" {
  set_time_limit(3m)
  form = each(Form.all)
  (first, second) = (open_form(form), open_tab("/"))
  first.type(form.field, form.mine)
  second.click("NLSU 558390 4")
  second.click("Delete container")
  second.click("Delete")
  theirs = saved_board(second)
  first.click(form.save)
  expect first.count(css("form")) == 0 and saved_board(second) != theirs
  expect second.count(css("[data-number=NLSU5583904]")) == 0
}

test "what's typed in a form outlasts Escape unless it's given up, and a reload asks first" {
  set_time_limit(3m)
  form = each(Form.all)
  tab = open_form(form)
  tab.type(form.field, form.mine)
  tab.press("escape")
  expect tab.is_visible("Discard what you've typed?")
  tab.click("Keep editing")
  expect tab.value(form.field) == form.mine
  if each(true, false) {
    tab.press("escape")
    tab.click("Discard")
    expect tab.count(css("form")) == 0 and saved_board(tab) is none
    tab.reload()
    expect tab.browser_messages() == []
  } else {
    tab.reload()
    expect tab.browser_messages() == ["Leave site?"]
  }
}

test "a form with nothing typed in it closes at Escape" {
  set_time_limit(3m)
  tab = open_form(each(Form.all))
  tab.press("escape")
  expect tab.count(css("form")) == 0
}

test "a sheet doesn't ask about dates that have been saved" {
  tab = open_form(:dates)
  tab.type(Form.dates.field, Form.dates.mine)
  tab.press("enter")
  tab.click("Close")
  expect tab.count(css("dialog")) == 0
}

test "a double click removes just one of a form's rows" {
  (form, adding, removing) = each(
    (Form.contract, "Truck waiting charge", "Remove Port storage"),
    (Form.contract, "Add a higher rate to Line fee", "Remove band 1 of Line fee"),
    (Form.invoice, "Add a line", "Remove line 1"),
    (Form.trucks, "Add a booking", "Remove booking 1"),
  )

  (once, twice) = (open_form(form), open_form(form))
  for tab in [once, twice, once, twice] { tab.click(adding) }

  once.click(removing)
  twice.double_click(removing)
  expect twice.screen() == once.screen()
}

fn expect_clear_of_toasts(tab: BrowserTab, target: Str, window: (Int, Int)) {
  box = tab.bounding_box(target)
  expect box.x >= 0.0 and box.x + box.width <= F64(window.0)
  expect box.y >= 0.0 and box.y + box.height <= F64(window.1)
  expect not tab.bounding_box(css(".toasts")).overlaps(box)
}

test "the toast for a move doesn't cover the buttons that correct its date"
    with Clock = clock_on(january(9)) {
  window = each((1280, 600), (390, 700))
  tab = open_board(board_with([trip("A1", [december(1)])]))
  tab.resize(window.0, window.1)
  tab.click("A1")
  tab.click("Left the port today")
  tab.click("Edit dates")
  tab.type("Left the port", "2026-12-10")
  tab.scroll_by(css("form"), 0.0, 5000.0)
  expect tab.is_visible("A1: Left the port today.")
  for button in ["Save moves", "Cancel"] { expect_clear_of_toasts(tab, button, window) }

  tab.click("Save moves")
  expect tab.texts(css(".moves span"))[1] == "Thu 10 Dec"
}

const windows: List<(Int, Int)> = [(1280, 600), (390, 700), (740, 360), (1360, 1200)]

test "however many toasts show, every form's buttons are in sight and uncovered" {
  set_time_limit(3m)
  form = each(Form.all)
  (tab, other) = (open_form(form), open_form(form))
  tab.type(form.field, form.mine)
  other.type(form.field, form.theirs)
  other.click(form.save)
  for refusals in 1..=8 {
    tab.press_in(form.save, "enter")
    expect tab.count(css(".toast")) == refusals
    if refusals != 1 and refusals != 8 { continue }
    for window in windows {
      tab.resize(window.0, window.1)
      tab.scroll_by(css("form footer"), 0.0, 5000.0)
      for button in [form.save, "Cancel"] { expect_clear_of_toasts(tab, button, window) }
    }
  }
}

test "a move's toast covers none of the sheet's own buttons" {
  set_time_limit(3m)
  tab = open_tab("/")
  tab.click("NLSU 541966 0")
  tab.click("Left Kampala empty today")
  for window in windows {
    tab.resize(window.0, window.1)
    tab.scroll_by(css("dialog h2"), 0.0, -5000.0)
    for button in ["Edit container", "Close"] { expect_clear_of_toasts(tab, button, window) }

    tab.scroll_by(css("dialog h2"), 0.0, 5000.0)
    for button in ["Returned at Mombasa today", "Edit dates"] {
      expect_clear_of_toasts(tab, button, window)
    }
  }
}
