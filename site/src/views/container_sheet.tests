import json
import test_tabs { BrowserTab, css, open_tab }
import ../rules/sample
import ../testing/boards { invoice_for }
import ../testing/dates { default_today }
import ../testing/page { cargoes, on_card, stored_board }

with test_tabs

fn open_sheet(number: Str) -> BrowserTab {
  tab = open_tab("/")
  tab.click(number)
  tab
}

test "the sheet shows how each charge is made up" {
  tab = open_sheet("PWNU 204817 6")
  expect tab.texts(css("dialog .figures dd")) == ["$800", "$1,520"]
  expect tab.texts(css(".sums"))
    == ["$680 so far, $780 projected", "$120 so far, $740 projected", "$0"]
  expect tab.texts(css(".working")) == [
    "4 free days (10 Feb to 13 Feb) + 6 days at $30 (14 Feb to 19 Feb) + 12 days at $50 (20 Feb to 3 Mar)",
    "14 free days (10 Feb to 23 Feb) + 7 days at $20 (24 Feb to 2 Mar) + 7 days at $40 (3 Mar to 9 Mar) + 4 days at $80 (10 Mar to 13 Mar)",
    "1 free day (6 Mar)",
  ]
  expect tab.texts(css(".moves span"))[..3] == ["Wed 10 Feb", "expected 3 Mar", "expected 5 Mar"]
}

test "the steps are drawn at their own days and rates" {
  // The trip is 32 days long, today is its 20th, and its highest rate is $80.
  tab = open_sheet("PWNU 204817 6")
  track = tab.bounding_box(css(".kind-line .steps"))
  in_days = tab.bounding_boxes(css(".kind-line .steps > *")).map(
    box => (
      ((box.x - track.x) * 32.0 / track.width).round(),
      (box.width * 32.0 / track.width).round(),
    )
  )
  expect in_days == [(0.0, 14.0), (14.0, 7.0), (21.0, 7.0), (28.0, 4.0), (20.0, 12.0)]
  paid = tab.bounding_boxes(css(".kind-line .step:not(.is-free)"))
  expect paid.map(box => (box.height * 80.0 / track.height).round()) == [20.0, 40.0, 80.0]
  legs = tab.bounding_boxes(css(".leg"))
  expect legs.map(box => (box.width * 32.0 / track.width).round()) == [21.0, 2.0, 1.0, 3.0, 4.0]
  expect legs.map(box => ((box.x - track.x) * 32.0 / track.width).floor())
    == [0.0, 21.0, 23.0, 24.0, 27.0]
}

test "each step names its own dates" {
  tab = open_sheet("PWNU 204817 6")
  tips = [1, 2, 3].map(at => tab.attribute(css(".kind-storage .step:nth-child({at})"), "data-tip"))
  expect tips == [
    "10 Feb to 13 Feb: 4 free days",
    "14 Feb to 19 Feb: 6 days at $30",
    "20 Feb to 3 Mar: 12 days at $50",
  ]
}

test "the next move can be recorded without dragging" {
  tab = open_sheet("PWNU 187720 7")
  tab.click("Returned at Mombasa today")
  expect tab.texts(css("dialog .figures > div > *")) == ["Final bill", "$720"]
  tab.click("Close")
  expect cargoes(tab, :returned) == ["Fertiliser", "Water pumps"]
}

test "correcting a date prices the trip again, and an impossible one is refused" {
  tab = open_sheet("PWNU 198305 0")
  tab.click("Edit dates")
  tab.type("Reached Malaba", "2027-02-20")
  tab.click("Save moves")
  expect tab.is_visible("“Reached Malaba” can't be before “Left the port”.")
  expect tab.texts(css("dialog .figures dd")) == ["$420", "$540"]
  tab.type("Reached Malaba", "2027-02-25")
  tab.click("Save moves")
  expect tab.texts(css("dialog .figures dd")) == ["$620", "$740"]
}

test "a double click records one move" {
  tab = open_sheet("PWNU 204817 6")
  tab.double_click("Left the port today")
  expect tab.count(css(".moves .is-recorded")) == 2
}

test "the next truck's flag passes over a container that's held" {
  tab = open_sheet("EQRU 731052 5")
  expect tab.texts(css(".box:has(.advised) .cargo")) == ["Apples", "Baker's yeast"]
  tab.click("Released by customs")
  expect tab.texts(css(".box:has(.advised) .cargo")) == ["Floor tiles", "Baker's yeast"]
  expect tab.texts(css("[data-number=EQRU7310525] .flag")) == ["Not released"]
}

test "a container that's moved to Kampala isn't advised until it's marked as emptied" {
  tab = open_sheet("EQRU 731052 5")
  for move in ["Left the port", "Reached Malaba", "Reached Kampala"] { tab.click("{move} today") }

  expect on_card(tab, "EQRU7310525", ".flag") == ["Not emptied"]
}

test "a container whose arrival at Kampala is typed in isn't advised either" {
  tab = open_sheet("EQRU 731052 5")
  tab.click("Edit dates")
  for move in ["Left the port", "Reached Malaba", "Reached Kampala"] {
    tab.type(move, "2027-02-27")
  }

  tab.click("Save moves")
  expect on_card(tab, "EQRU7310525", ".flag") == ["Not emptied"]
}

test "a trip that ends today still counts in what's charged for today" {
  tab = open_sheet("PWNU 187720 7")
  tab.click("Returned at Mombasa today")
  tab.click("Close")
  expect tab.texts(css(".figures dd"))[..2] == ["$555", "$3,015"]
}

test "a finished trip can't be reopened while its container is out on the next" {
  tab = open_tab("/")
  tab.click("Add container")
  tab.type("Container number", "NLSU5331482")
  tab.click("Save container")
  tab.click(css("[data-stage=returned] h3 button"))
  tab.click("Edit dates")
  tab.type("Returned at Mombasa", "")
  tab.press("enter")
  expect cargoes(tab, :returned) == ["Water pumps"]
  expect tab.is_visible("That container is already on a trip from 1 Mar 2027, with no return yet.")
}

test "the day that a rate goes up can be read without a mouse" {
  tab = open_sheet("PWNU 204817 6")
  expect tab.has_text(css(".kind-line .working"), "3 Mar")
}

test "whatever a step's tip says is in its charge's working too" {
  set_time_limit(3m)
  tab = open_sheet(each(sample.board(default_today).containers.map(it => words.number(it.number))))
  for at in 1..=tab.count(css(".charge")) {
    charge = ".charge:nth-of-type({at})"
    for step in 1..=tab.count(css("{charge} .step")) {
      tip = tab.attribute(css("{charge} .step:nth-child({step})"), "data-tip")
        else panic("it has a tip")
      for part in tip.split_text(": ") { expect tab.has_text(css("{charge} .working"), part) }
    }
  }
}

test "deleting a container asks first, and says how many invoices would go" {
  (number, detail) = each(
    ("NLSU 533148 2", "2 invoices would go with it."),
    ("PWNU 204817 6", "0 invoices would go with it."),
  )

  tab = open_sheet(number)
  tab.click("Delete container")
  expect tab.stored(:local, "board") is none
  expect tab.is_visible("Delete {number}?") and tab.is_visible(detail)
  if each(true, false) { tab.click("Cancel") } else { tab.press("escape") }

  expect tab.stored(:local, "board") is none and tab.texts(css("dialog h2")) == [number]
  tab.click("Delete container")
  tab.click("Delete")
  expect stored_board(tab).containers.size == 9 and tab.count(css("dialog")) == 0
  tab.click("Undo")
  expect stored_board(tab) == sample.board(default_today)
}

test "a yes doesn't delete an invoice that another tab added after the question" {
  tab = open_sheet("PWNU 204817 6")
  tab.click("Delete container")
  var theirs = sample.board(default_today)
  theirs.save_invoice(theirs.containers[0].id, invoice_for("P1", 5, 10, 50))
  tab.store(:local, "board", json.encode(theirs), is_heard: each(true, false))
  tab.click("Delete")
  expect stored_board(tab) == theirs
  expect tab.is_visible("Another tab has changed that container, so it hasn't been deleted.")
  tab.click("Delete container")
  expect tab.is_visible("1 invoice would go with it.")
}
