// Undo and Redo never erase what another tab has saved, even if this tab missed the news of it.
import json
import test_tabs { BrowserTab, css }
import ./rules/board { Board, Container, unsaved }
import ./testing/boards { board_with, trip }
import ./testing/dates { clock_on, december, january }
import ./testing/page { add_container, open_board, stored_board }

with test_tabs, Clock = clock_on(january(9))

const why_not = "Another tab has saved the board since, so nothing was undone or redone."

fn numbers(board: Board) -> List<Text> { board.containers.map(it => it.number) }

fn shown_numbers(tab: BrowserTab) -> List<Text> { tab.texts(css(".box h3")) }

fn add_elsewhere(tab: BrowserTab, number: Str, is_heard: Bool) {
  var board = stored_board(tab)
  board.save_container(Container { ..board.containers[0], id: unsaved, number })
  tab.store(:local, "board", json.encode(board), is_heard: is_heard)
}

test "Undo doesn't erase a save that this tab never heard of" {
  tab = open_board(board_with([trip("A1", [december(1)])]))
  add_container(tab, "B2", 5)
  add_elsewhere(tab, "C3", false)
  expect shown_numbers(tab) == ["A1", "B2"]
  match each("toast", "button", "keys") {
    "toast" => tab.click("Undo")
    "button" => tab.click("Undo the last change")
    else => tab.press("ctrl+z")
  }

  expect numbers(stored_board(tab)) == ["A1", "B2", "C3"]
  expect shown_numbers(tab) == ["A1", "B2", "C3"]
  expect tab.is_visible(why_not) and tab.count(css(".toast")) == 1
  expect tab.is_disabled("Undo the last change") and tab.is_disabled("Redo")
}

type Step = add | add_elsewhere(is_heard: Bool) | undo | redo
type Steps = List<Step> where it.size <= 8

test "whatever two tabs do, Undo and Redo go back and forth only since the other's last save" (
  steps: Steps,
) {
  set_time_limit(3m)
  tab = open_board(board_with([trip("A1", [december(1)])]))

  // The boards since the other tab's last save, and the place of the stored one among them.
  var boards: List<List<Text>> = [["A1"]], place = 0
  for at, step in steps {
    added = boards[place] + ["N{at}"]
    match step {
      :add => {
        add_container(tab, "N{at}", 5)
        (boards, place) = (boards[..place + 1] + [added], place + 1)
      }
      :add_elsewhere(is_heard) => {
        add_elsewhere(tab, "N{at}", is_heard)
        (boards, place) = ([added], 0)
      }
      :undo => {
        tab.press("ctrl+z")
        place = max(0, place - 1)
      }
      :redo => {
        tab.press("ctrl+shift+z")
        place = min(boards.size - 1, place + 1)
      }
    }

    expect numbers(stored_board(tab)) == boards[place]
    if step is :undo | :redo { expect shown_numbers(tab) == boards[place] }
  }
}

test "Redo doesn't erase a save that this tab never heard of" {
  tab = open_board(board_with([trip("A1", [december(1)])]))
  add_container(tab, "B2", 5)
  tab.click("Undo")
  add_elsewhere(tab, "C3", false)
  tab.click("Redo")
  expect numbers(stored_board(tab)) == ["A1", "C3"] and shown_numbers(tab) == ["A1", "C3"]
  expect tab.is_visible(why_not)
}

test "Undo doesn't save over another tab's board that this page can't read" {
  tab = open_board(board_with([trip("A1", [december(1)])]))
  add_container(tab, "B2", 5)
  tab.store(:local, "board", "from a newer page", is_heard: each(true, false))
  tab.click("Undo the last change")
  expect tab.stored(:local, "board") == "from a newer page" and tab.is_visible(why_not)
  expect tab.is_visible("Download its text")
}

test "Undo doesn't erase another tab's save after one of this tab's own has failed" {
  tab = open_board(board_with([trip("A1", [december(1)])]))
  tab.set_storage_full(true)
  add_container(tab, "B2", 5)
  tab.set_storage_full(false)
  add_elsewhere(tab, "C3", each(true, false))
  tab.click("Undo the last change")
  expect numbers(stored_board(tab)) == ["A1", "C3"]
}

test "Undo says why even if the other tab has put back the very board that it would" {
  before = board_with([trip("A1", [december(1)])])
  tab = open_board(before)
  add_container(tab, "B2", 5)
  tab.store(:local, "board", json.encode(before), is_heard: false)
  tab.click("Undo")
  expect tab.is_visible(why_not) and shown_numbers(tab) == ["A1"] and tab.is_disabled("Redo")
}
