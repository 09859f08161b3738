// Undo and Redo never erase what another tab has saved, even if this tab missed the news of it.
import json
import test_tabs { BrowserTab, css }
import ./december { add_container, board_with, january_clock, open_board, stored_board }
import ./rules/board { Board, Container, unsaved }

with test_tabs, Clock = january_clock()

const why_not = "Another tab has saved the board since, so nothing was undone or redone."

fn numbers(board: Board) -> List<Text> { board.containers.map(it => it.number) }

fn shown_numbers(tab: BrowserTab) -> List<Text> { tab.texts(css(".box h3")) }

fn add_elsewhere(tab: BrowserTab, number: Str, is_heard: Bool) {
  var board = stored_board(tab)
  board.save_container(Container { ..board.containers[0], id: unsaved, number })
  tab.store(:local, "board", json.encode(board), is_heard: is_heard)
}

test "Undo doesn't erase a save that this tab never heard of" {
  tab = open_board(board_with([("A1", [1])]))
  add_container(tab, "B2", 5)
  add_elsewhere(tab, "C3", false)
  expect shown_numbers(tab) == ["A1", "B2"]
  match each("toast", "button", "keys") {
    "toast" => tab.click("Undo")
    "button" => tab.click("Undo the last change")
    else => tab.press("ctrl+z")
  }

  expect numbers(stored_board(tab)) == ["A1", "B2", "C3"]
  expect shown_numbers(tab) == ["A1", "B2", "C3"]
  expect tab.is_visible(why_not) and tab.count(css(".toast")) == 1
  expect tab.is_disabled("Undo the last change") and tab.is_disabled("Redo")
}
