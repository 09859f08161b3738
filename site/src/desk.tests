import clock { FakeClock }
import json
import test_tabs { BrowserTab, css, open_blank_tab }

with test_tabs

// Opens a board that was saved on 1 March 2027.
fn open_saved() -> BrowserTab {
  tab = open_blank_tab()
  tab.store(:local, "board", json.encode(sample.board(20_878)))
  tab.visit("/")
  tab
}

test "a saved board still opens on a device whose clock has gone back to 1970"
    with Clock = FakeClock { ms: 0 } {
  expect open_saved().count(css(".box")) == 10
}
