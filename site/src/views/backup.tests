import test_tabs { BrowserTab, css, open_blank_tab, open_tab, role, wait }
import ../testing/boards { december_trip, invoiced }
import ../testing/dates { clock_on, january }
import ../testing/page { open_board, restore_from, stored_board }

with test_tabs

test "a board that's cleared says what to do on every screen" {
  tab = open_tab("/")
  tab.click("Start my own board")
  tab.click("Cancel")
  expect tab.count(css(".box")) == 10
  tab.click("Start my own board")
  tab.click("Replace")
  expect tab.is_visible("Enter a contract's free days and rates, and then add containers to it.")
  tab.reload()
  expect tab.texts(css(".figures dd")) == ["$0", "$0", "$0"] and tab.count(css(".notice")) == 0
  expect tab.is_disabled("Add container")
  tab.click("Enter a contract")
  expect tab.is_visible("New contract")
  tab.click(role(:tab, "Next truck"))
  expect tab.is_visible("No container is ready for a truck in Mombasa.")
  tab.click(role(:tab, "Bills"))
  expect tab.is_visible("No containers yet. Add one on the board.")
  tab.click(role(:tab, "Invoices"))
  expect tab.is_disabled("Check an invoice")
}

test "a backup brings the board to another browser" {
  office = open_tab("/")
  office.click("PWNU 204817 6")
  office.click("Delete container")
  office.click("Delete")
  office.click("Backup")
  office.click("Download a backup")
  expect office.downloads()[0].name == "container-board-2027-03-01.json"
  phone = open_tab("/", browser: "phone")
  restore_from(phone, office.downloads()[0].text())
  phone.click("Replace")
  expect phone.texts(css(".figures dd")) == ["$485", "$2,935", "$4,800"]
}

test "some other file can't wipe the board" {
  tab = open_tab("/")
  restore_from(tab, `{"name": "holiday"}`)
  expect tab.is_visible("That file isn't a backup of a board.") and tab.count(css(".box")) == 10
}

test "a saved board that can't be read is reported" {
  tab = open_tab("/")
  tab.store(:local, "board", "damaged")
  tab.reload()
  expect tab.has_text(css(".notice"), "can't be read")
}

test "the sample can be kept without its notice" {
  tab = open_tab("/")
  expect tab.count(css(".notice")) == 1
  tab.click("Keep this one")
  tab.reload()
  expect tab.count(css(".notice")) == 0 and tab.count(css(".box")) == 10
}

test "the sample can be loaded over a board, and one Undo brings that back"
    with Clock = clock_on(january(9)) {
  board = invoiced([december_trip], [])
  tab = open_board(board)
  tab.click("Backup")
  tab.click("Load the sample")
  expect tab.is_visible("Replace the board with the sample?")
  tab.click("Replace")
  expect tab.count(css(".box")) == 10
  expect tab.texts(css(".figures dd")) == ["$555", "$3,735", "$6,530"]
  expect tab.has_text(css(".notice"), "This is a made-up board.")
  tab.click("Undo")
  expect stored_board(tab) == board and tab.count(css(".notice")) == 0
}

test "a backup that the page wrote with its count of ids behind can be restored" {
  tab = open_tab("/")
  tab.click("Keep this one")
  saved = tab.stored(:local, "board") else panic("the board was saved")
  expect saved.contains(`"last_id":25`)
  tab.store(:local, "board", saved.replace(`"last_id":25`, `"last_id":0`))
  tab.click("Backup")
  tab.click("Download a backup")
  phone = open_tab("/", browser: "phone")
  restore_from(phone, tab.downloads()[0].text())
  expect phone.is_visible("Replace the board with the backup?")
}

// Downloads each unreadable board that Backup offers, and gives their texts.
fn offered_texts(tab: BrowserTab) -> List<Text> {
  earlier = tab.downloads().size
  tab.click("Backup")
  expect tab.is_visible("Download a backup")
  for label in tab.texts(css("button", showing: "unreadable board")) { tab.click(label) }

  tab.press("escape")

  // A browser lets only so many downloads begin in a second.
  wait(2s)
  tab.downloads()[earlier..].map(file => file.text())
}

test "a saved board that has lost its last character can be downloaded, even after a later save" {
  whole = json.encode(sample.board(january(9)))
  damaged = whole[..whole.size - 1]
  tab = open_blank_tab()
  tab.store(:local, "board", damaged)
  tab.visit("/")
  tab.click("Download its text")
  expect tab.downloads().map(file => file.text()) == [damaged]
  expect offered_texts(tab) == [damaged]
  tab.click("PWNU 204817 6")
  tab.click("Left the port today")
  tab.reload()
  expect tab.count(css(".notice.danger")) == 0 and offered_texts(tab) == [damaged]
}

test "a browser that has never had an unreadable board offers none" {
  tab = open_tab("/")
  expect offered_texts(tab) == [] and not tab.is_visible("Download its text")
  tab.click("Keep this one")
  expect offered_texts(tab) == []
}

// The saved board is replaced by each of these in turn, and then saved over by the page.
fn expect_all_given_back(texts: [Text], is_reloaded: Bool) {
  tab = open_tab("/")
  for at, text in texts {
    tab.store(:local, "board", text)
    if is_reloaded { tab.reload() }
    tab.click("Download its text")
    expect tab.downloads().last()?.body == text.bytes
    expect offered_texts(tab) == texts[..at + 1]
    tab.click("Typical times")
    tab.type("Outbound", "{at + 10}")
    tab.click("Save times")
    if is_reloaded { tab.reload() }
    expect offered_texts(tab) == texts[..at + 1]
  }
}

type Damage = cut_short | padded | bad_rate | no_contract

fn damaged_by(damage: Damage) -> Text {
  whole = json.encode(sample.board(january(9))).replace("Apples", "Café ☕ 🍎")
  match damage {
    :cut_short => whole.first_bytes(whole.size / 2)
    :padded => " {whole}\r\n,\t"
    :bad_rate => whole.replace(`"rate":3000`, `"rate":-1`)
    :no_contract => whole.replace(`"contract_id":1,`, `"contract_id":99,`)
  }
}

test "whatever can't be read is given back exactly, and an earlier one is still offered" {
  set_time_limit(3m)
  text = damaged_by(each(Damage.all))
  expect_all_given_back([text, "[{text}"], each(true, false))
}

test "an unreadable board that's empty, oddly spaced or one of many is given back too" {
  set_time_limit(3m)
  odd: List<Text> = ["", "\u{feff}\{}\r\n", " null\n", "\"é\""]
  expect_all_given_back(odd + List.filled_by(7, at => "{at}"), false)
}
