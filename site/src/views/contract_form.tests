import test_tabs { BrowserTab, css, role }
import ../testing/boards { december_trip, invoiced }
import ../testing/contracts { flat }
import ../testing/page { on_card, on_contract, open_board, open_sample, stored_board }

with test_tabs

test "a new contract is entered band by band" {
  tab = open_sample(:contracts)
  tab.click("New contract")
  tab.click("Save contract")
  expect tab.is_visible("Give the contract a name.")
  tab.type("Contract name", "Coastal")
  tab.click("Remove Port storage")
  tab.click("Remove Truck waiting")
  tab.type(css("[name=starts]"), "Left the port")
  tab.type("Free days of Line fee", "9")
  tab.type("Rate in band 1 of Line fee", "12.50")
  tab.click("Add a higher rate to Line fee")
  tab.type("Days in band 1 of Line fee", "7")
  tab.type("Rate in band 2 of Line fee", "4")
  expect tab.texts(css(".band .span")) == ["Days 10–16", "Day 17 on"]
  tab.click("Save contract")
  expect tab.is_visible("Line fee has a rate that's lower than the one before it.")
  tab.type("Rate in band 2 of Line fee", "40")
  tab.click("Save contract")
  expect on_contract(tab, "Coastal", ".note") == ["“Left the port” to “Returned at Mombasa”"]
  expect on_contract(tab, "Coastal", "li > *")
    == ["Free", "Days 1–9", "$12.50", "Days 10–16", "$40", "Day 17 on"]
}

test "changed terms price the containers again, unless the form is canceled" {
  tab = open_sample(:contracts)
  tab.click("Edit Pwani Lines 20 ft")
  tab.type("Free days of Line fee", "1")
  tab.click("Cancel")
  tab.click("Edit Pwani Lines 20 ft")
  tab.type("Free days of Port storage", "10")
  tab.click("Remove band 1 of Line fee")
  tab.click("Save contract")
  tab.click(role(:tab, "Board"))
  expect on_card(tab, "PWNU2048176", ".amount") == ["$380", "$240"]
}

test "a duplicate has its own terms, and only an unused contract can be deleted" {
  tab = open_sample(:contracts)
  tab.click("Duplicate Equator reefer")
  tab.type("Free days of Port storage", "0")
  tab.click("Save contract")
  expect on_contract(tab, "Equator reefer (copy)", ".kind-storage strong") == ["$75", "$120"]
  expect on_contract(tab, "Equator reefer", ".kind-storage strong") == ["Free", "$75", "$120"]
  tab.click("Delete Equator reefer")
  expect tab.is_visible("A contract can't be deleted while containers are on it.")
  tab.click("Delete Equator reefer (copy)")
  expect tab.texts(css(".contract h2"))
    == ["Pwani Lines 20 ft", "Nile Star 40 ft", "Equator reefer"]
}

test "a rate that isn't an amount stops the form" {
  tab = open_sample(:contracts)
  tab.click("Edit Equator reefer")
  tab.type("Rate in band 1 of Truck waiting", "lots")
  tab.click("Save contract")
  expect tab.count(css("dialog")) == 1 and tab.is_disabled("Undo the last change")
}

test "a contract that's saved after another tab has cleared the board isn't lost to the next one" {
  (first, second) = (open_sample(:contracts), open_sample(:contracts))
  first.click("Edit Pwani Lines 20 ft")
  second.click("Start my own board")
  second.click("Replace")
  first.click("Save contract")
  first.click("Duplicate Pwani Lines 20 ft")
  first.click("Save contract")
  expect first.texts(css(".contract h2")) == ["Pwani Lines 20 ft", "Pwani Lines 20 ft (copy)"]
}

test "a charge stops at the event that's chosen for it" {
  // The steel coil landed on 17 February and reached Malaba on the 26th, the tenth day.
  tab = open_sample(:contracts)
  tab.click("Edit Pwani Lines 20 ft")
  tab.type(css(".charge-fields.kind-storage [name=stops]"), "Reached Malaba")
  tab.click("Save contract")
  tab.click(role(:tab, "Board"))
  expect on_card(tab, "PWNU1983050", ".amount")[0] == "$180"
}

test "a charge can be set to begin on the day after its event" {
  tab = open_sample(:contracts)
  tab.click("Edit Pwani Lines 20 ft")
  tab.click(css(".charge-fields.kind-storage [type=checkbox]"))
  tab.type("Free days of Port storage", "0")
  tab.click("Save contract")
  tab.click(role(:tab, "Board"))
  tab.click("Add container")
  tab.type("Container number", "BOX7")
  tab.click("Save container")
  expect on_card(tab, "BOX7", ".pace")[0] == "starts tomorrow"
  expect on_card(tab, "PWNU2196445", ".amount")[0] == "$30"
}

test "a form that's left open can't put the sample's terms in place of a new contract's" {
  (first, second) = (open_sample(:contracts), open_sample(:contracts))
  first.click("Edit Pwani Lines 20 ft")
  second.click("Start my own board")
  second.click("Replace")
  second.click("New contract")
  second.type("Contract name", "Coastal")
  second.click("Remove Port storage")
  second.click("Remove Truck waiting")
  second.type("Free days of Line fee", "9")
  second.type("Rate in band 1 of Line fee", "12.50")
  second.click("Save contract")
  first.click("Save contract")
  expect second.texts(css(".contract h2")) == ["Coastal"]
}

test "a double click removes one rate band" {
  tab = open_sample(:contracts)
  tab.click("Edit Pwani Lines 20 ft")
  tab.double_click("Remove band 1 of Line fee")
  expect tab.texts(css(".kind-line .band .span")) == ["Days 15–21", "Day 22 on"]
}

fn edit_flat() -> BrowserTab {
  tab = open_board(invoiced([december_trip], []))
  tab.click(role(:tab, "Contracts"))
  tab.click("Edit Flat")
  tab
}

test "a contract with no charge is refused" {
  tab = edit_flat()
  tab.click("Remove Port storage")
  tab.click("Save contract")
  expect tab.texts(role(:alert)) == ["A contract needs at least one charge."]
  expect stored_board(tab).contracts == [flat]
}

test "a higher rate is offered until a charge has 12 bands" {
  tab = edit_flat()
  for _ in 2..=12 { tab.click("Add a higher rate to Port storage") }

  expect tab.count(css(".band .span")) == 12
    and not tab.is_visible("Add a higher rate to Port storage")
}
