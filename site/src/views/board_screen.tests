import test_tabs { BrowserTab, css, open_tab }
import ../testing/page { cargoes, drag_to, on_card }

with test_tabs

test "each container is in its stage, and the totals leave out the one that's back" {
  tab = open_tab("/")
  expect cargoes(tab, :landed) == ["Floor tiles", "Solar panels", "Apples", "Printing paper"]
  expect cargoes(tab, :delivered) == ["Baled clothing", "Baker's yeast"]
  expect tab.texts(css(".stage .count")) == ["4", "1", "1", "2", "1", "1"]
  expect tab.texts(css(".figures dd")) == ["$555", "$3,735", "$6,530"]
}

test "a card shows each charge apart, and the projected bill" {
  tab = open_tab("/")
  expect on_card(tab, "NLSU5419660", ".name")
    == ["Port storage", "Demurrage", "Detention", "Truck waiting"]
  expect on_card(tab, "NLSU5419660", ".amount") == ["$300", "$90", "$150", "$150"]
  expect on_card(tab, "NLSU5419660", ".pace") == ["stopped", "stopped", "$50 a day", "stopped"]
  expect on_card(tab, "NLSU5419660", "footer > *") == ["Projected, 7 Mar", "$1,090"]
  expect on_card(tab, "NLSU5419660", ".stay") == ["8 days"]
  expect on_card(tab, "NLSU5583904", ".pace") == ["$60 a day", "1 free day left"]
  expect on_card(tab, "NLSU5331482", "footer > *") == ["Final bill", "$1,690"]
}

fn open_wide() -> BrowserTab {
  tab = open_tab("/")
  tab.resize(1360, 1200)
  tab
}

test "dragging a container out of the port stops storage and starts detention" {
  tab = open_wide()
  drag_to(tab, "NLSU5583904", :left_port)
  expect cargoes(tab, :left_port) == ["Motorcycle parts", "Solar panels"]
  expect on_card(tab, "NLSU5583904", ".name") == ["Port storage", "Detention"]
  expect on_card(tab, "NLSU5583904", ".pace") == ["stopped", "9 free days left"]
  expect tab.is_visible("NLSU 558390 4: Left the port today.")
  tab.reload()
  expect cargoes(tab, :left_port) == ["Motorcycle parts", "Solar panels"]
}

test "skipping a stage asks for its date, and records nothing until that's given" {
  tab = open_wide()
  drag_to(tab, "PWNU2048176", :reached_border)
  tab.click("Cancel")
  expect cargoes(tab, :reached_border) == ["Steel coil"]
  drag_to(tab, "PWNU2048176", :reached_border)
  tab.click("Save moves")
  expect tab.is_visible("“Left the port” needs a date.")
  tab.type("Left the port", "2027-02-27")
  tab.click("Save moves")
  expect cargoes(tab, :reached_border) == ["Floor tiles", "Steel coil"]
  expect on_card(tab, "PWNU2048176", ".amount") == ["$580", "$120", "$0"]
}

test "dragging back clears the later dates, and Undo restores them" {
  tab = open_wide()
  drag_to(tab, "PWNU1983050", :left_port)
  expect on_card(tab, "PWNU1983050", ".name") == ["Port storage", "Line fee"]
  tab.click("Undo")
  expect on_card(tab, "PWNU1983050", ".amount") == ["$120", "$0", "$300"]
  tab.press("ctrl+shift+z")
  expect cargoes(tab, :reached_border) == []
  tab.press("ctrl+z")
  expect cargoes(tab, :reached_border) == ["Steel coil"]
}

test "only the latest move offers Undo" {
  tab = open_wide()
  drag_to(tab, "NLSU5583904", :left_port)
  drag_to(tab, "PWNU1877207", :returned)
  expect tab.count(css(".toast")) == 1
  tab.click("Undo")
  expect tab.texts(css(".stage .count")) == ["3", "2", "1", "2", "1", "1"]
}

test "two tabs keep each other's moves, and neither can undo past the other's" {
  (first, second) = (open_wide(), open_wide())
  drag_to(first, "NLSU5583904", :left_port)
  drag_to(second, "PWNU1877207", :returned)
  expect first.texts(css(".stage .count")) == ["3", "2", "1", "2", "0", "2"]
  expect first.is_disabled("Undo the last change") and second.is_enabled("Undo the last change")
  expect first.count(css(".toast")) == 0 and second.count(css(".toast")) == 1
}

test "a card can be moved with the keys" {
  tab = open_wide()
  tab.press_in(css("[data-stage=left_empty] li > button"), "space")
  tab.press("right")
  tab.press("space")
  expect cargoes(tab, :returned) == ["Fertiliser", "Water pumps"]
}

test "a drag that's given up records nothing" {
  tab = open_wide()
  tab.point_at(css("[data-number=PWNU1983050] .about"), 20.0, 10.0)
  tab.pointer_down()
  tab.point_at(css("[data-stage=delivered] ul"), 60.0, 60.0)
  tab.point_at(css("[data-stage=delivered] ul"), 70.0, 70.0)
  tab.press("escape")
  tab.pointer_up()
  expect cargoes(tab, :reached_border) == ["Steel coil"] and tab.is_disabled("Undo the last change")
}

test "putting a column in another order changes no dates" {
  tab = open_wide()
  tab.press_in(css("[data-stage=landed] li:first-child > button"), "space")
  tab.press("down")
  tab.press("space")
  expect cargoes(tab, :landed)[..2] == ["Solar panels", "Floor tiles"]
  expect tab.texts(css(".figures dd")) == ["$555", "$3,735", "$6,530"]
  expect on_card(tab, "PWNU2048176", ".flag") == []
}

test "a container that's dragged out of the port by mistake, and back, is still held by customs" {
  tab = open_wide()
  drag_to(tab, "PWNU2196445", :left_port)
  drag_to(tab, "PWNU2196445", :landed)
  expect on_card(tab, "PWNU2196445", ".flag") == ["Not released"]
}
