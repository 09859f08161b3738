import test_tabs { css, open_tab }
import ../testing/page { cargoes, on_card }

with test_tabs

const floor_tiles_refusal =
  "That container is already on a trip from 10 Feb 2027, with no return yet."

test "a new container is priced from the day that it landed" {
  tab = open_tab("/")
  tab.click("Add container")
  tab.type("Container number", "csqu 305438-3")
  tab.type("Cargo or customer", "Tea bags")
  tab.type("Contract", "Equator reefer")
  tab.type("Landed at Mombasa", "2027-02-23")
  tab.click("Save container")
  expect cargoes(tab, :landed).last() == "Tea bags"
  expect on_card(tab, "CSQU3054383", ".amount") == ["$465", "$0"]
  expect on_card(tab, "CSQU3054383", ".pace") == ["$120 a day", "3 free days left"]
}

test "a blank or repeated number and a future landing are refused, and a bad check digit is only flagged" {
  tab = open_tab("/")
  tab.click("Add container")
  tab.click("Save container")
  expect tab.is_visible("Enter the container's number.")
  tab.type("Container number", "pwnu 204817 6")
  tab.click("Save container")
  expect tab.is_visible(floor_tiles_refusal)
  tab.type("Container number", "CSQU3054833")
  expect tab.is_visible("The check digit doesn't match, so look for a slip.")
  tab.type("Landed at Mombasa", "2027-03-02")
  tab.click("Save container")
  expect tab.is_visible("“Landed at Mombasa” can't be after today.")
  tab.type("Landed at Mombasa", "2027-03-01")
  tab.click("Save container")
  expect cargoes(tab, :landed).size == 5
}

test "a container that has come back can make another trip" {
  tab = open_tab("/")
  tab.click("Add container")
  tab.type("Container number", "NLSU5331482")
  tab.click("Save container")
  expect tab.count(css("[data-number=NLSU5331482]")) == 2
}

test "a change of contract prices the container again" {
  tab = open_tab("/")
  tab.click("PWNU 204817 6")
  tab.click("Edit container")
  tab.type("Contract", "Nile Star 40 ft")
  tab.click("Save container")
  expect tab.texts(css(".sums strong")) == ["$1,360", "$855", "$0", "$0"]
}

test "a deleted container comes back with Undo, and its sheet stays shut" {
  tab = open_tab("/")
  tab.click("PWNU 198305 0")
  tab.click("Delete container")
  tab.click("Delete")
  expect cargoes(tab, :reached_border) == []
  tab.click("Undo")
  expect cargoes(tab, :reached_border) == ["Steel coil"] and tab.count(css("dialog")) == 0
}

test "a form can't bring back a container that another tab has deleted" {
  (first, second) = (open_tab("/"), open_tab("/"))
  first.click("PWNU 198305 0")
  first.click("Edit container")
  second.click("PWNU 198305 0")
  second.click("Delete container")
  second.click("Delete")
  expect first.count(css("dialog")) == 0 and cargoes(first, :reached_border) == []
}

test "a container can be added as still held by customs, on its last free day" {
  tab = open_tab("/")
  tab.click("Add container")
  tab.type("Container number", "BOX7")
  tab.type("Landed at Mombasa", "2027-02-26")
  tab.click("Released by customs")
  tab.click("Save container")
  expect on_card(tab, "BOX7", ".flag") == ["Not released"]
  expect on_card(tab, "BOX7", ".pace") == ["last free day", "10 free days left"]
}

test "a container can't be given the number of another that's on a trip" {
  tab = open_tab("/")
  tab.click("PWNU 198305 0")
  tab.click("Edit container")
  tab.type("Container number", "PWNU2048176")
  tab.click("Save container")
  expect tab.is_visible(floor_tiles_refusal)
}

test "a number that's pasted with no-break spaces is still the same container" {
  tab = open_tab("/")
  tab.click("Add container")
  tab.type("Container number", "PWNU\u{a0}204817\u{a0}6")
  tab.click("Save container")
  expect cargoes(tab, :landed).size == 4 and tab.is_visible(floor_tiles_refusal)
}
