import test_tabs { css, open_tab, role }
import ../testing/page { cargoes, open_sample }

with test_tabs

test "the bills are split by kind of charge, with the dearest trip first" {
  tab = open_sample(:bills)
  expect tab.texts(css(".figures dd")) == ["$2,475", "$1,900", "$1,050", "$5,425", "$8,220"]
  expect tab.texts(css("tbody small"))[..3] == ["Water pumps", "Floor tiles", "Baled clothing"]
  expect tab.texts(css("tbody tr:has(small) td"))[4..9]
    == ["$460", "$930", "$300", "$1,690", "$1,690"]
}

test "the totals and the download follow the search" {
  tab = open_sample(:bills)
  tab.type(css("input[type=search]"), "tiles")
  tab.press("enter")
  expect tab.texts(css(".figures dd")) == ["$680", "$120", "$0", "$800", "$1,520"]
  tab.click("Download CSV")
  expect tab.downloads()[0].text().lines()[1..] == [
    "PWNU2048176,Floor tiles,Pwani Lines 20 ft,Port,2027-02-10,680.00,120.00,0.00,800.00,1520.00",
  ]
}

test "a trip that ended over a fortnight ago is off the board, and still among the bills" {
  tab = open_sample(:bills)
  tab.click("NLSU 533148 2")
  tab.click("Edit dates")
  tab.type("Left Kampala empty", "2027-02-11")
  tab.type("Returned at Mombasa", "2027-02-14")
  tab.click("Save moves")
  tab.click("Close")
  expect tab.is_visible("NLSU 533148 2")
  tab.click(role(:tab, "Board"))
  expect cargoes(tab, :returned) == []
}

test "a trip that ended just a fortnight ago is still on the board" {
  tab = open_tab("/")
  tab.click("NLSU 533148 2")
  tab.click("Edit dates")
  tab.type("Left Kampala empty", "2027-02-11")
  tab.type("Returned at Mombasa", "2027-02-15")
  tab.click("Save moves")
  expect tab.texts(css("[data-stage=returned] .stay")) == ["15 Feb"]
}
