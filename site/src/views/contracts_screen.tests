import test_tabs
import ../testing/page { on_contract, open_sample }

with test_tabs

test "a contract shows each charge's events and bands" {
  tab = open_sample(:contracts)
  expect on_contract(tab, "Equator reefer", "hgroup p") == ["2 containers"]
  expect on_contract(tab, "Equator reefer", ".note") == [
    "“Landed at Mombasa” to “Left the port”",
    "“Landed at Mombasa” to “Returned at Mombasa”",
    "The day after “Reached Malaba” to “Reached Kampala”",
  ]
  expect on_contract(tab, "Equator reefer", ".kind-storage li > *")
    == ["Free", "Days 1–2", "$75", "Days 3–5", "$120", "Day 6 on"]
  expect on_contract(tab, "Equator reefer", ".kind-truck small") == ["Day 1", "Day 2 on"]
}
