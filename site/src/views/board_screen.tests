import test_tabs { BrowserTab, css, open_tab }

with test_tabs

pub fn cargoes(tab: BrowserTab, stage: Event) -> List<Text> {
  tab.texts(css("[data-stage={stage.name}] .cargo"))
}

pub fn on_card(tab: BrowserTab, number: Str, part: Str) -> List<Text> {
  tab.texts(css("[data-number={number}] {part}"))
}

test "each container is in its stage, and the totals leave out the one that's back" {
  tab = open_tab("/")
  expect cargoes(tab, :landed) == ["Floor tiles", "Solar panels", "Apples", "Printing paper"]
  expect cargoes(tab, :delivered) == ["Baled clothing", "Baker's yeast"]
  expect tab.texts(css(".stage .count")) == ["4", "1", "1", "2", "1", "1"]
  expect tab.texts(css(".figures dd")) == ["$555", "$3,735", "$5,880"]
}

test "a card shows each charge apart, and the projected bill" {
  tab = open_tab("/")
  expect on_card(tab, "NLSU5419660", ".name")
    == ["Port storage", "Demurrage", "Detention", "Truck waiting"]
  expect on_card(tab, "NLSU5419660", ".amount") == ["$300", "$90", "$150", "$150"]
  expect on_card(tab, "NLSU5419660", ".pace") == ["stopped", "stopped", "$50 a day", "stopped"]
  expect on_card(tab, "NLSU5419660", "footer > *") == ["Projected, 5 Mar", "$890"]
  expect on_card(tab, "NLSU5419660", ".stay") == ["8 days"]
  expect on_card(tab, "NLSU5583904", ".pace") == ["$60 a day", "1 free day left"]
  expect on_card(tab, "NLSU5331482", "footer > *") == ["Final bill", "$1,690"]
}
