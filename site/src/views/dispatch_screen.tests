import test_tabs { BrowserTab, css, open_tab, role }
import ../testing/page { cargoes, drag_to, headline, open_sample }

with test_tabs

fn costs(tab: BrowserTab) -> List<Text> { tab.texts(css(".avoidable strong")) }

test "the advice is the cheapest choice, and not the largest bill" {
  tab = open_sample(:dispatch)
  expect headline(tab) == ["Take EQRU 731052 5", "That saves $225 over the next best."]
  expect tab.texts(css(".choices label small")) == ["Apples", "Floor tiles", "Solar panels"]
  expect tab.texts(css(".run-up")) == ["$150", "$800", "$120"]
  expect costs(tab) == ["$635", "$860", "$1,005"]
  bars = tab.bounding_boxes(css(".meter span"))
  expect bars.map(bar => (bar.width * 10.0 / bars[2].width).round()) == [6.0, 9.0, 10.0]
}

test "the plan says which truck takes each container, and what its wait adds" {
  tab = open_sample(:dispatch)
  expect tab.texts(css(".plan .day")) == ["Mon 1 Mar", "Wed 3 Mar", "Fri 5 Mar"]
  expect tab.texts(css(".plan .stencil")) == ["EQRU 731052 5", "PWNU 204817 6", "NLSU 558390 4"]
  expect tab.texts(css(".plan strong")) == ["$0", "$260", "$375", "$635"]
  expect tab.texts(css(".plan .part"))
    == ["Port storage +$100", "Line fee +$160", "Port storage +$240", "Demurrage +$135"]
}

test "another choice can be tried and sent, which uses up the truck" {
  tab = open_sample(:dispatch)
  tab.click("Try PWNU 204817 6")
  expect tab.texts(css(".plan strong")) == ["$0", "$485", "$375", "$860"]
  tab.click("Send PWNU 204817 6 today")
  expect tab.is_visible("A truck is free on Wed 3 Mar, then one every 2 days.")
  expect tab.is_visible("You can send it on Wed 3 Mar, when the truck is free.")
  expect costs(tab) == ["$210", "$600"]
  tab.click(role(:tab, "Board"))
  expect cargoes(tab, :left_port) == ["Floor tiles", "Motorcycle parts"]
  tab.click("Undo")
  tab.click(role(:tab, "Next truck"))
  expect costs(tab) == ["$635", "$860", "$1,005"]
}

test "Kampala has its own queue and its own trucks" {
  tab = open_sample(:dispatch)
  tab.click("From Kampala")
  expect headline(tab) == ["Take EQRU 728413 3", "That saves $160 over the next best."]
  tab.click("Send EQRU 728413 3 today")
  expect headline(tab) == ["Take NLSU 541966 0 on Wed 3 Mar", "It's the only one that's ready."]
  tab.click("From Mombasa")
  expect tab.is_visible("A truck is free today, then one every 2 days.")
}

test "a held container joins the queue once it's marked ready" {
  tab = open_sample(:dispatch)
  tab.click("Mark PWNU 219644 5 ready")
  expect costs(tab) == ["$835", "$1,060", "$1,205", "$1,640"]
  expect tab.count(css(".held")) == 0
}

test "the costs follow the trucks' days, which can't be in the past" {
  tab = open_sample(:dispatch)
  tab.click("Change trucks")
  tab.type("Next truck is free on", "2027-02-28")
  tab.type("Days between trucks after that", "1")
  tab.click("Save trucks")
  expect tab.is_visible("The next truck can't be before today.")
  tab.type("Next truck is free on", "2027-03-02")
  tab.click("Save trucks")
  expect costs(tab) == ["$340", "$510", "$560"]
}

test "the trucks need the days between them" {
  tab = open_sample(:dispatch)
  tab.click("Change trucks")
  tab.type("Days between trucks after that", "")
  tab.click("Save trucks")
  expect tab.texts(role(:alert)) == ["Enter the days between trucks."]
  expect tab.stored(:local, "board") is none
}

test "the board's tips lead to the comparison" {
  tab = open_tab("/")
  expect tab.texts(css(".tip > span")) == ["EQRU 731052 5 saves $225", "EQRU 728413 3 saves $160"]
  tab.click(css(".tip:last-child"))
  expect costs(tab) == ["$200", "$360"]
}

test "a tie is called one, and goes to the container that was there first" {
  tab = open_tab("/")
  tab.click("Add container")
  tab.type("Container number", "TWIN")
  tab.type("Contract", "Equator reefer")
  tab.type("Landed at Mombasa", "2027-02-26")
  tab.click("Save container")
  tab.click(role(:tab, "Next truck"))
  expect headline(tab)
    == ["Take EQRU 731052 5", "It ties with the next best, and has waited at least as long."]
}

test "the advice and its plan follow the typical times" {
  // With no days on the road, the floor tiles' line fee stays out of its $80 band, so they go last.
  tab = open_tab("/")
  tab.click("Typical times")
  for stage in ["Outbound", "Border", "Unloading", "Returning empty"] { tab.type(stage, "0") }

  tab.click("Save times")
  tab.click(role(:tab, "Next truck"))
  expect costs(tab) == ["$505", "$535", "$570"]
  expect tab.texts(css(".plan .part"))
    == ["Port storage +$120", "Demurrage +$45", "Port storage +$200", "Line fee +$140"]
}

test "Send puts the next truck off by the days between trucks" {
  tab = open_sample(:dispatch)
  tab.click("Change trucks")
  tab.type("Days between trucks after that", "3")
  tab.click("Save trucks")
  tab.click("Send EQRU 731052 5 today")
  expect tab.is_visible("A truck is free on Thu 4 Mar, then one every 3 days.")
  expect costs(tab) == ["$390", "$395"]
}

test "two tabs can't both use today's truck" {
  (first, second) = (open_sample(:dispatch), open_sample(:dispatch))
  second.click("Try PWNU 204817 6")
  first.click("Send EQRU 731052 5 today")
  expect second.is_visible("You can send it on Wed 3 Mar, when the truck is free.")
  expect second.count(css(".plan .primary")) == 0
}

test "dragging a card out of the port leaves today's truck free" {
  tab = open_tab("/")
  tab.resize(1360, 1200)
  drag_to(tab, "EQRU7310525", :left_port)
  tab.click(role(:tab, "Next truck"))
  expect tab.count(css(".plan li")) == 2
  expect tab.is_visible("A truck is free today, then one every 2 days.")
}

test "changing Kampala's trucks leaves Mombasa's alone" {
  tab = open_sample(:dispatch)
  tab.click("From Kampala")
  tab.click("Change trucks")
  tab.type("Next truck is free on", "2027-03-03")
  tab.type("Days between trucks after that", "5")
  tab.click("Save trucks")
  expect tab.texts(css(".plan .day")) == ["Wed 3 Mar", "Mon 8 Mar"]
  expect costs(tab) == ["$500", "$900"]
  tab.click("From Mombasa")
  expect tab.is_visible("A truck is free today, then one every 2 days.")
}
