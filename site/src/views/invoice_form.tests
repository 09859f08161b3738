import test_tabs { BrowserTab, css, role }
import ../testing/page { day_column, figures, open_sample }

with test_tabs

fn begin(tab: BrowserTab, number: Str, charge: Str) {
  tab.click("Check an invoice")
  tab.type("Invoice number", "X-1")
  tab.type("Container", number)
  tab.type("Charge", charge)
}

fn fill_line(tab: BrowserTab, number: Int, from: Str, to: Str, rate: Str) {
  tab.type("From, line {number}", from)
  tab.type("To, line {number}", to)
  tab.type("$ a day, line {number}", rate)
}

test "an invoice is entered line by line, and checked" {
  // This one landed on 10 February, so it costs $30 from the 14th and $50 from the 20th.
  tab = open_sample(:invoices)
  begin(tab, "pwnu 204817 6", "Port storage")
  fill_line(tab, 1, "2027-02-14", "2027-02-20", "30")
  tab.click("Add a line")
  expect tab.value("From, line 2") == "2027-02-21"
  fill_line(tab, 2, "2027-02-21", "2027-03-02", "50")
  expect tab.texts(css("output")) == ["7 days, $210", "10 days, $500"]
  tab.type("Total before tax, in $", "725.50")
  tab.click("Check it")
  expect figures(tab) == ["$725.50", "$660", "$65.50"]
  expect tab.texts(css(".objections li")) == [
    "2 Mar 2027: Hasn't happened yet, $50 too much.",
    "The total is $15.50 more than its lines add up to.",
  ]
  expect tab.is_visible("Some days were billed too little, so $20 more may yet be invoiced.")
}

test "a second invoice for the same days is disputed, until the first is deleted" {
  tab = open_sample(:invoices)
  begin(tab, "NLSU5331482", "Port storage")
  fill_line(tab, 1, "2027-02-05", "2027-02-05", "100")
  tab.click("Check it")
  expect day_column(tab, "finding") == ["Already on an earlier invoice"]
  tab.click(css(".summary:last-child"))
  expect figures(tab) == ["$460", "$460", "$0"]
  tab.click("Delete invoice")
  expect figures(tab) == ["$100", "$100", "$0"]
}

test "another charge's invoice for the same days is no duplicate" {
  tab = open_sample(:invoices)
  begin(tab, "NLSU5331482", "Demurrage")
  fill_line(tab, 1, "2027-02-02", "2027-02-05", "45")
  tab.click("Check it")
  expect figures(tab) == ["$180", "$180", "$0"]
}

test "an edited invoice is checked again, and isn't its own duplicate" {
  tab = open_sample(:invoices)
  tab.click("Edit invoice")
  tab.type("To, line 2", "2027-02-25")
  tab.click("Remove line 1")
  tab.click("Check it")
  expect figures(tab) == ["$600", "$500", "$100"] and tab.count(css(".summary")) == 2
}

test "an invoice that's moved to another container needs one of that contract's charges" {
  tab = open_sample(:invoices)
  tab.click("Edit invoice")
  tab.type("Container", "nothing")
  tab.press("tab")
  tab.click("Check it")
  expect tab.is_visible("Choose a container from the list.")
  tab.type("Container", "fertil")
  tab.press("enter")
  tab.click("Check it")
  expect tab.is_visible("Choose the charge that's invoiced.")
  tab.type("Charge", "Line fee")
  tab.click("Check it")
  expect tab.texts(css(".summary small")) == [
    "Line fee · PWNU 187720 7 · landed 5 Feb 2027",
    "Port storage · NLSU 533148 2 · landed 26 Jan 2027",
  ]
}

test "a discount on the total comes off what's disputed" {
  tab = open_sample(:invoices)
  tab.click("Edit invoice")
  tab.type("Total before tax, in $", "1000")
  tab.click("Check it")
  expect figures(tab) == ["$1,000", "$750", "$250"]
  expect tab.texts(css(".objections li")).last() == "The total already takes $150 off its lines."
}

test "a second Escape, meant for the list of containers, doesn't throw the invoice away" {
  tab = open_sample(:invoices)
  tab.click("Check an invoice")
  fill_line(tab, 1, "2027-02-14", "2027-02-20", "30")
  tab.type("Container", "PW")
  tab.press("escape")
  tab.press("escape")
  expect tab.count(css("output"), showing: "7 days, $210") == 1
}

test "days that were invoiced before a change of contract aren't called fine to pay again" {
  tab = open_sample(:invoices)
  tab.click(role(:tab, "Board"))
  tab.click("NLSU 533148 2")
  tab.click("Edit container")
  tab.type("Contract", "Equator reefer")
  tab.click("Save container")
  tab.click("Close")
  tab.click(role(:tab, "Invoices"))
  begin(tab, "NLSU5331482", "Port storage")
  fill_line(tab, 1, "2027-01-30", "2027-02-04", "60")
  tab.click("Check it")
  expect tab.texts(css(".summary .badge")) == ["May be billed twice", "Not checked", "Not checked"]
  expect tab.has_text(css("article .alert"), "MP-88231") and tab.count(css("article .success")) == 0
}
