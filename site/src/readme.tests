// Follows the example in README.md, step by step.
import test_tabs { BrowserTab, css, open_tab, role }
import ./rules/board { latest_day }
import ./testing/dates { clock_on, january }
import ./testing/page { badges, headline, note_on }

with test_tabs

fn enter_contracts(tab: BrowserTab) {
  for button in ["Start my own board", "Replace", "New contract"] { tab.click(button) }

  tab.type("Contract name", "Flat")
  tab.click("Remove Line fee")
  tab.click("Remove Truck waiting")
  tab.type("Free days of Port storage", "4")
  tab.type("Rate in band 1 of Port storage", "50")
  tab.click("Save contract")
  tab.click("Duplicate Flat")
  tab.type("Contract name", "High")
  tab.type("Rate in band 1 of Port storage", "200")
  tab.click("Save contract")
}

fn add_containers(tab: BrowserTab) {
  tab.click(role(:tab, "Board"))
  for (number, contract, landed) in [
    ("CSQU 305438 3", "Flat", "2026-12-01"),
    ("PWNU 204817 6", "High", "2026-12-05"),
  ] {
    tab.click("Add container")
    tab.type("Container number", number)
    tab.type("Contract", contract)
    tab.type("Landed at Mombasa", landed)
    tab.click("Save container")
  }
}

fn record_move(tab: BrowserTab) {
  tab.click(role(:tab, "Board"))
  tab.click("CSQU 305438 3")
  tab.click("Edit dates")
  tab.type("Left the port", "2026-12-10")
  tab.click("Save moves")
}

fn enter_invoice(tab: BrowserTab) {
  tab.click(role(:tab, "Invoices"))
  tab.click("Check an invoice")
  tab.type("Invoice number", "P1")
  tab.type("Container", "CSQU 305438 3")
  tab.type("Charge", "Port storage")
  tab.type("From, line 1", "2026-12-05")
  tab.type("To, line 1", "2026-12-11")
  tab.type("$ a day, line 1", "50")
  tab.click("Check it")
}

test "the example runs as it's shown, whatever the day" {
  set_time_limit(120s)
  with Clock = clock_on(each(january(1), january(9), latest_day)) {
    tab = open_tab("/")
    enter_contracts(tab)
    add_containers(tab)
    tab.click(role(:tab, "Next truck"))
    expect headline(tab) == ["Take PWNU 204817 6", "That saves $300 over the next best."]
    record_move(tab)
    expect tab.texts(css("dialog .figures dd"))[0] == "$300"
    tab.click("Close")
    enter_invoice(tab)
    expect badges(tab) == ["Dispute $50"]
    expect note_on(tab, "P1") == """
      Invoice P1: Port storage for CSQU 305438 3

      Landed at Mombasa: 1 Dec 2026
      Left the port: 10 Dec 2026

      11 Dec 2026: After the charge stopped, $50 too much.

      We accept $300 and dispute $50.
      """
  }
}
