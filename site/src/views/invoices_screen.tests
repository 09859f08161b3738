import test_tabs { css, role }
import ../testing/boards { december_trip, invoice_for, invoiced }
import ../testing/dates { clock_on, january }
import ../testing/page { day_column, figures, open_invoices, open_sample }

with test_tabs

test "an overcharged invoice is explained day by day" {
  tab = open_sample(:invoices)
  expect tab.texts(css(".summary .badge")) == ["Dispute $400", "Fine to pay"]
  expect figures(tab) == ["$1,150", "$750", "$400"]
  expect day_column(tab, "date")[..2] == ["Sat 13 Feb 2027", "Sun 14 Feb 2027"]
  expect day_column(tab, "billed").join(" ") == "$50 ".repeat(7) + "$100 ".repeat(8).trim()
  expect day_column(tab, "due").join(" ")
    == "$0 $0 " + "$50 ".repeat(7) + "$100 ".repeat(4) + "$0 $0"
  expect day_column(tab, "clock")[11..] == ["Day 20", "Day 21", "Off", "Off"]
  expect tab.texts(css("tr:has([data-field=finding].danger) [data-field=date]")).map(it => it[4..6])
    == ["13", "14", "20", "21", "26", "27"]
}

test "the bars split each day into what's payable and what's too much" {
  tab = open_sample(:invoices)
  full = tab.bounding_box(css(".bars")).height
  halves = tab.bounding_boxes(css(".bars > :nth-child(8) > *"))
    .map(bar => (bar.height * 2.0 / full).round())
  expect halves == [1.0, 1.0]
  expect tab.bounding_box(css(".bars > :last-child > .excess")).height > full * 0.95
  expect tab.bounding_box(css(".bars > :nth-child(10) > .payable")).height > full * 0.95
}

test "the dispute note has the recorded moves and each objection" {
  tab = open_sample(:invoices)
  tab.click("Copy a dispute note")
  expect tab.copied() == """
    Invoice NS-20417: Detention for NLSU 533148 2

    Left the port: 5 Feb 2027
    Returned at Mombasa: 25 Feb 2027

    13 Feb 2027 to 14 Feb 2027: A free day, $100 too much.
    20 Feb 2027 to 21 Feb 2027: Above the contract's rate, $100 too much.
    26 Feb 2027 to 27 Feb 2027: After the charge stopped, $200 too much.

    We accept $750 and dispute $400.
    """
}

test "a correct invoice has nothing to dispute" {
  tab = open_sample(:invoices)
  tab.click(css(".summary:last-child"))
  expect figures(tab) == ["$460", "$460", "$0"]
  expect day_column(tab, "finding") == List.filled(7, "Agrees")
  expect day_column(tab, "moves").last() == "Left the port"
}

test "an invoice whose charge is taken out of the contract isn't passed" {
  tab = open_sample(:invoices)
  tab.click(role(:tab, "Contracts"))
  tab.click("Edit Nile Star 40 ft")
  tab.click("Remove Detention")
  tab.click("Save contract")
  tab.click(role(:tab, "Invoices"))
  expect tab.texts(css(".summary .badge")) == ["Not checked", "Fine to pay"]
}

test "a double click deletes one invoice" with Clock = clock_on(january(9)) {
  both = [invoice_for("P1", 5, 11, 50), invoice_for("P2", 5, 10, 50)]
  tab = open_invoices(invoiced([december_trip], both))
  expect tab.texts(css("article h2")) == ["Invoice P2"]
  tab.double_click("Delete invoice")
  expect tab.texts(css(".summary strong")) == ["P1"]
}
