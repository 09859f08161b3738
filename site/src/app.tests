// The tests' clock starts on Monday 1 March 2027, and the page opens with the sample board. Every
// figure in the page tests was worked out apart from this code, by adding up the days one by one.
import test_tabs { css, open_tab, role, wait }

with test_tabs

test "the date and the bills move on at midnight" {
  set_time_limit(120s)
  tab = open_tab("/")
  expect tab.is_visible("Mombasa ⇄ Kampala · Mon 1 Mar")
  wait(15h + 1m)
  expect tab.is_visible("Mombasa ⇄ Kampala · Tue 2 Mar")
  expect tab.texts(css(".figures dd")) == ["$605", "$4,340", "$6,570"]
}

test "every screen fits a phone" {
  tab = open_tab("/")
  tab.resize(360, 760)
  for shown in screen.Tab.all {
    tab.click(role(:tab, shown.label))
    expect not tab.overflows_horizontally(css("html"))
  }

  tab.click("Edit Nile Star 40 ft")
  expect not tab.overflows_horizontally(css("dialog"))
}
