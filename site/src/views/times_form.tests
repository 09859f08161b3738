import test_tabs { css, open_tab }

test "a slower return raises the projection, and not what's been run up" with test_tabs {
  tab = open_tab("/")
  tab.click("Typical times")
  tab.type(css("dialog label:last-child input"), "")
  tab.click("Save times")
  expect tab.is_visible("Enter the days for every stage.")
  tab.type(css("dialog label:last-child input"), "6")
  tab.click("Save times")
  expect tab.texts(css(".figures dd")) == ["$555", "$3,735", "$7,960"]
  expect tab.texts(css("[data-stage=left_empty] > header p")) == ["To Mombasa · 6 days"]
}
