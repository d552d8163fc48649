import test_tabs { open_tab }

with test_tabs

test "each job can be chosen" {
  tab = open_tab("/")
  expect tab.attribute("Dewdrop House", "aria-pressed") == "true"
  tab.click("Soot Spire")
  expect tab.attribute("Soot Spire", "aria-pressed") == "true"
}
