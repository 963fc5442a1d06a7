import test_tabs { open_tab, role }

test "the stall is drawn" with test_tabs {
  tab = open_tab("/")
  expect tab.is_visible(role(:img, "The stall"))
}
