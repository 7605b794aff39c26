import test_tabs { css, open_tab, wait }

test "the hall is drawn" with test_tabs {
  tab = open_tab("/")
  wait(100ms)
  expect tab.color_at(css("canvas"), 640, 300).a == 255
}
