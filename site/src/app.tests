import test_tabs { TestColor, css, open_tab, wait }

test "the page opens on blueprint paper" with test_tabs {
  tab = open_tab("/")
  wait(100ms)
  expect tab.color_at(css("canvas"), 700, 30) == TestColor { r: 0x12, g: 0x3f, b: 0x80, a: 255 }
}
