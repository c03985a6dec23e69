import test_tabs { TestColor, css, open_tab }

test "the stage opens with a blank chart" with test_tabs {
  tab = open_tab("/")
  expect tab.color_at(css("#action"), 560.0, 200.0) == TestColor { r: 243, g: 236, b: 217, a: 255 }
}
