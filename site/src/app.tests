import test_tabs { open_tab }
import ./player { chart_color, paper }

test "the stage opens with a blank chart" with test_tabs {
  tab = open_tab("/")
  expect chart_color(tab, 3.0, 15.0) == paper
}
