import test_tabs { open_tab }
import ../player { play_example }

with test_tabs

test "Share copies a link to the open moon" {
  tab = open_tab("/?moon=3")
  tab.click("Share")
  copied = tab.copied() else ""
  expect copied.starts_with("Can you chart Tuppence from its shadow? http")
    and copied.ends_with("/?moon=3")
}

test "Share gives the match too, once there's a verdict" {
  tab = open_tab("/")
  play_example(tab)
  tab.click("Share")
  copied = tab.copied() else ""
  expect copied.starts_with("Can you chart Pip from its shadow? I matched 55%. http")
    and copied.ends_with("?moon=1")
}
