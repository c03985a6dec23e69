import test_tabs { open_tab }
import ./rules/occultation { observe }
import ./rules/shapes { slotted_block }

test "each edge sounds once, and a miss is silent" {
  reports = [observe(slotted_block(), 30), observe(slotted_block(), -5)]
  expect pitches(reports, 0, 1000) == [392.0]
  expect pitches(reports, 1000, 4000) == [784.0]
}

test "the sound stays off once it's turned off" with test_tabs {
  tab = open_tab("/")
  expect tab.attribute("Sound", "aria-pressed") == "true"
  tab.click("Sound")
  tab.reload()
  expect tab.attribute("Sound", "aria-pressed") == "false"
}
