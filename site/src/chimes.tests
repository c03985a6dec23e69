import test_tabs { open_tab }
import ./rules/occultation { observe }
import ./rules/shapes { slotted_block }

test "each edge sounds once, and a miss is silent" {
  sightings = [30, -5].map(station => Sighting.clear(observe(slotted_block(), station)))
  expect pitches(sightings, 0, 1000) == [392.0]
  expect pitches(sightings, 1000, 4000) == [784.0]
}

test "a telescope that's clouded out is silent, and the others keep their notes" {
  expect pitches([:clouded_out, :clear(observe(slotted_block(), -5))], -300, 4000) == [392.0, 784.0]
}

test "the sound stays off once it's turned off" with test_tabs {
  tab = open_tab("/")
  expect tab.attribute("Sound", "aria-pressed") == "true"
  tab.click("Sound")
  tab.reload()
  expect tab.attribute("Sound", "aria-pressed") == "false"
}
