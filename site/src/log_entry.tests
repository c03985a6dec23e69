import ./rules/occultation { observe }
import ./rules/shapes { slotted_block }

test "an entry has a line for each blink" {
  entry = LogEntry.of(1, observe(slotted_block(), 5), 4000)
  expect entry.telescope == "B" and entry.station == "5 km N"
  expect entry.times == ["1.000 – 1.700", "2.000 – 2.500"]
  expect entry.lengths == ["14.0", "10.0"]
}

test "an entry gives away nothing that's still to come" {
  entry = LogEntry.of(0, observe(slotted_block(), 5), 1200)
  expect entry.times == ["1.000 – …"] and entry.lengths.is_empty()
  expect entry.curve == [(0, true), (1000, true), (1000, false), (1200, false)]
}

test "a miss is only called one when the recording ends" {
  miss = observe(slotted_block(), 30)
  expect LogEntry.of(0, miss, 3999).times == ["watching…"]
  expect LogEntry.of(0, miss, 4000).times == ["missed"]
}
