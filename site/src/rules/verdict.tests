import ./catalog { moon_numbered }
import ./shapes { box_km, slotted_block }

test "the match is the shared area out of the whole area" {
  // The block is 600 square kilometers, less 60 for its slot.
  expect match_percent(slotted_block(), slotted_block().rings) == 100
  expect match_percent(slotted_block(), [box_km(-10, -10, 20, 10)]) == 90
  expect match_percent(slotted_block(), [box_km(-10, -10, 20, 0)]) == 55
  expect match_percent(slotted_block(), [box_km(-30, -30, 30, 30)]) == 15
  expect match_percent(slotted_block(), [box_km(25, 0, 30, 5)]) == 0
  expect match_percent(slotted_block(), []) == 0
}

test "loops that overlap don't cancel out" {
  halves = [box_km(-10, -10, 10, 10), box_km(0, -10, 20, 10)]
  expect match_percent(slotted_block(), halves) == 90
}

test "a call is wrong if it misses a feature or makes one up" {
  notched = moon_numbered(1)
  expect judge(notched, [], [:notch]).calls.all(call => call.is_right())
  expect judge(notched, [], [:waist]).calls.map(call => call.is_right()) == [false, false, true]
}

fn stars_for(percent: Percent, is_right: Bool) -> Int {
  call = Call { feature: :notch, was_called: is_right, is_there: true }
  Verdict { match_percent: percent, calls: [call] }.stars()
}

test "each goal earns one star" {
  expect [87, 88, 94, 95].map(percent => stars_for(percent, false)) == [0, 1, 1, 2]
  expect [87, 88, 94, 95].map(percent => stars_for(percent, true)) == [1, 2, 2, 3]
}

test "a stroke leaves a hole where it overlaps itself" {
  // It goes round the whole block, and then round 100 square kilometers of its rock again.
  stroke = box_km(-10, -10, 20, 10) + box_km(-10, -10, 0, 0)
  expect match_percent(slotted_block(), [stroke]) == 73
}
