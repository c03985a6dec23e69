import ./catalog { moon_numbered }
import ./point { Point }
import ./shapes { box_km, scribble, slotted_block, turns_watched }

test "the match is the shared area out of the whole area" {
  // The block is 600 square kilometers, less 60 for its slot.
  expect match_percent(slotted_block(), slotted_block().rings) == 100
  expect match_percent(slotted_block(), [box_km(-10, -10, 20, 10)]) == 90
  expect match_percent(slotted_block(), [box_km(-10, -10, 20, 0)]) == 55
  expect match_percent(slotted_block(), [box_km(-30, -30, 30, 30)]) == 15
  expect match_percent(slotted_block(), [box_km(25, 0, 30, 5)]) == 0
  expect match_percent(slotted_block(), []) == 0
}

test "loops that overlap don't cancel out" {
  halves = [box_km(-10, -10, 10, 10), box_km(0, -10, 20, 10)]
  expect match_percent(slotted_block(), halves) == 90
}

test "a call is wrong if it misses a feature or makes one up" {
  notched = moon_numbered(1)
  expect judge(notched, [], [:notch]).calls.all(call => call.is_right())
  expect judge(notched, [], [:waist]).calls.map(call => call.is_right()) == [false, false, true]
}

fn stars_for(percent: Percent, is_right: Bool) -> Int {
  call = Call { feature: :notch, was_called: is_right, is_there: true }
  Verdict { match_percent: percent, calls: [call] }.stars()
}

test "each goal earns one star" {
  expect [87, 88, 94, 95].map(percent => stars_for(percent, false)) == [0, 1, 1, 2]
  expect [87, 88, 94, 95].map(percent => stars_for(percent, true)) == [1, 2, 2, 3]
}

test "a stroke leaves a hole where it overlaps itself only if it goes round the other way" {
  // It goes round the whole block, and then round 100 square kilometers of its rock again.
  (whole, part) = (box_km(-10, -10, 20, 10), box_km(-10, -10, 0, 0))
  expect match_percent(slotted_block(), [whole + part]) == 90
  expect match_percent(slotted_block(), [whole + [part[0]] + part.reversed()]) == 73
}

// The match with a box 30 km by 20 km, worked out one square at a time.
fn plain_match(drawn: [Ring]) -> Int {
  var in_both = 0, in_either = 0
  for y in -24_750..25_000 by 500 {
    for x in -24_750..25_000 by 500 {
      is_rock = -10_000 < x < 20_000 and -10_000 < y < 10_000
      is_drawn = drawn.any(ring => turns_watched(ring, Point { x, y }) != 0)
      if is_rock and is_drawn { in_both += 1 }
      if is_rock or is_drawn { in_either += 1 }
    }
  }

  100 * in_both / in_either
}

test "a place is judged as drawn unless every loop's turns round it cancel out" {
  seed = each(0..60)
  drawn = List.filled_by(1 + seed % 2, i => scribble(100 * i + seed))
  expect match_percent(Outline.of(box_km(-10, -10, 20, 10)), drawn) == plain_match(drawn)
}

test "going round again changes no match, either way round, and going all the way back cancels" {
  (ring, block) = (scribble(each(0..60)), slotted_block())
  once = match_percent(block, [ring])
  for drawn in [ring + ring, ring + ring + ring, (ring + ring).reversed()] {
    expect match_percent(block, [drawn]) == once
  }

  expect match_percent(block, [ring + [ring[0]] + ring.reversed()]) == 0
}
