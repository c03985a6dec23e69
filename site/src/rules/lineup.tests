test "the telescopes start centered on the track" {
  expect Lineup(4).stations == [6, 2, -2, -6]
  expect Lineup(5).stations == [8, 4, 0, -4, -8]
}

test "a telescope that has room moves alone" {
  expect Lineup(4).moved(0, 20).stations == [20, 2, -2, -6]
}

test "a telescope pushes only those in its way" {
  expect Lineup(4).moved(0, 30).moved(2, 10).stations == [30, 14, 10, -6]
  expect Lineup(4).moved(1, -3).stations == [6, -3, -7, -11]
}

test "no telescope is pushed off the road" {
  expect Lineup(4).moved(2, 500).stations == [38, 34, 30, -6]
  expect Lineup(4).moved(0, -500).stations == [-26, -30, -34, -38]
}

test "the nearest telescope is found" {
  expect [30.0, 3.9, -0.1, -30.0].map(north => Lineup(4).nearest(north)) == [0, 1, 2, 3]
}

test "a saved lineup that's too close together is refused" {
  expect json.try_decode<Lineup>(`{"stations":[4,0]}`) is not none
  expect json.try_decode<Lineup>(`{"stations":[3,0]}`) is none
}
