import ../rules/catalog { moon_numbered }

test "a tag names its feature, and gives the width of the circle that fits there" {
  moon = moon_numbered(1)
  expect tag_text(moon, moon.landmarks[0]) == "Notch, 11.4 km"
}
