import ../rules/catalog { moon_numbered }

test "a tag names its feature, and gives the width of the circle that fits there" {
  moon = moon_numbered(1)
  expect tag_text(moon, moon.landmarks[0]) == "Notch, 11.4 km"
}

// A 320-pixel window has a stage that's 301 wide, or 286 beside a scroll bar. It's 5 by 4 in a
// window of up to 639 pixels, and 7 by 5 in a wider one.
test "the longest tag stays off the sky, at any width" {
  for width in 286..=1600 {
    for shape in [0.8, 5.0 / 7.0] {
      if (shape == 0.8 and width > 621) or (shape < 0.8 and width < 400) { continue }
      layout = Layout { width: F64(width), height: shape * F64(width) }
      tag = Tag.fitted(layout, "Companion, 12.0 km")
      (x, y) = tag.offset(layout)
      expect (x - tag.width / 2.0).hypot(y - tag.height / 2.0) > layout.height * 40.0 / 90.0
    }
  }
}
