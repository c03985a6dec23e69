import ./shapes { at_km, box_km, ring_km, slotted_block }

test "a line crosses each wall in its way" {
  expect slotted_block().crossings(5000).sorted() == [-10_000, 0, 6000, 20_000]
  expect slotted_block().crossings(-5000).sorted() == [-10_000, 20_000]
  expect slotted_block().crossings(11_000) == []
}

test "a line through two corners crosses once at each" {
  diamond = ring_km([(0, -4), (8, 0), (0, 4), (-8, 0)])
  expect ring_crossings(diamond, 0).sorted() == [-8000, 8000]
  expect ring_crossings(diamond, 1000).sorted() == [-6000, 6000]
}

test "a shape covers its rock, and not its slot" {
  expect slotted_block().covers(at_km(10, 5))
  expect not slotted_block().covers(at_km(3, 5))
  expect not slotted_block().covers(at_km(25, 5))
}

test "a quarter turn takes east to north" {
  outline = Outline { rings: [box_km(10, 0, 12, 1)] }
  expect outline.turned(90).rings == [ring_km([(0, 10), (0, 12), (-1, 12), (-1, 10)])]
}

test "any turn keeps a point's distance from the middle, and adds to its bearing" {
  // This point is 25 km out, at 53.13° north of east.
  for degrees in -360..=360 {
    point = at_km(15, 20).turned(degrees)
    (x, y) = (F64(point.x), F64(point.y))
    hundredths = (100.0 * y.atan2(x).to_degrees()).round().to_int_clamped()
    expect (x.hypot(y) - 25_000.0).abs() < 1.0
    expect (hundredths - 100 * degrees).floor_mod(36_000) == 5313
  }
}

test "a width is measured to the nearest edge or corner" {
  expect slotted_block().width_at(at_km(3, 5)) == 6000
  expect slotted_block().width_at(at_km(-9, 0)) == 2000
  expect slotted_block().width_at(at_km(23, 14)) == 10_000
}
