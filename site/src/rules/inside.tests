// The rule itself. verdict.tests has the match that comes of it, and views/drawing.tests the
// shading.
import ./shapes { at_km, box_km, ring_km, scribble, turns_watched }

fn is_drawn(drawn: [Ring], place: Point) -> Bool { DrawnRow(drawn, place.y).covers(place.x) }

test "going round twice leaves no hole, and going round and back leaves nothing" {
  box = box_km(-10, -10, 10, 10)
  expect is_drawn([box + box], at_km(0, 0)) and not is_drawn([box + box], at_km(11, 0))
  expect not is_drawn([box + [box[0]] + box.reversed()], at_km(0, 0))
}

test "separate loops don't cancel out, even if they go opposite ways" {
  box = box_km(-10, -10, 10, 10)
  expect is_drawn([box, box.reversed()], at_km(0, 0))
}

test "a figure of eight has both of its halves" {
  eight = ring_km([(-10, 10), (10, -10), (10, 10), (-10, -10)])
  expect is_drawn([eight], at_km(-8, 1)) and is_drawn([eight], at_km(8, 1))
  expect not is_drawn([eight], at_km(1, 8))
}

test "a place is inside a scribble unless its turns round that place cancel out" {
  ring = scribble(each(0..60))
  for y in -24_750..25_000 by 1500 {
    for x in -24_750..25_000 by 1500 {
      expect is_drawn([ring], Point { x, y }) == (turns_watched(ring, Point { x, y }) != 0)
    }
  }
}
