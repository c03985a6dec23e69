import ./catalog { moon_count, moon_numbered }
import ./shapes { ring_km }

fn drawn(corners: [(Int, Int)]) -> Sketch {
  var sketch = Sketch {}
  for point in ring_km(corners) { sketch.add(point) }
  sketch
}

test "coming back to the start closes a loop, and the next point begins another" {
  sketch = drawn([(0, 0), (10, 0), (10, 10), (1, 1), (20, 20)])
  expect sketch.rings() == [ring_km([(0, 0), (10, 0), (10, 10)])]
  expect sketch.loops.size == 1 and sketch.path.size == 1
}

test "a wobble at the start of a stroke doesn't close it" {
  expect drawn([(0, 0), (1, 0), (1, 1), (0, 1)]).loops.is_empty()
}

test "an open path counts once it has an inside" {
  expect drawn([(0, 0), (10, 0)]).rings().is_empty()
  expect drawn([(0, 0), (10, 0), (10, 10)]).rings().size == 1
}

test "a point that's repeated or off the chart is left out" {
  expect drawn([(5, 5), (5, 5), (30, 30), (-90, 0)]).path.size == 1
}

test "a stroke round a small companion closes, so the next isn't joined to it" {
  var sketch = drawn([(4, 0), (3, 4), (0, 5), (-4, 3), (-5, 0), (-3, -4), (0, -5), (3, -3)])
  sketch.end_stroke()
  expect sketch.loops.size == 1 and sketch.path.is_empty()
}

// Whether a stroke closes that follows this many of a ring's corners.
fn closes(ring: Ring, start: Int, count: Int) -> Bool {
  var sketch = Sketch {}
  for corner in (ring + ring)[start..start + count] { sketch.add(corner) }
  sketch.end_stroke()
  not sketch.loops.is_empty()
}

test "a stroke closes if it stops within 4 km of going round any body, and not if it's halfway" {
  for ring in moon_numbered(each(1..=moon_count)).outline.rings {
    for start in 0..ring.size by 3 {
      for gap in 1..=4 { expect closes(ring, start, ring.size + 1 - gap) }
      for count in 1..ring.size / 2 by 3 { expect not closes(ring, start, count) }
    }
  }
}
