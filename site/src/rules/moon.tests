import ./shapes { at_km, box_km, ring_km }

// Puts a corner at every kilometer along edges that run east or north.
fn detailed(rings: [Ring]) -> Outline {
  Outline {
    rings: rings.map(ring => {
      var corners = List<Point>()
      for i, from in ring {
        to = ring[(i + 1) % ring.size]
        steps = ((to.x - from.x).abs() + (to.y - from.y).abs()) / km
        (run, rise) = ((to.x - from.x) / steps, (to.y - from.y) / steps)
        for n in 0..steps {
          corners.push(Point { x: from.x + n * run, y: from.y + n * rise })
        }
      }

      corners
    }),
  }
}

fn with_slot(width: Int) -> Outline {
  corners = [(-10, -10), (20, -10), (20, 10), (width, 10), (width, 0), (0, 0), (0, 10), (-10, 10)]
  detailed([ring_km(corners)])
}

fn notch_at(x: Int) -> Landmark { Landmark { feature: :notch, center: Point { x, y: 5000 } } }

test "a notch is kept only if it's wider than the closest spacing" {
  moon = Moon.if_fair(with_slot(5), [notch_at(2500)]) else panic("it was refused")
  expect moon.has(:notch) and not moon.has(:waist)
  expect Moon.if_fair(with_slot(4), [notch_at(2000)]) is none
}

test "a crack is refused even if it isn't called a notch" {
  expect Moon.if_fair(with_slot(4), []) is none
}

test "a notch can't be in solid rock" {
  expect Moon.if_fair(with_slot(5), [notch_at(12_000)]) is none
}

test "a companion has to be wide enough, clear of the moon and on the chart" {
  body = box_km(-10, -10, 10, 10)
  for (west, east, is_kept) in [(15, 21, true), (14, 20, false), (16, 20, false), (33, 39, false)] {
    mark = Landmark { feature: :companion, center: at_km((west + east) / 2, 0) }
    outline = detailed([body, box_km(west, -3, east, 3)])
    expect (Moon.if_fair(outline, [mark]) is not none) == is_kept
  }
}

test "an outline with long edges can't be checked, so it's refused" {
  expect Moon.if_fair(Outline { rings: [box_km(-10, -10, 10, 10)] }, []) is none
}

fn mark_at(feature: Feature, x: Int, y: Int) -> Landmark {
  Landmark { feature, center: at_km(x, y) }
}

fn is_fair(rings: [Ring], landmarks: [Landmark]) -> Bool {
  Moon.if_fair(detailed(rings), landmarks) is not none
}

const plain_body = box_km(-10, -10, 10, 10)

test "a body that could slip between telescopes is refused, however it's marked" {
  speck = box_km(20, 0, 21, 1)
  expect is_fair([plain_body], [])
  expect not is_fair([plain_body, speck], [])
  expect not is_fair([plain_body, speck], [mark_at(:companion, 0, 0)])
  expect not is_fair([speck, plain_body], [mark_at(:companion, 0, 0)])
  expect not is_fair([speck], []) and not is_fair([], []) and not is_fair([[]], [])
  expect is_fair([box_km(0, 0, 5, 5)], []) and not is_fair([box_km(0, 0, 4, 3)], [])
}

test "a second body has to be marked once as a companion, and nothing else may be" {
  (second, third) = (box_km(16, -3, 22, 3), box_km(-22, -3, -16, 3))
  mark = mark_at(:companion, 19, 0)
  expect is_fair([plain_body, second], [mark])
  expect not is_fair([plain_body, second], [])
  expect not is_fair([plain_body, second], [mark, mark])
  expect not is_fair([plain_body, second], [mark_at(:companion, 0, 0)])
  expect not is_fair([plain_body, second, third], [mark])
  expect not is_fair([plain_body], [mark_at(:companion, 0, 0)])
}

test "one ring inside another is a hole, and not a companion" {
  around = box_km(-20, -20, 20, 20)
  expect not is_fair([plain_body, around], [mark_at(:companion, 15, 0)])
  expect not is_fair([around, plain_body], [mark_at(:companion, each(0, 15), 0)])
}

test "a plain body can't be said to have any feature" {
  marks = [mark_at(:notch, 30, 0), mark_at(:waist, 0, 0), mark_at(:companion, 0, 0)]
  expect not is_fair([plain_body], marks)
  for mark in marks { expect not is_fair([plain_body], [mark]) }
}

// The plain body, with a bite 8 km wide out of its north side.
fn bitten(depth: Int) -> Ring {
  floor = 10 - depth
  ring_km([(-10, -10), (10, -10), (10, 10), (4, 10), (4, floor), (-4, floor), (-4, 10), (-10, 10)])
}

test "a hollow over 4 km deep has to be marked as a notch, and a dent mustn't be" {
  mark = mark_at(:notch, 0, 9)
  expect is_fair([bitten(5)], [mark]) and not is_fair([bitten(5)], [])
  expect is_fair([bitten(4)], []) and not is_fair([bitten(4)], [mark])
}

test "a notch's mark is in it or at its mouth, wherever the ring starts and whichever way it runs" {
  (corners, start) = (each(bitten(8), bitten(8).reversed()), each(0..8))
  ring = corners[start..] + corners[..start]
  expect is_fair([ring], [mark_at(:notch, 0, 6)]) and is_fair([ring], [mark_at(:notch, 0, 13)])
  expect not is_fair([ring], [mark_at(:notch, 0, 14)])
  expect not is_fair([ring], [mark_at(:notch, 30, 0)])
}

test "a companion can't have a notch of its own" {
  (rings, mark) = ([box_km(16, -10, 30, 10), bitten(8)], mark_at(:companion, 0, -4))
  expect not is_fair(rings, [mark]) and not is_fair(rings, [mark, mark_at(:notch, 0, 6)])
}

// Two lobes, joined by a neck whose south side is at -2 km.
fn dumbbell(neck: Int) -> Ring {
  south = [(-20, -10), (-4, -10), (-4, -2), (4, -2), (4, -10), (20, -10)]
  north = [(20, 10), (4, 10), (4, neck - 2), (-4, neck - 2), (-4, 10), (-20, 10)]
  ring_km(south) + ring_km(north)
}

test "a waist has to be wider than the closest spacing, and marked at its neck" {
  mark = Landmark { feature: :waist, center: Point { x: 0, y: 500 } }
  expect is_fair([dumbbell(5)], [mark])
  expect not is_fair([dumbbell(4)], [mark_at(:waist, 0, 0)])
  expect not is_fair([dumbbell(5)], [])
  expect not is_fair([dumbbell(5)], [mark_at(:waist, 8, 0)])
  expect not is_fair([dumbbell(5)], [mark_at(:notch, 0, 7), mark_at(:notch, 0, -6)])
}

test "the tooth between two bites in one side isn't a waist" {
  bites = [(11, 10), (11, 2), (3, 2), (3, 10), (-3, 10), (-3, 2), (-11, 2), (-11, 10)]
  ring = ring_km([(-20, 10), (-20, -10), (20, -10), (20, 10)]) + ring_km(bites)
  expect deep_hollows(ring).size == 2 and not is_fair([ring], [mark_at(:waist, 0, 5)])
}

test "a narrow spike or crack is refused once it's 2 km long, and a shorter one is only roughness" {
  tip = each(6, 8, 9, 11, 12, 14)
  north = [(10, 10), (1, 10), (1, tip), (0, tip), (0, 10), (-10, 10)]
  expect is_fair([ring_km([(-10, -10), (10, -10)]) + ring_km(north)], []) == (9 <= tip <= 11)
}

test "a bump that tapers can be over 2 km long, and still be only roughness" {
  sides = [(3500, 10_860), (3000, 11_720), (2500, 12_580)]
  bump = sides + sides.reversed().map(((x, y)) => (4000 - x, y))
  var ring = List<Point>()
  for corner in detailed([plain_body]).rings[0] {
    if corner.y < 10 * km or not 0 < corner.x < 4 * km { ring.push(corner) }
    if corner == at_km(4, 10) { ring.extend(bump.map(((x, y)) => Point { x, y })) }
  }

  expect Moon.if_fair(Outline.of(ring), []) is not none
}
