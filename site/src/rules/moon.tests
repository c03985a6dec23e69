import ./shapes { at_km, box_km, ring_km }

// Puts a corner at every kilometer along edges that run east or north.
fn detailed(rings: [Ring]) -> Outline {
  Outline {
    rings: rings.map(ring => {
      var corners = List<Point>()
      for i, from in ring {
        to = ring[(i + 1) % ring.size]
        steps = ((to.x - from.x).abs() + (to.y - from.y).abs()) / km
        (run, rise) = ((to.x - from.x) / steps, (to.y - from.y) / steps)
        for n in 0..steps {
          corners.push(Point { x: from.x + n * run, y: from.y + n * rise })
        }
      }

      corners
    }),
  }
}

fn with_slot(width: Int) -> Outline {
  corners = [(-10, -10), (20, -10), (20, 10), (width, 10), (width, 0), (0, 0), (0, 10), (-10, 10)]
  detailed([ring_km(corners)])
}

fn notch_at(x: Int) -> Landmark { Landmark { feature: :notch, center: Point { x, y: 5000 } } }

test "a notch is kept only if it's wider than the closest spacing" {
  moon = Moon.if_fair(with_slot(5), [notch_at(2500)]) else panic("it was refused")
  expect moon.has(:notch) and not moon.has(:waist)
  expect Moon.if_fair(with_slot(4), [notch_at(2000)]) is none
}

test "a crack is refused even if it isn't called a notch" {
  expect Moon.if_fair(with_slot(4), []) is none
}

test "a notch can't be in solid rock" {
  expect Moon.if_fair(with_slot(5), [notch_at(12_000)]) is none
}

test "a companion has to be wide enough, clear of the moon and on the chart" {
  body = box_km(-10, -10, 10, 10)
  for (west, east, is_kept) in [(15, 21, true), (14, 20, false), (16, 20, false), (33, 39, false)] {
    mark = Landmark { feature: :companion, center: at_km((west + east) / 2, 0) }
    outline = detailed([body, box_km(west, -3, east, 3)])
    expect (Moon.if_fair(outline, [mark]) is not none) == is_kept
  }
}

test "an outline with long edges can't be checked, so it's refused" {
  expect Moon.if_fair(Outline { rings: [box_km(-10, -10, 10, 10)] }, []) is none
}

fn mark_at(feature: Feature, x: Int, y: Int) -> Landmark {
  Landmark { feature, center: at_km(x, y) }
}

fn is_fair(rings: [Ring], landmarks: [Landmark]) -> Bool {
  Moon.if_fair(detailed(rings), landmarks) is not none
}

const square = box_km(-10, -10, 10, 10)

test "a body that could slip between telescopes is refused, however it's marked" {
  speck = box_km(20, 0, 21, 1)
  expect is_fair([square], [])
  expect not is_fair([square, speck], [])
  expect not is_fair([square, speck], [mark_at(:companion, 0, 0)])
  expect not is_fair([speck, square], [mark_at(:companion, 0, 0)])
  expect not is_fair([speck], []) and not is_fair([], []) and not is_fair([[]], [])
  expect is_fair([box_km(0, 0, 5, 5)], []) and not is_fair([box_km(0, 0, 4, 3)], [])
}

test "a second body has to be marked once as a companion, and nothing else may be" {
  (second, third) = (box_km(16, -3, 22, 3), box_km(-22, -3, -16, 3))
  mark = mark_at(:companion, 19, 0)
  expect is_fair([square, second], [mark])
  expect not is_fair([square, second], [])
  expect not is_fair([square, second], [mark, mark])
  expect not is_fair([square, second], [mark_at(:companion, 0, 0)])
  expect not is_fair([square, second, third], [mark])
  expect not is_fair([square], [mark_at(:companion, 0, 0)])
}

test "one ring inside another is a hole, and not a companion" {
  around = box_km(-20, -20, 20, 20)
  expect not is_fair([square, around], [mark_at(:companion, 15, 0)])
  expect not is_fair([around, square], [mark_at(:companion, each(0, 15), 0)])
}
