import ./shapes { at_km, box_km, ring_km }

// Puts a corner at every kilometer along edges that run east or north.
fn detailed(rings: [Ring]) -> Outline {
  Outline {
    rings: rings.map(ring => {
      var corners = List<Point>()
      for i, from in ring {
        to = ring[(i + 1) % ring.size]
        steps = ((to.x - from.x).abs() + (to.y - from.y).abs()) / km
        (run, rise) = ((to.x - from.x) / steps, (to.y - from.y) / steps)
        for n in 0..steps {
          corners.push(Point { x: from.x + n * run, y: from.y + n * rise })
        }
      }

      corners
    }),
  }
}

fn with_slot(width: Int) -> Outline {
  corners = [(-10, -10), (20, -10), (20, 10), (width, 10), (width, 0), (0, 0), (0, 10), (-10, 10)]
  detailed([ring_km(corners)])
}

fn notch_at(x: Int) -> Landmark { Landmark { feature: :notch, center: Point { x, y: 5000 } } }

test "a notch is kept only if it's wider than the closest spacing" {
  moon = Moon.if_fair(with_slot(5), [notch_at(2500)]) else panic("it was refused")
  expect moon.has(:notch) and not moon.has(:waist)
  expect Moon.if_fair(with_slot(4), [notch_at(2000)]) is none
}

test "a crack is refused even if it isn't called a notch" {
  expect Moon.if_fair(with_slot(4), []) is none
}

test "a notch can't be in solid rock" {
  expect Moon.if_fair(with_slot(5), [notch_at(12_000)]) is none
}

test "a companion has to be wide enough, clear of the moon and on the chart" {
  body = box_km(-10, -10, 10, 10)
  for (west, east, is_kept) in [(15, 21, true), (14, 20, false), (16, 20, false), (33, 39, false)] {
    mark = Landmark { feature: :companion, center: at_km((west + east) / 2, 0) }
    outline = detailed([body, box_km(west, -3, east, 3)])
    expect (Moon.if_fair(outline, [mark]) is not none) == is_kept
  }
}

test "an outline with long edges can't be checked, so it's refused" {
  expect Moon.if_fair(Outline { rings: [box_km(-10, -10, 10, 10)] }, []) is none
}
