import ./lineup { closest_spacing_km }
import ./occultation { observe }

fn is_left_turn(a: Point, b: Point, c: Point) -> Bool {
  (b.x - a.x) * (c.y - a.y) >= (b.y - a.y) * (c.x - a.x)
}

// Stretches a band round the ring, and measures how deep each hollow under the band is. This
// knows nothing of how the generator works, or of where it says that the features are.
fn hollow_depths(ring: Ring) -> List<F64> {
  west = ring.min_by(corner => (corner.x, corner.y)) else return []
  start = ring.find(west) else return []
  path = ring[start..] + ring[..start + 1]
  var depths = List<F64>(), from = 0
  while from < path.size - 1 {
    var to = from + 1
    for next in from + 2..path.size {
      if not is_left_turn(path[from], path[to], path[next]) { to = next }
    }

    var depth = 0.0
    for corner in path[from..to] {
      depth = max(depth, corner.distance_to_edge(path[from], path[to]))
    }

    depths.push(depth)
    from = to
  }

  depths
}

test "every moon looks like what it's said to be" {
  moon = moon_numbered(each(1..=moon_count))
  expect moon.outline.rings.size == if moon.has(:companion) { 2 } else { 1 }

  // A notch is one deep hollow and a waist is two, and no mere lump comes near to being either.
  hollows = hollow_depths(moon.outline.rings[0]).filter(depth => depth > 3000.0)
  expect hollows.size == if moon.has(:waist) { 2 } else if moon.has(:notch) { 1 } else { 0 }
  expect hollows.all(depth => depth > 4000.0)
}

test "no feature can slip between telescopes at the closest spacing" {
  number = each(1..=moon_count)
  moon = moon_numbered(number)
  for mark in moon.landmarks {
    for angle in number..number + 180 by 45 {
      // Wherever such a row starts, it has one of these stations.
      (center, shadow) = (mark.center.turned(angle), moon.outline.turned(angle))
      northmost = center.y.floor_div(km) + closest_spacing_km / 2
      for shift in 0..closest_spacing_km {
        report = observe(shadow, northmost - shift)
        expect report.is_dark_at((40_000 - center.x) / 20) == mark.feature.is_rock
      }
    }
  }
}

// The widest circle that's centered between two blinks of one telescope, as the body turns.
fn widest_gap(body: Outline) -> Int {
  var widest = 0
  for angle in 0..180 by 15 {
    shadow = body.turned(angle)
    for y in -38 * km..=38 * km by km {
      if shadow.crossings(y).sorted() is [_, west, east, _] {
        widest = max(widest, shadow.width_at(Point { x: (west + east) / 2, y }))
      }
    }
  }

  widest
}

// A notch's mark may be outside its mouth, where there would be room for a circle anyway.
test "a notch is wider than the closest spacing between its own walls" {
  moon = moon_numbered(each(1..=moon_count))
  if moon.has(:notch) { expect widest_gap(Outline.of(moon.outline.rings[0])) > 4000 }
}

test "the gap to a companion is wide enough between the corners too" {
  if moon_numbered(each(1..=moon_count)).outline.rings is [body, companion] {
    for (near, far) in [(body, companion), (companion, body)] {
      expect near.all(corner => Outline.of(far).width_at(corner) / 2 > 4000)
    }
  }
}

test "a number always gives the same moon, and the next gives another" {
  expect moon_numbered(7) == moon_numbered(7)
  expect moon_numbered(7) != moon_numbered(8)
}

test "each feature is sometimes there, and often isn't" {
  moons = List.filled_by(40, i => moon_numbered(i + 1))
  for feature in Feature.all { expect 8 <= moons.count(moon => moon.has(feature)) <= 24 }
}
