// A moon that's fair to hide. The only way to make one is through the check in this file.
import json { Json }
import ./hollow { deep_hollows }
import ./lineup { closest_spacing_km }
import ./outline { Outline, Ring, ring_crossings }
import ./point { Point, chart_radius, km, origin }

const closest_spacing = closest_spacing_km * km
pub const longest_edge = 1 * km

// Corners that are fewer than this many edges apart belong to the same stretch of the outline.
// Any others that came close would be the two sides of a neck, a spike or a crack.
const stretch = 8

pub table Feature | title: Str  | is_rock: Bool {
  notch           | "Notch"     | false
  waist           | "Waist"     | true
  companion       | "Companion" | true
}

pub Feature is Json

// Where a feature is. Its width is that of the largest circle that fits there.
pub data Landmark { feature: Feature, center: Point }

pub type Moon { pub readonly outline: Outline, pub readonly landmarks: List<Landmark> }
  // Each feature is wider than the closest allowed telescope spacing.
  claim every mark in @landmarks {
    @outline.covers(mark.center) == mark.feature.is_rock
      and @outline.width_at(mark.center) > closest_spacing_km * km
  }
  // So is each body, whether or not it has a landmark.
  claim every ring in @outline.rings {
    any center: Point { is_wide_at(ring, center) }
  }
  claim fits_chart(@outline) and has_no_narrows(@outline)
  // No two corners on opposite sides of a neck, a spike, a crack or a gap are within the spacing.
  claim every ring in @outline.rings { keeps_sides_apart(ring) }
  claim if @outline.rings is [body, companion] {
    every a in companion {
      every b in body { are_spaced(a, b) }
    }
  }
  // The landmarks name all that the outline has, and each is on the thing that it names.
  claim every feature: Feature { count_of(@landmarks, feature) <= 1 }
  claim @outline.rings.size == 1 + count_of(@landmarks, :companion)
  claim hollow_count(@outline) == count_of(@landmarks, :notch) + 2 * count_of(@landmarks, :waist)
  claim every mark in @landmarks { is_in_place(@outline, mark) }

spec fn are_spaced(a: Point, b: Point) -> Bool {
  squared_distance(a, b) > (closest_spacing_km * km) * (closest_spacing_km * km)
}

spec fn squared_distance(a: Point, b: Point) -> Int {
  (a.x - b.x) * (a.x - b.x) + (a.y - b.y) * (a.y - b.y)
}

spec fn keeps_sides_apart(ring: Ring) -> Bool {
  every i in 0..ring.size {
    every j in 0..i {
      if 8 <= i - j <= ring.size - 8 { are_spaced(ring[i], ring[j]) }
    }
  }
}

// Returns none for a shape that the telescopes couldn't be expected to make out, or that its
// landmarks don't describe. The first ring is the main body, and a second is its companion.
pub fn Moon.if_fair(take outline: Outline, take landmarks: List<Landmark>) -> Moon? {
  claim if result is some(moon) { moon.outline == outline and moon.landmarks == landmarks }

  if not landmarks.all(mark => is_wide_enough(outline, mark)) { return none }
  if not fits_chart(outline) or not has_no_narrows(outline) { return none }
  if not outline.rings.all(ring => is_wide_body(ring)) { return none }
  if not names_every_feature(outline, landmarks) { return none }
  if not landmarks.all(mark => is_in_place(outline, mark)) { return none }
  Moon { outline, landmarks }
}

pub fn Moon.has(self, feature: Feature) -> Bool { @landmarks.any(mark => mark.feature == feature) }

fn is_wide_enough(outline: Outline, mark: Landmark) -> Bool {
  outline.covers(mark.center) == mark.feature.is_rock
    and outline.width_at(mark.center) > closest_spacing
}

// Whether a circle here is inside the body, and wider than the closest spacing.
fn is_wide_at(ring: Ring, center: Point) -> Bool {
  body = Outline.of(ring)
  body.covers(center) and body.width_at(center) > closest_spacing
}

// Tries the middle of each chord, on lines that are a kilometer apart.
fn is_wide_body(ring: Ring) -> Bool {
  claim if result {
    any center: Point { is_wide_at(ring, center) }
  }

  for y in km / 2 - chart_radius..chart_radius by km {
    for chord in ring_crossings(ring, y).sorted().chunks(2) {
      if is_wide_at(ring, Point { x: chord.sum() / 2, y }) { return true }
    }
  }

  false
}

fn count_of(landmarks: [Landmark], feature: Feature) -> Int {
  landmarks.count(mark => mark.feature == feature)
}

fn hollow_count(outline: Outline) -> Int { outline.rings.sum(ring => deep_hollows(ring).size) }

fn names_every_feature(outline: Outline, landmarks: [Landmark]) -> Bool {
  Feature.all.all(feature => count_of(landmarks, feature) <= 1)
    and outline.rings.size == 1 + count_of(landmarks, :companion)
    and hollow_count(outline) == count_of(landmarks, :notch) + 2 * count_of(landmarks, :waist)
}

fn is_in_place(outline: Outline, mark: Landmark) -> Bool {
  body = outline.rings.first() else return false
  match mark.feature {
    :notch => deep_hollows(body) is [hollow] and hollow.holds(mark.center)
    :waist => deep_hollows(body) is [one, other] and one.makes_neck_at(other, mark.center)
    :companion => outline.rings is [_, companion] and Outline.of(companion).covers(mark.center)
  }
}

// The margin lets every recording begin and end with the star in view.
fn fits_chart(outline: Outline) -> Bool {
  outline.rings.all(ring => ring.all(corner => is_within(corner, origin, chart_radius - 2 * km)))
}

fn has_no_narrows(outline: Outline) -> Bool {
  for i, ring in outline.rings {
    if not is_detailed(ring) or is_pinched(ring) { return false }
    if outline.rings[..i].any(other => are_close(ring, other) or are_nested(ring, other)) {
      return false
    }
  }

  true
}

// Only corners are compared, so a long edge could hide a narrow place.
fn is_detailed(ring: Ring) -> Bool {
  for i, corner in ring {
    if not is_within(corner, ring[(i + 1) % ring.size], longest_edge) { return false }
  }

  true
}

fn is_pinched(ring: Ring) -> Bool {
  claim result == not keeps_sides_apart(ring)

  for i, corner in ring {
    for j, other in ring[..i] {
      edges_apart = min(i - j, ring.size - (i - j))
      if edges_apart >= stretch and is_within(corner, other, closest_spacing) { return true }
    }
  }

  false
}

fn are_close(ring: Ring, other: Ring) -> Bool {
  ring.any(a => other.any(b => is_within(a, b, closest_spacing)))
}

// Rings that aren't close can't cross, so one corner of each is enough to try.
fn are_nested(ring: Ring, other: Ring) -> Bool {
  (ring.first() is some(a) and Outline.of(other).covers(a))
    or (other.first() is some(b) and Outline.of(ring).covers(b))
}

fn is_within(a: Point, b: Point, distance: Size) -> Bool {
  claim result == (squared_distance(a, b) <= distance * distance)

  (east, north) = (a.x - b.x, a.y - b.y)
  -distance <= east <= distance
    and -distance <= north <= distance
    and east * east + north * north <= distance * distance
}
