// A moon that's fair to hide. The only way to make one is through the check in this file.
import json { Json }
import ./lineup { closest_spacing_km }
import ./outline { Outline, Ring }
import ./point { Point, chart_radius, km, origin }

const closest_spacing = closest_spacing_km * km
pub const longest_edge = 1 * km

// Corners that are fewer than this many edges apart belong to the same stretch of the outline.
// Any others that came close would be the two sides of a neck, a spike or a crack.
const stretch = 8

pub table Feature | title: Str  | is_rock: Bool {
  notch           | "Notch"     | false
  waist           | "Waist"     | true
  companion       | "Companion" | true
}

pub Feature is Json

// Where a feature is. Its width is that of the largest circle that fits there.
pub data Landmark { feature: Feature, center: Point }

pub type Moon { pub readonly outline: Outline, pub readonly landmarks: List<Landmark> }
  // Each feature is really there, and is wider than the closest allowed telescope spacing.
  claim every mark in @landmarks {
    @outline.covers(mark.center) == mark.feature.is_rock
      and @outline.width_at(mark.center) > closest_spacing_km * km
  }
  claim fits_chart(@outline) and has_no_narrows(@outline)

// Returns none for a shape that the telescopes couldn't be expected to make out.
pub fn Moon.if_fair(take outline: Outline, take landmarks: List<Landmark>) -> Moon? {
  claim if result is some(moon) { moon.outline == outline and moon.landmarks == landmarks }

  if not landmarks.all(mark => is_wide_enough(outline, mark)) { return none }
  if not fits_chart(outline) or not has_no_narrows(outline) { return none }
  Moon { outline, landmarks }
}

pub fn Moon.has(self, feature: Feature) -> Bool { @landmarks.any(mark => mark.feature == feature) }

fn is_wide_enough(outline: Outline, mark: Landmark) -> Bool {
  outline.covers(mark.center) == mark.feature.is_rock
    and outline.width_at(mark.center) > closest_spacing
}

// The margin lets every recording begin and end with the star in view.
fn fits_chart(outline: Outline) -> Bool {
  outline.rings.all(ring => ring.all(corner => is_within(corner, origin, chart_radius - 2 * km)))
}

fn has_no_narrows(outline: Outline) -> Bool {
  for i, ring in outline.rings {
    if not is_detailed(ring) or is_pinched(ring) { return false }
    if outline.rings[..i].any(other => are_close(ring, other)) { return false }
  }

  true
}

// Only corners are compared, so a long edge could hide a narrow place.
fn is_detailed(ring: Ring) -> Bool {
  for i, corner in ring {
    if not is_within(corner, ring[(i + 1) % ring.size], longest_edge) { return false }
  }

  true
}

fn is_pinched(ring: Ring) -> Bool {
  for i, corner in ring {
    for j, other in ring[..i] {
      edges_apart = min(i - j, ring.size - (i - j))
      if edges_apart >= stretch and is_within(corner, other, closest_spacing) { return true }
    }
  }

  false
}

fn are_close(ring: Ring, other: Ring) -> Bool {
  ring.any(a => other.any(b => is_within(a, b, closest_spacing)))
}

fn is_within(a: Point, b: Point, distance: Int) -> Bool { a.distance_to(b) <= F64(distance) }
