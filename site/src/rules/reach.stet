// Whether a moon's weather leaves the player a way to find each of its features.
import ./expedition { Expedition }
import ./lineup { road_end_km }
import ./moon { Moon }
import ./point { Point, km }
import ./weather { Margin, Sky, Weather }

pub fn is_within_reach(moon: Moon, expedition: Expedition, sky: Sky) -> Bool {
  moon.landmarks.all(mark => has_open_night(mark.center, expedition, sky, 0, sky.first_margin))
}

// Whether the place can be crossed on this night, or else later whether or not the margin halves.
fn has_open_night(place: Point, kit: Expedition, sky: Sky, night: Size, margin: Margin) -> Bool {
  if night >= kit.nights { return false }
  if can_cross(place.turned(night * kit.turn), sky.nights[night], margin) { return true }
  has_open_night(place, kit, sky, night + 1, margin)
    and has_open_night(place, kit, sky, night + 1, margin / 2)
}

// Whether the station that's nearest to where this place passes is on the road, and under no bank.
fn can_cross(place: Point, weather: Weather, margin: Margin) -> Bool {
  station = (place.y + km / 2).floor_div(km) + weather.error(margin)
  station.abs() <= road_end_km and not weather.banks.any(bank => bank.covers(station))
}
