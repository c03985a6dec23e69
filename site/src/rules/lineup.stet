// Where the telescopes stand, along a road that runs north and south across the shadow's track.
import json { Json }

pub const closest_spacing_km = 4
pub const road_end_km = 38

// Kilometers north of the predicted track.
pub type Station = Int where -road_end_km <= it <= road_end_km
pub type TelescopeCount = Int where 1 <= it <= 6

// The stations are listed from north to south.
pub type Lineup { pub readonly stations: List<Station> }
  // No telescope is closer to the next than the closest allowed spacing.
  claim every i in 1..@stations.size { @stations[i - 1] - @stations[i] >= closest_spacing_km }

pub Lineup is Json

// The telescopes start in a huddle on the track, which leaves it to the player to spread them out.
pub fn Lineup.new(count: TelescopeCount) -> Lineup {
  claim result.stations.size == count

  Lineup { stations: List.filled_by(count, i => (count - 1 - 2 * i) * closest_spacing_km / 2) }
}

// Moves one telescope as near to `wanted` as the road allows, and pushes along any in its way.
pub fn Lineup.moved(self, telescope: Size, wanted: Int) -> Lineup {
  require telescope < @stations.size <= 6
  claim result.stations.size == @stations.size

  // It stops short only when those ahead of it are packed against that end of the road.
  spec reached = result.stations[telescope]
  spec to_south = @stations.size - 1 - telescope
  claim if reached < wanted { reached + telescope * closest_spacing_km == road_end_km }
  claim if reached > wanted { reached - to_south * closest_spacing_km == -road_end_km }

  // Any other telescope moves only if it's in the way, and no further than it has to.
  claim every i, station in result.stations {
    packed = reached + (telescope - i) * closest_spacing_km
    if i < telescope {
      station == max(@stations[i], packed)
    } else {
      i == telescope or station == min(@stations[i], packed)
    }
  }

  northmost = road_end_km - telescope * closest_spacing_km
  southmost = -road_end_km + (@stations.size - 1 - telescope) * closest_spacing_km
  target = wanted.clamp(southmost, northmost)
  var stations = List<Station>()
  for i, station in @stations {
    packed = target + (telescope - i) * closest_spacing_km
    is_clear = (i < telescope and station > packed) or (i > telescope and station < packed)
    stations.push(if is_clear { station } else { packed })
  }

  Lineup { stations }
}

// The telescope that's nearest to a place on the road.
pub fn Lineup.nearest(self, north_km: F64) -> Size {
  var best: Size = 0
  for i, station in @stations {
    if (F64(station) - north_km).abs() < (F64(@stations[best]) - north_km).abs() { best = i }
  }

  best
}
