// A moon, weather and telescopes that are chosen by hand, as in the far moons' worked cases.
import ./lineup { Lineup }
import ./moon { Moon }
import ./outline { Outline }
import ./sculpting { evenly_spaced }
import ./shapes { box_km }
import ./weather { Bank, Weather }

// Any line across it is dark from 1.250 s to 2.750 s.
pub fn square() -> Outline { Outline.of(box_km(-15, -15, 15, 15)) }

pub fn square_moon() -> Moon {
  Moon.if_fair(Outline.of(evenly_spaced(square().rings[0])), []) else panic("a square is fair")
}

pub fn cloud(south: Int, north: Int) -> Bank { Bank { south, north, chance: 60 } }

// The shadow passes this far north of the track, if the margin is 16 km.
pub fn passing(north_km: Int, closed: List<Bank> = [], open: List<Bank> = []) -> Weather {
  Weather { banks: closed + open, closed, roll: north_km + 16 }
}

pub fn lineup_at(stations: [Int]) -> Lineup {
  var lineup = Lineup(stations.size)
  for telescope, station in stations { lineup = lineup.moved(telescope, station) }
  lineup
}
