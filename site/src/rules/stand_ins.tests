// A moon, weather, telescopes and a player's work that are made by hand, to stand in for real ones.
import ./catalog { MoonNumber }
import ./fieldwork { Fieldwork }
import ./lineup { Lineup }
import ./moon { Feature, Moon }
import ./outline { Outline }
import ./sculpting { evenly_spaced }
import ./shapes { box_km }
import ./sketch { Sketch }
import ./weather { Bank, Weather }

// Any line across it is dark from 1.250 s to 2.750 s.
pub fn square_outline() -> Outline { Outline.of(box_km(-15, -15, 15, 15)) }

pub fn square_moon() -> Moon {
  Moon.if_fair(Outline.of(evenly_spaced(square_outline().rings[0])), [])
    else panic("a square is fair")
}

pub fn cloud(south: Int, north: Int) -> Bank { Bank { south, north, chance: 60 } }

// The shadow passes this far north of the track, if the margin is 16 km.
pub fn passing(north_km: Int, closed: List<Bank> = [], open: List<Bank> = []) -> Weather {
  Weather { banks: closed + open, closed, roll: north_km + 16 }
}

pub fn lineup_at(stations: [Int]) -> Lineup {
  var lineup = Lineup(stations.size)
  for telescope, station in stations { lineup = lineup.moved(telescope, station) }
  lineup
}

// The work of a player who has left the telescopes at the same stations for some nights.
pub fn surveyed(number: MoonNumber, north_km: [Int], nights: Int) -> Fieldwork {
  var work = Fieldwork(number)
  for telescope, station in north_km { work.move_telescope(telescope, station) }
  for _ in 0..nights { work.watch() }
  work
}

// The same, once the player has seen every night and drawn a square that's 9 km wide.
pub fn sketched(number: MoonNumber, north_km: [Int]) -> Fieldwork {
  var sketch = Sketch {}
  for corner in box_km(0, 0, 9, 9) { sketch.add(corner) }
  surveyed(number, north_km, 5).after(:redraw(sketch))
}

pub fn revealed(number: MoonNumber, north_km: [Int], called: [Feature] = []) -> Fieldwork {
  var work = sketched(number, north_km)
  for feature in called { work.call(feature, true) }
  work.after(:hand_in)
}
