import ./rules/shapes { slotted_block }
import ./rules/stand_ins { cloud, lineup_at, passing, square_outline }
import ./rules/weather { Weather }

fn clear_night(stations: [Int]) -> Night {
  Night.watched(slotted_block(), Weather {}, 0, lineup_at(stations))
}

test "an entry has a line for each blink" {
  entry = LogEntry.of(1, clear_night([9, 5]), 4000)
  expect entry.telescope == "B" and entry.station == "5 km N"
  expect entry.times == ["1.000 – 1.700", "2.000 – 2.500"]
  expect entry.lengths == ["14.0", "10.0"]
}

test "an entry gives away nothing that's still to come" {
  entry = LogEntry.of(0, clear_night([5]), 1200)
  expect entry.times == ["1.000 – …"] and entry.lengths.is_empty()
  expect entry.curve == [(0, true), (1000, true), (1000, false), (1200, false)]
}

test "a miss is only called one when the recording ends" {
  miss = clear_night([30])
  expect LogEntry.of(0, miss, 3999).times == ["watching…"]
  expect LogEntry.of(0, miss, 4000).times == ["missed"]
}

fn rows(weather: Weather, stations: [Int]) -> List<Text> {
  night = Night.watched(square_outline(), weather, 16, lineup_at(stations))
  entries = List.filled_by(stations.size, i => LogEntry.of(i, night, 4000))
  entries.map(entry => "{entry.station}: {entry.times.join(" ")}")
}

test "an entry gives the station on the road, wherever the shadow passed" {
  expect rows(passing(7), [20, 0, -10])
    == ["20 km N: 1.250 – 2.750", "on track: 1.250 – 2.750", "10 km S: missed"]
  expect rows(passing(-16), [30, 0, -30])
    == ["30 km N: missed", "on track: missed", "30 km S: 1.250 – 2.750"]
}

test "a telescope under cloud has no times, length or light curve, in the shadow or out of it" {
  station = each(10, 24)
  weather = passing(0, closed: [cloud(station - 6, station + 6)])
  night = Night.watched(square_outline(), weather, 16, lineup_at([station]))
  entry = LogEntry.of(0, night, each(0, 2000, 4000))
  expect entry.times == ["Clouded out"] and entry.lengths.is_empty() and entry.curve.is_empty()
}
