import ./catalog { MoonNumber, moon_numbered }
import ./lineup { Station }
import ./shapes { at_km }

fn two_nights() -> Survey {
  Survey(moon_numbered(1), Expedition { telescopes: 2, nights: 2, turn: 90 })
}

test "a miss is kept beside a hit" {
  var survey = two_nights()
  expect survey.watch(Lineup(2).moved(0, 38))
  reports = survey.nights[0].reports
  expect reports.map(report => (report.station, report.is_miss())) == [(38, true), (-2, false)]
}

test "there's no extra night, and no extra telescope" {
  var survey = two_nights()
  expect not survey.watch(Lineup(3))
  for _ in 0..2 { expect survey.watch(Lineup(2)) }
  expect not survey.watch(Lineup(2))
  expect survey.is_complete()
}

test "a later night's line is turned back onto the chart" {
  // After one second, the part of the shadow that's overhead is 20 km east of its middle.
  expect two_nights().charted(0, 5, 1000) == at_km(20, 5)
  expect two_nights().charted(1, 5, 1000) == at_km(5, -20)
}

test "every blink of every night ends on the hidden outline" (
  number: MoonNumber,
  stations: [Station; 5],
) {
  expedition = Expedition.to(number)
  var survey = Survey(moon_numbered(number), expedition)
  for i in 0..expedition.nights {
    telescope = i % expedition.telescopes
    expect survey.watch(Lineup(expedition.telescopes).moved(telescope, stations[i]))
  }

  // A millisecond is 20 meters, and rounding to whole meters adds a few more.
  for point in survey.edge_points() { expect survey.moon.outline.width_at(point) / 2 <= 23 }
}
