import ./catalog { MoonNumber, moon_numbered, sky_over }
import ./lineup { Station }
import ./occultation { Blink }
import ./shapes { at_km }
import ./stand_ins { cloud, lineup_at, passing, square_moon }
import ./weather { Weather, clear_sky }

fn two_nights() -> Survey {
  Survey(moon_numbered(1), Expedition { telescopes: 2, nights: 2, turn: 90 }, clear_sky)
}

test "a miss is kept beside a hit" {
  var survey = two_nights()
  expect survey.watch(Lineup(2).moved(0, 38))
  reports = survey.nights[0].reports()
  expect reports.map(report => (report.north_km, report.is_miss())) == [(38, true), (-2, false)]
}

test "there's no extra night, and no extra telescope" {
  var survey = two_nights()
  expect not survey.watch(Lineup(3))
  for _ in 0..2 { expect survey.watch(Lineup(2)) }
  expect not survey.watch(Lineup(2))
  expect survey.is_complete()
}

test "a later night's line is turned back onto the chart" {
  // After one second, the part of the shadow that's overhead is 20 km east of its middle.
  expect two_nights().charted(0, 5, 1000) == at_km(20, 5)
  expect two_nights().charted(1, 5, 1000) == at_km(5, -20)
}

test "every blink of every night ends on the hidden outline" (
  number: MoonNumber,
  stations: [Station; 5],
) {
  expedition = Expedition.to(number)
  moon = moon_numbered(number)
  var survey = Survey(moon, expedition, sky_over(number, moon))
  for i in 0..expedition.nights {
    telescope = i % expedition.telescopes
    expect survey.watch(Lineup(expedition.telescopes).moved(telescope, stations[i]))
  }

  // A millisecond is 20 meters, and rounding to whole meters adds a few more.
  for point in survey.edge_points() { expect survey.moon.outline.width_at(point) / 2 <= 23 }
}

// The square doesn't turn, so it's the same on every night.
fn under(nights: [Weather; 5]) -> Survey {
  kit = Expedition { telescopes: 3, nights: 5, turn: 0 }
  Survey(square_moon(), kit, Sky { first_margin: 16, nights })
}

fn after_one_night(weather: Weather, stations: [Int]) -> Survey {
  var survey = under([weather; 5])
  expect survey.watch(lineup_at(stations))
  survey
}

// Where each line is charted, and its blinks.
fn lines(survey: Survey) -> List<(Int, List<Blink>)> {
  survey.nights[0].reports().map(report => (report.north_km, report.blinks))
}

const across: List<Blink> = [Blink { vanished: 1250, returned: 2750 }]

test "each line is charted where it really crossed the moon" {
  survey = after_one_night(passing(7), [20, 0, -10])
  expect survey.nights[0].error == 7
  expect lines(survey) == [(13, across), (-7, across), (-17, [])]
  expect survey.edge_points() == [at_km(15, 13), at_km(-15, 13), at_km(15, -7), at_km(-15, -7)]
}

test "a miss that's off the chart is still reported" {
  expect lines(after_one_night(passing(-16), [30, 0, -30])) == [(46, []), (16, []), (-14, across)]
}

test "a closed bank clouds out both of its ends, and an open one nothing" {
  weather = passing(0, closed: [cloud(3, 12)], open: [cloud(-14, -6)])
  survey = after_one_night(weather, [12, 3, -10])
  expect survey.nights[0].sightings[..2] == [:clouded_out, :clouded_out]
  expect lines(survey) == [(-10, across)]
  expect survey.edge_points() == [at_km(15, -10), at_km(-15, -10)]
  expect lines(after_one_night(weather, [13, 2, -10])) == [(13, across), (2, across), (-10, across)]
}

test "cloud outside the shadow isn't a miss" {
  survey = after_one_night(passing(0, closed: [cloud(18, 30)]), [24, 0, -24])
  expect survey.nights[0].sightings[0] == :clouded_out
  expect lines(survey) == [(0, across), (-24, [])]
}

test "a bank lies over the road, and doesn't move with the shadow" {
  survey = after_one_night(passing(7, closed: [cloud(3, 12)]), [14, 4, -2])
  expect lines(survey) == [(7, across), (-9, across)]
}

// The margin that's forecast before each night.
fn margins(take survey: Survey) -> List<Int> {
  var told = List<Int>()
  while survey.forecast() is some(forecast) {
    told.push(forecast.margin)
    expect survey.watch(lineup_at([34, 2, -2]))
  }

  told
}

test "the margin halves after a blink, and stays after misses and cloud" {
  clear = passing(0)
  expect margins(under([clear; 5])) == [16, 8, 4, 2, 1]

  two_out = passing(0, closed: [cloud(-4, 4)])
  all_out = passing(0, closed: [cloud(26, 34), cloud(-4, 4)])
  expect margins(under([clear, two_out, all_out, clear, clear])) == [16, 8, 8, 8, 4]
}
