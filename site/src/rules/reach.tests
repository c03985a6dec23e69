// That the far moons are fair, found by playing them.
import ./catalog { MoonNumber, moon_numbered, sky_over }
import ./fieldwork { Fieldwork, survey_of }
import ./lineup { Lineup }
import ./moon { Landmark }
import ./night { Night }
import ./outline { Ring }
import ./shapes { at_km }
import ./stand_ins { cloud, lineup_at, passing }
import ./survey { Survey }
import ./verdict { judge }

test "a place is out of reach under a bank that stays open too, and beyond the road's end" {
  expect can_cross(at_km(0, 10), passing(2, open: [cloud(3, 11)]), 16)
  expect not can_cross(at_km(0, 10), passing(1, open: [cloud(3, 11)]), 16)
  expect can_cross(at_km(0, 30), passing(8), 16) and not can_cross(at_km(0, 30), passing(9), 16)
}

// Whether a telescope outside both banks can pass through the circle at the mark, and show the
// feature. That takes a blink over a waist or a companion, and one that ends on a notch's own wall.
fn is_crossed(mark: Landmark, moon: Moon, weather: Weather, angle: Int, margin: Margin) -> Bool {
  (shadow, center) = (moon.outline.turned(angle), mark.center.turned(angle))
  radius = shadow.width_at(center) / 2
  for station in -38..=38 {
    if weather.banks.any(bank => bank.south <= station <= bank.north) { continue }
    y = (station - weather.error(margin)) * km
    if (y - center.y).abs() >= radius { continue }
    [report] = Night.watched(shadow, weather, margin, lineup_at([station])).reports() else continue
    if mark.feature.is_rock and report.is_dark_at((40_000 - center.x) / 20) { return true }
    for blink in report.blinks {
      ends = [blink.vanished, blink.returned].map(ms => Point { x: 40_000 - 20 * ms, y })
      if mark.feature == :notch and ends.any(end => end.distance_to(center) < F64(radius + km)) {
        return true
      }
    }
  }

  false
}

test "whatever the margins, each feature of each far moon can be crossed from outside both banks" {
  number = each(201..=300)
  moon = moon_numbered(number)
  (sky, turn) = (sky_over(number, moon), Expedition.to(number).turn)
  for mark in moon.landmarks {
    // Each bit says whether one of the first four nights had a blink.
    for blinks in 0..16 {
      var margin: Margin = 16, is_found = false
      for night in 0..5 {
        is_found = is_found or is_crossed(mark, moon, sky.nights[night], night * turn, margin)
        if (blinks >> night) % 2 == 1 { margin = margin / 2 }
      }

      expect is_found
    }
  }
}

// A loop for each body, through its dots in their true order, which is the best that a player can
// do.
fn joined_along_outline(survey: Survey) -> List<Ring> {
  survey.moon.outline.rings.map(ring => {
    dots = survey.edge_points().filter(dot => ring.any(corner => corner.distance_to(dot) < 1000.0))
    dots.sorted_by(dot => nearest_corner(ring, dot))
  })
}

fn nearest_corner(ring: Ring, dot: Point) -> Int {
  positions = List.filled_by(ring.size, i => Int(i))
  positions.min_by(i => ring[i].distance_to(dot).to_int_clamped()) else panic("a ring has corners")
}

fn joined_round_middle(survey: Survey) -> List<Ring> {
  [survey.edge_points().sorted_by(dot => (1e6 * F64(dot.y).atan2(F64(dot.x))).to_int_clamped())]
}

fn is_good_match(survey: Survey, drawn: [Ring]) -> Bool {
  judge(survey.moon, drawn, []).match_percent >= 88
}

fn unmoved(number: MoonNumber) -> Survey {
  survey_of(number, List.filled(Expedition.to(number).nights, Fieldwork(number).lineup))
}

test "joining the dots without moving a telescope is good on 173 of moons 8 to 200" {
  set_time_limit(120s)
  surveys = List.filled_by(193, i => unmoved(8 + i))
  expect surveys.count(survey => is_good_match(survey, joined_along_outline(survey))) == 173
}

test "joining the dots without moving a telescope is good on a third of the far moons at most" {
  set_time_limit(120s)
  good = List.filled_by(100, i => unmoved(201 + i)).count(survey => {
    is_good_match(survey, joined_along_outline(survey))
      or is_good_match(survey, joined_round_middle(survey))
  })

  expect good <= 33
}

// As near to 12 km N, the track and 12 km S as the forecast allows.
fn clear_of(survey: Survey) -> Lineup? {
  forecast = try survey.forecast()
  var open = List.filled_by(77, i => Int(i) - 38), stations = List<Int>()
  open.retain(station => not forecast.banks.any(bank => bank.covers(station)))
  for wanted in [12, 0, -12] {
    chosen = try open.min_by(station => (station - wanted).abs())
    stations.push(chosen)
    open.retain(station => (station - chosen).abs() >= 4)
  }

  lineup_at(stations.sorted().reversed())
}

test "a player who spreads out and heeds the forecast is good on most far moons" {
  set_time_limit(120s)
  var good = 0
  for number in 201..=300 {
    var survey = survey_of(number, [])
    while clear_of(survey) is some(lineup) { expect survey.watch(lineup) }
    expect survey.nights.all(night => night.reports().size == 3)
    if is_good_match(survey, joined_along_outline(survey)) { good += 1 }
  }

  expect good >= 80
}
