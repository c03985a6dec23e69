// One pass that has been watched, and what each telescope made of it.
import ./lineup { Lineup }
import ./occultation { Report, observe }
import ./outline { Outline }
import ./weather { Bank, Forecast, Margin, Weather }

// A telescope that's clouded out has no report, so nothing can take it for a blink or a miss.
pub type Sighting = clouded_out | clear(Report)

// The shadow passed `error` kilometers north of the predicted track.
pub data Night {
  lineup: Lineup,
  forecast: Forecast,
  closed: List<Bank>,
  error: Int,
  sightings: List<Sighting>,
}

// Whether these are the night's true cloud and track, and what they let each telescope see.
pub spec fn is_faithful(night: Night, shadow: Outline, weather: Weather) -> Bool {
  night.forecast.banks == weather.banks
    and night.closed == weather.closed
    and night.error == weather.error(night.forecast.margin)
    and night.sightings.size == night.lineup.stations.size
    and every i, station in night.lineup.stations {
      if any bank in weather.closed { bank.south <= station <= bank.north } {
        night.sightings[i] == :clouded_out
      } else {
        night.sightings[i] == :clear(observe(shadow, station - night.error))
      }
    }
}

pub fn Night.watched(shadow: Outline, weather: Weather, margin: Margin, lineup: Lineup) -> Night {
  claim is_faithful(result, shadow, weather)
  claim result.lineup == lineup and result.forecast.margin == margin

  error = weather.error(margin)
  var sightings = List<Sighting>()
  for station in lineup.stations {
    is_covered = weather.closed.any(bank => bank.covers(station))
    sightings.push(if is_covered { :clouded_out } else { :clear(observe(shadow, station - error)) })
  }

  forecast = Forecast { margin, banks: weather.banks }
  Night { lineup, forecast, closed: weather.closed, error, sightings }
}

// Whatever the moon's shape and wherever its shadow passes, a telescope under a closed bank is told
// the same.
pub proof fn cloud_shows_nothing(
  one: Outline,
  other: Outline,
  weather: Weather,
  lineup: Lineup,
  margin: Margin,
  roll: Size,
) {
  claim every i, station in lineup.stations {
    if weather.closed.any(bank => bank.covers(station)) {
      Night.watched(one, weather, margin, lineup).sightings[i]
        == Night.watched(other, Weather { ..weather, roll }, margin, lineup).sightings[i]
    }
  }
}

// All of the night's evidence, which is all that goes on the chart.
pub fn Night.reports(self) -> List<Report> {
  claim every report in result { @sightings.has(:clear(report)) }
  claim every sighting in @sightings {
    if sighting is :clear(report) { result.has(report) }
  }

  @sightings.filter_map(sighting => if sighting is :clear(report) { some(report) } else { none })
}

// Only a blink shows where the shadow is, so cloud and misses leave the track as doubtful as it
// was.
pub fn Night.next_margin(self) -> Margin {
  spec has_blink = any sighting in @sightings {
    sighting is :clear(report) and report.blinks.size > 0
  }

  claim result == if has_blink { @forecast.margin / 2 } else { @forecast.margin }

  is_found = @sightings.any(sighting => sighting is :clear(report) and not report.is_miss())
  if is_found { @forecast.margin / 2 } else { @forecast.margin }
}
