// One hidden moon, and all that the telescopes have reported about it.
import ./expedition { Expedition }
import ./lineup { Lineup }
import ./moon { Moon }
import ./night { Night, is_faithful }
import ./occultation { place_at }
import ./point { Point, km }
import ./weather { Forecast, Margin, Sky }

// The sky is private, so that a night's error and its closed banks only get out by watching it.
pub type Survey {
  pub readonly moon: Moon,
  pub readonly expedition: Expedition,
  pub readonly nights: List<Night>,
  sky: Sky,
}
  claim @nights.size <= @expedition.nights
  // Every telescope is accounted for every night, even if it misses the shadow or is clouded out.
  claim every night in @nights {
    night.sightings.size == night.lineup.stations.size == @expedition.telescopes
  }
  // Every report comes from the one outline, turned by the known angle once for each night before.
  claim every n, night in @nights {
    is_faithful(night, @moon.outline.turned(n * @expedition.turn), @sky.nights[n])
  }
  // Each margin follows from the night before, and the shadow never passes outside it.
  claim every n, night in @nights {
    night.forecast.margin == if n == 0 { @sky.first_margin } else { @nights[n - 1].next_margin() }
  }
  claim every night in @nights { night.error.abs() <= night.forecast.margin }

pub fn Survey.new(take moon: Moon, expedition: Expedition, take sky: Sky) -> Survey {
  Survey { moon, expedition, nights: [], sky }
}

pub fn Survey.is_complete(self) -> Bool { @nights.size == @expedition.nights }

// How far the moon has turned by a night, where the first night is 0.
pub fn Survey.angle_on(self, night: Int) -> Int { night * @expedition.turn }

// The angle of the next pass, or of the last one once they're all over.
pub fn Survey.present_angle(self) -> Int { @angle_on(min(@nights.size, @expedition.nights - 1)) }

// What the player is told about the next pass, if there is one.
pub fn Survey.forecast(self) -> Forecast? {
  claim (result is none) == @is_complete()

  if @is_complete() { return none }
  Forecast { margin: @margin(), banks: @sky.nights[@nights.size].banks }
}

// Two surveys with the same past and the same banks get the same forecast, whatever their moons,
// their errors and which banks will close.
pub proof fn forecast_gives_nothing_away(one: Survey, other: Survey) {
  require one.expedition == other.expedition and one.nights == other.nights
  require one.sky.first_margin == other.sky.first_margin
  require every n in 0..5 { one.sky.nights[n].banks == other.sky.nights[n].banks }
  claim one.forecast() == other.forecast()
}

fn Survey.margin(self) -> Margin { @nights.last()?.next_margin() else @sky.first_margin }

// Observes the next pass. Returns false if there's none left, or if the lineup is the wrong size.
pub fn Survey.watch(edit self, lineup: Lineup) -> Bool {
  claim result == (not old @is_complete() and lineup.stations.size == @expedition.telescopes)
  claim identical(@moon, old @moon) and @expedition == old @expedition and @sky == old @sky
  claim @nights.size == old @nights.size + (if result { 1 } else { 0 })
  claim every n, night in old @nights { @nights[n] == night }
  claim if result { @nights[@nights.size - 1].lineup == lineup }

  // The night has the margin and the banks that the player was told of.
  claim if result { old @forecast() == @nights[@nights.size - 1].forecast }

  if @is_complete() or lineup.stations.size != @expedition.telescopes { return false }
  shadow = @moon.outline.turned(@angle_on(@nights.size))
  @nights.push(Night.watched(shadow, @sky.nights[@nights.size], @margin(), lineup))
  true
}

// The place on the moon's own chart that a line had reached at one moment of one night.
pub fn Survey.charted(self, night: Int, north_km: Int, ms: Int) -> Point {
  Point { x: place_at(ms), y: north_km * km }.turned(-@angle_on(night))
}

// Both ends of every blink, which are the only places where the outline is known.
pub fn Survey.edge_points(self) -> List<Point> {
  var points = List<Point>()
  for n, night in @nights {
    for report in night.reports() {
      for blink in report.blinks {
        points.push(@charted(n, report.north_km, blink.vanished))
        points.push(@charted(n, report.north_km, blink.returned))
      }
    }
  }

  points
}
