// One hidden moon, and all that the telescopes have reported about it.
import ./expedition { Expedition }
import ./lineup { Lineup }
import ./moon { Moon }
import ./occultation { Report, observe, place_at }
import ./point { Point, km }

pub data Night { lineup: Lineup, reports: List<Report> }

pub type Survey {
  pub readonly moon: Moon,
  pub readonly expedition: Expedition,
  pub readonly nights: List<Night>,
}
  claim @nights.size <= @expedition.nights
  // Every telescope reports every night, even if it misses the shadow.
  claim every night in @nights {
    night.reports.size == night.lineup.stations.size == @expedition.telescopes
  }
  // Every report comes from the one outline, turned by the known angle once for each night before.
  claim every n, night in @nights {
    every i, report in night.reports {
      report == observe(@moon.outline.turned(n * @expedition.turn), night.lineup.stations[i])
    }
  }

pub fn Survey.new(take moon: Moon, expedition: Expedition) -> Survey {
  Survey { moon, expedition, nights: [] }
}

pub fn Survey.is_complete(self) -> Bool { @nights.size == @expedition.nights }

// How far the moon has turned by a night, where the first night is 0.
pub fn Survey.angle_on(self, night: Int) -> Int { night * @expedition.turn }

// The angle of the next pass, or of the last one once they're all over.
pub fn Survey.present_angle(self) -> Int { @angle_on(min(@nights.size, @expedition.nights - 1)) }

// Observes the next pass. Returns false if there's none left, or if the lineup is the wrong size.
pub fn Survey.watch(edit self, lineup: Lineup) -> Bool {
  claim result == (not old @is_complete() and lineup.stations.size == @expedition.telescopes)
  claim identical(@moon, old @moon) and @expedition == old @expedition
  claim @nights.size == old @nights.size + (if result { 1 } else { 0 })
  claim every n, night in old @nights { @nights[n] == night }
  claim if result { @nights[@nights.size - 1].lineup == lineup }

  if @is_complete() or lineup.stations.size != @expedition.telescopes { return false }
  shadow = @moon.outline.turned(@angle_on(@nights.size))
  @nights.push(Night { lineup, reports: lineup.stations.map(station => observe(shadow, station)) })
  true
}

// The place on the moon's own chart that was over a station at one moment of one night.
pub fn Survey.charted(self, night: Int, station: Int, ms: Int) -> Point {
  Point { x: place_at(ms), y: station * km }.turned(-@angle_on(night))
}

// Both ends of every blink, which are the only places where the outline is known.
pub fn Survey.edge_points(self) -> List<Point> {
  var points = List<Point>()
  for n, night in @nights {
    for report in night.reports {
      for blink in report.blinks {
        points.push(@charted(n, report.station, blink.vanished))
        points.push(@charted(n, report.station, blink.returned))
      }
    }
  }

  points
}
