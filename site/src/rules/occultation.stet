// What one telescope sees as a shadow sweeps over it from west to east.
import ./outline { Outline, is_to_one_side }
import ./point { chart_radius, km }

// In meters a millisecond, which is the same as kilometers a second.
pub const shadow_speed = 20

// The telescopes record for as long as the whole chart takes to pass over them.
pub const recording_ms = 2 * chart_radius / shadow_speed

// The star's disappearance and its return, in milliseconds from the start of the recording.
pub data Blink { vanished: Int, returned: Int } where vanished <= returned

// How many meters of shadow went by.
pub fn Blink.length(self) -> Int { (@returned - @vanished) * shadow_speed }

// `station` is in kilometers north of the predicted track. A report with no blinks is a miss.
pub type Report { pub readonly station: Int, pub readonly blinks: List<Blink> }
  // The star never vanishes again before it has returned.
  claim every i in 1..@blinks.size { @blinks[i - 1].returned <= @blinks[i].vanished }

pub fn Report.is_miss(self) -> Bool { @blinks.is_empty() }

pub fn Report.is_dark_at(self, ms: Int) -> Bool {
  @blinks.any(blink => blink.vanished <= ms < blink.returned)
}

// The first millisecond by which this part of the shadow has reached the telescopes. The eastern
// edge leads, so a larger x comes sooner.
fn time_of(x: Int) -> Int { (chart_radius - x).ceil_div(shadow_speed) }

// The x of the part of the shadow that's over the telescopes at this time.
pub fn place_at(ms: Int) -> Int { chart_radius - ms * shadow_speed }

// A time is charted within 20 meters of the edge that caused it.
pub proof fn times_map_back(x: Int) {
  require -chart_radius <= x <= chart_radius
  claim 0 <= x - place_at(time_of(x)) < 20
}

// When each edge of the shadow passes the station, earliest first.
fn edge_times(shadow: Outline, station: Int) -> List<Int> {
  shadow.crossings(station * km).map(time_of).sorted()
}

pub fn observe(shadow: Outline, station: Int) -> Report {
  // Each edge is in exactly one blink, and no blink has any other cause.
  spec edges = edge_times(shadow, station)
  claim 2 * result.blinks.size == edges.size
  claim every i, blink in result.blinks {
    blink.vanished == edges[2 * i] and blink.returned == edges[2 * i + 1]
  }

  // A miss is reported just when every body passes wholly to the north or wholly to the south.
  claim result.is_miss() == every ring in shadow.rings { is_to_one_side(ring, station * km) }
  claim result.station == station

  times = edge_times(shadow, station)
  var blinks = List<Blink>()
  for i in 0..times.size / 2 {
    blinks.push(Blink { vanished: times[2 * i], returned: times[2 * i + 1] })
  }

  Report { station, blinks }
}
