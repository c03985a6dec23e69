// What one telescope sees as a shadow sweeps over it from west to east.
import ./outline { Outline, is_inside, is_to_one_side }
import ./point { chart_radius, km }

// In meters a millisecond, which is the same as kilometers a second.
pub const shadow_speed = 20

// The telescopes record for as long as the whole chart takes to pass over them.
pub const recording_ms = 2 * chart_radius / shadow_speed

// The star's disappearance and its return, in milliseconds from the start of the recording.
pub data Blink { vanished: Int, returned: Int } where vanished <= returned

// How many meters of shadow went by.
pub fn Blink.length(self) -> Int { (@returned - @vanished) * shadow_speed }

// The telescope was `north_km` north of the shadow's middle. A report with no blinks is a miss.
pub type Report { pub readonly north_km: Int, pub readonly blinks: List<Blink> }
  // The star never vanishes again before it has returned.
  claim every i in 1..@blinks.size { @blinks[i - 1].returned <= @blinks[i].vanished }

pub fn Report.is_miss(self) -> Bool { @blinks.is_empty() }

pub fn Report.is_dark_at(self, ms: Int) -> Bool {
  @blinks.any(blink => blink.vanished <= ms < blink.returned)
}

// The first millisecond by which this part of the shadow has reached the telescopes. The eastern
// edge leads, so a larger x comes sooner.
fn time_of(x: Int) -> Int { (chart_radius - x).ceil_div(shadow_speed) }

// The x of the part of the shadow that's over the telescopes at this time.
pub fn place_at(ms: Int) -> Int { chart_radius - ms * shadow_speed }

// A time is charted within 20 meters of the edge that caused it.
pub proof fn times_map_back(x: Int) {
  require -chart_radius <= x <= chart_radius
  claim 0 <= x - place_at(time_of(x)) < 20
}

// When each edge of the shadow passes the station, earliest first.
fn edge_times(shadow: Outline, north_km: Int) -> List<Int> {
  shadow.crossings(north_km * km).map(time_of).sorted()
}

pub fn observe(shadow: Outline, north_km: Int) -> Report {
  // Each edge is in exactly one blink, and no blink has any other cause.
  spec edges = edge_times(shadow, north_km)
  claim 2 * result.blinks.size == edges.size
  claim every i, blink in result.blinks {
    blink.vanished == edges[2 * i] and blink.returned == edges[2 * i + 1]
  }

  // A miss is reported just when every body passes wholly to the north or wholly to the south.
  claim result.is_miss() == every ring in shadow.rings { is_to_one_side(ring, north_km * km) }
  claim result.north_km == north_km

  // At every millisecond of the recording, the star is dark just if the shadow is over the station.
  claim every ms in 0..=recording_ms {
    result.is_dark_at(ms) == is_inside(shadow.crossings(north_km * km), place_at(ms))
  }

  times = edge_times(shadow, north_km)
  var blinks = List<Blink>()
  for i in 0..times.size / 2 {
    blinks.push(Blink { vanished: times[2 * i], returned: times[2 * i + 1] })
  }

  spec crossings = shadow.crossings(north_km * km)
  prove every ms in 0..=recording_ms {
    is_in_blink(blinks, ms) == is_inside(crossings, place_at(ms))
  } by {
    odd_edges_darken(blinks, times, ms)
    passed_edges_are_east(crossings, crossings.map(time_of), ms, place_at(ms))
  }

  Report { north_km, blinks }
}

spec fn is_in_blink(blinks: [Blink], ms: Int) -> Bool {
  any blink in blinks { blink.vanished <= ms < blink.returned }
}

spec fn edges_passed(times: [Int], ms: Int) -> Int { times.count(time => time <= ms) }

// The star is dark just when an odd number of edges have passed.
proof fn odd_edges_darken(blinks: [Blink], times: [Int], ms: Int) {
  require times.size == 2 * blinks.size
  require every i, blink in blinks {
    blink.vanished == times[2 * i] and blink.returned == times[2 * i + 1]
  }

  require every i in 0..times.size {
    every j in i..times.size { times[i] <= times[j] }
  }

  claim is_in_blink(blinks, ms) == (edges_passed(times, ms) % 2 == 1)

  if blinks.size > 0 { odd_edges_darken(blinks[1..], times[2..], ms) }
}

// The edges that have passed are all but those that are still west of the telescope.
proof fn passed_edges_are_east(crossings: [Int], times: [Int], ms: Int, place: Int) {
  require times.size == crossings.size
  require every i, x in crossings { (times[i] <= ms) == (x >= place) }
  claim edges_passed(times, ms) + crossings.count(x => x < place) == crossings.size

  if crossings.size > 0 { passed_edges_are_east(crossings[1..], times[1..], ms, place) }
}
