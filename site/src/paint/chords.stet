// One night's reports, drawn as lines across the shadow, whose middle is at the origin.
import browser
import ../rules/occultation { Report, place_at }
import ../rules/point { chart_radius, km }
import ./brush { Pen, dot, faded, line }
import ./chart { chart_reach }
import ./layout { Layout }

// The line is thin where the star shone, and thick where it was gone. A miss that's off the
// chart has no line.
pub fn paint_line(pen: Pen, layout: Layout, report: Report, color: Str, until_ms: Int) {
  if report.north_km.abs() * km >= chart_radius { return }
  y = -layout.pixels(report.north_km * km)
  reach = chart_reach(report.north_km)
  newest = max(place_at(until_ms), -reach)
  if newest >= reach { return }
  (east, west) = (layout.pixels(reach), layout.pixels(newest))
  faded(pen, 0.5, () => line(pen, (east, y), (west, y), color, 1.0))

  for (from, to) in dark_spans(layout, report, until_ms) {
    line(pen, (from, y), (to, y), color, max(2.0, layout.pixels(550)))
  }
}

pub fn paint_dots(pen: Pen, layout: Layout, report: Report, color: Str, until_ms: Int) {
  y = -layout.pixels(report.north_km * km)
  for (from, to) in dark_spans(layout, report, until_ms) {
    for x in [from, to] { dot(pen, x, y, max(2.6, layout.pixels(650)), color) }
  }
}

// Where each blink so far begins and ends, in pixels east of the shadow's middle.
fn dark_spans(layout: Layout, report: Report, until_ms: Int) -> List<(F64, F64)> {
  var spans = List<(F64, F64)>()
  for blink in report.blinks {
    if blink.vanished > until_ms { break }
    ends = [blink.vanished, min(blink.returned, until_ms)].map(ms => layout.pixels(place_at(ms)))
    spans.push((ends[0], ends[1]))
  }

  spans
}
