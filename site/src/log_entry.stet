// One telescope's row in the observing log, as it stands at some time during the pass.
import fields
import ./rules/night { Night }
import ./rules/occultation { recording_ms }
import ./words { kilometers_text, seconds_text, station_text, telescope_letter }

// `curve` has the corners of the light curve, each as a time and whether the star shows.
pub data LogEntry {
  telescope: Text,
  station: Text,
  curve: List<(Int, Bool)> = [],
  times: List<Text> = [],
  lengths: List<Text> = [],
}

pub LogEntry is fields.Fields

pub fn LogEntry.of(telescope: Int, night: Night, clock_ms: Int) -> LogEntry {
  var entry = LogEntry {
    telescope: telescope_letter(telescope),
    station: station_text(night.lineup.stations[telescope]),
  }

  :clear(report) = night.sightings[telescope]
    else return LogEntry { ..entry, times: ["Clouded out"] }

  entry.curve.push((0, true))
  for blink in report.blinks {
    if blink.vanished > clock_ms { break }
    entry.curve.extend([(blink.vanished, true), (blink.vanished, false)])
    if blink.returned > clock_ms {
      entry.times.push("{seconds_text(blink.vanished)} – …")
      break
    }

    entry.curve.extend([(blink.returned, false), (blink.returned, true)])
    entry.times.push("{seconds_text(blink.vanished)} – {seconds_text(blink.returned)}")
    entry.lengths.push(kilometers_text(blink.length()))
  }

  entry.curve.push((max(clock_ms, 0), not report.is_dark_at(clock_ms)))
  if entry.times.is_empty() {
    entry.times.push(if clock_ms < recording_ms { "watching…" } else { "missed" })
  }

  entry
}
