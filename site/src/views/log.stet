// The observing log, with a tab for each night so far.
import extra/data_table
import widgets/tabs
import ../game
import ../log_entry { LogEntry }
import ../paint/colors { night_color }
import ../playback
import ../rules/occultation { recording_ms }
import ./forecast { Outcome }

pub view ObservingLog() {
  live count = game.survey.nights.size

  <section class="log" aria-label="Observing log">
    if @count == 0 {
      <p class="muted">
        "Each telescope's report will be logged here, even if it misses the shadow."
      </p>
    } else {
      // The key brings up each new night's tab.
      <Nights key={@count} count={@count}/>
    }
  </section>
}

view Nights(count: Size) {
  var chosen: Int = count - 1
  live clock_ms = if @chosen == count - 1 { playback.clock_ms } else { recording_ms }

  <tabs.Tabs
    id="nights"
    aria-label="Nights"
    items={List.filled_by(count, night => Int(night))}
    selected={@chosen}
    on.select={@chosen = value}
  >
    view label(night) {
      <span class="swatch" style.background-color={night_color(night)}></span>
      "Night {night + 1}"
    }
  </tabs.Tabs>
  <tabs.Panel id="nights">
    if game.survey.nights.get(@chosen) is some(night) {
      <Entries
        entries={List.filled_by(night.sightings.size, i => LogEntry.of(i, night, @clock_ms))}
      />
      if @clock_ms == recording_ms and not night.forecast.is_certain() { <Outcome night={night}/> }
    }
  </tabs.Panel>
}

view Entries(entries: List<LogEntry>) {
  live columns = [
    ("station", "Station"), ("curve", "Light"), ("times", "Star gone (s)"), ("lengths", "km"),
  ].map(
    ((field, title)) => data_table.column(
      field,
      title,
      numeric: field == "lengths",
      has_data: false,
    )
  )
  live table = data_table.table(entries, entry => entry.telescope, @columns)

  <data_table.Table table={@table} label="Reports" cards={false}>
    view cell(entry, field) {
      match field {
        "station" => <span><b>{entry.telescope}</b> " {entry.station}"</span>
        "curve" => <LightCurve corners={entry.curve}/>
        "times" => <Lines lines={entry.times}/>
        else => <Lines lines={entry.lengths}/>
      }
    }
  </data_table.Table>
}

view Lines(lines: [Text]) {
  for i, line in lines key i { <div>{line}</div> }
}

view LightCurve(corners: [(Int, Bool)]) {
  <svg class="curve" viewBox="0 0 {recording_ms} 1" preserveAspectRatio="none" aria-hidden="true">
    <polyline points={corners.map(((ms, shows)) => "{ms},{if shows { 0 } else { 1 }}").join(" ")}/>
  </svg>
}
