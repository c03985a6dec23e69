// What's known of a night on a far moon, before its pass and after it.
import ../rules/night { Night }
import ../rules/weather { Forecast }
import ../words { bank_text, passing_text }

pub view ForecastList(forecast: Forecast) {
  <ul class="forecast" aria-label="Forecast">
    <li><b>"Margin"</b> " {forecast.margin} km north or south of the track"</li>
    for i, bank in forecast.banks key i {
      <li><b>"Cloud"</b> " {bank_text(bank)}, {bank.chance}% chance"</li>
    }
  </ul>
}

pub view Outcome(night: Night) {
  <ul class="outcome muted" aria-label="Track and cloud">
    <li>{passing_text(night.error)}</li>
    for i, bank in night.forecast.banks key i {
      <li>
        "The cloud from {bank_text(bank)} "
        if night.closed.has(bank) { "closed." } else { "stayed open." }
      </li>
    }
  </ul>
}
