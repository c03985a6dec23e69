// A save or a link keeps only a moon's number. So once a moon has been published, nothing about it
// may change, or a returning player's blinks would come from another outline. If this fails, mend
// the generator, and leave published.txt as it is. A new moon gets a new line at its end.
import codec
import sha256 { sha256 }
import ./catalog { MoonNumber, Section, moon_count, moon_numbered, sky_over }
import ./expedition { Expedition, name_of }
import ./moon { Moon }
import ./weather { Sky }

const published: Str = embed "published.txt"

// This changes if any corner or landmark moves by a meter.
fn fingerprint(moon: Moon) -> Text {
  parts = moon.outline.rings + [moon.landmarks.map(mark => mark.center)]
  text = parts.map(points => points.map(point => "{point.x},{point.y}").join(" ")).join("\n")
  codec.hex(sha256(text)[..8])
}

// This changes if any bank, its chance, whether it closes or the error at any margin does.
fn weather_fingerprint(sky: Sky) -> Text {
  var text = "{sky.first_margin}"
  for night in sky.nights {
    for bank in night.banks {
      text.add(" {bank.south},{bank.north},{bank.chance},{night.closed.has(bank)}")
    }

    for margin in [16, 8, 4, 2, 1] { text.add(" {night.error(margin)}") }
  }

  codec.hex(sha256(text)[..8])
}

fn listing(number: MoonNumber) -> Text {
  (moon, kit) = (moon_numbered(number), Expedition.to(number))
  features = moon.landmarks.map(mark => mark.feature.name).join(" and ")
  var columns: List<Text> = [
    "{number}",
    name_of(number),
    "{kit.telescopes} telescopes, {kit.nights} nights, {kit.turn}°",
    if features.is_empty() { "plain" } else { features },
    fingerprint(moon),
  ]

  if Section.of(number) == :far { columns.push(weather_fingerprint(sky_over(number, moon))) }
  columns.join(" | ")
}

test "every moon is just as it was published" {
  lines = published.lines()
  expect lines.size == moon_count
  for number in 1..=moon_count { expect listing(number) == lines[number - 1] }
}
