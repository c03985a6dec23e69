// What the player is told about a moon beforehand, and what they're given to survey it with.
import ./catalog { MoonNumber }
import ./lineup { TelescopeCount }

const names: List<Text> = [
  "Pip", "Bramble", "Tuppence", "Wick", "Marrow", "Quince", "Dimity", "Cobble", "Sorrel", "Thimble",
  "Juniper", "Nubbin", "Ember", "Tansy", "Grommet", "Medlar", "Fathom", "Burdock", "Clinker",
  "Yarrow",
]

pub type NightCount = Int where 1 <= it <= 5
pub type Degrees = Int where 0 <= it < 360

// `turn` is how many degrees the moon turns, counterclockwise, between one pass and the next.
pub data Expedition { telescopes: TelescopeCount, nights: NightCount, turn: Degrees }

// The counts of telescopes and of nights. Later moons have to be made out from fewer lines.
table kit(number: MoonNumber) -> (TelescopeCount, NightCount) {
  1       => (6, 5)
  2..=3   => (5, 4)
  4..=7   => (4, 4)
  8..=200 => (3, 4)
  else    => (3, 5)
}

pub fn Expedition.to(number: MoonNumber) -> Expedition {
  (telescopes, nights) = kit(number)

  // The nights share out half a turn, since after that the same lines would come round again.
  Expedition { telescopes, nights, turn: 180 / nights + number * 4 % 7 - 2 }
}

pub fn name_of(number: MoonNumber) -> Text {
  (round, name) = ((number - 1) / names.size, names[(number - 1) % names.size])
  if round == 0 { name } else { "{name} {round + 1}" }
}

expect Expedition.to(1) == Expedition { telescopes: 6, nights: 5, turn: 38 }
expect Expedition.to(8) == Expedition { telescopes: 3, nights: 4, turn: 47 }
expect Expedition.to(201) == Expedition { telescopes: 3, nights: 5, turn: 40 }
expect name_of(1) == "Pip" and name_of(21) == "Pip 2" and name_of(200) == "Yarrow 10"
