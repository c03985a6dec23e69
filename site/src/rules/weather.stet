// The cloud over the road, and how far the shadow strays from its predicted track.
import random { Rng }
import ./lineup { Station }

pub const widest_margin_km = 16

// A bank reaches no further than this from the track, since few telescopes stand beyond it.
const cloudy_reach_km = 30

// How many kilometers north or south of the predicted track the shadow may pass.
pub type Margin = Int where 0 <= it <= widest_margin_km

// In percent.
pub type Chance = Int where it == 40 or it == 60 or it == 80

pub data Bank { south: Station, north: Station, chance: Chance } where 8 <= north - south <= 14

pub fn Bank.covers(self, station: Int) -> Bool { @south <= station <= @north }

// All that the player is told about a night beforehand. The banks are listed from north to south.
pub data Forecast { margin: Margin, banks: List<Bank> }

pub fn Forecast.is_certain(self) -> Bool { @margin == 0 and @banks.is_empty() }

// One night as it will really be. `roll` settles the track's error, whatever the margin is by then.
pub data Weather { banks: List<Bank> = [], closed: List<Bank> = [], roll: Size = 0 }

// How many kilometers north of the predicted track the shadow passes.
pub fn Weather.error(self, margin: Margin) -> Int {
  claim -margin <= result <= margin

  @roll % (2 * margin + 1) - margin
}

pub data Sky { first_margin: Margin, nights: [Weather; 5] }

pub const clear_sky = Sky { first_margin: 0, nights: [Weather {}; 5] }

// There are two banks, which don't overlap, and no cloud comes that wasn't forecast.
pub spec fn is_well_forecast(night: Weather) -> Bool {
  night.banks is [northern, southern]
    and northern.south > southern.north
    and every bank in night.closed { night.banks.has(bank) }
}

pub fn random_sky(edit rng: Rng) -> Sky {
  claim result.first_margin == 16 and every night in result.nights { is_well_forecast(night) }

  var sky = Sky { ..clear_sky, first_margin: widest_margin_km }
  for edit night in sky.nights { night = random_weather(edit rng) }
  sky
}

fn random_weather(edit rng: Rng) -> Weather {
  claim is_well_forecast(result)

  banks = random_banks(edit rng)
  var closed = List<Bank>()
  for bank in banks {
    if rng.below(100) < bank.chance { closed.push(bank) }
  }

  Weather { banks, closed, roll: rng.below(1 << 30) }
}

// One bank always comes within 2 km of the track, so telescopes that are left in their huddle are
// at risk. It isn't always over the track, or a waist could seldom be aimed at.
fn random_banks(edit rng: Rng) -> List<Bank> {
  loop {
    near = random_bank(edit rng)
    other = random_bank(edit rng)
    if near.south > 2 or near.north < -2 { continue }

    // The gap keeps the two apart in the picture too.
    if other.south > near.north + 2 { return [other, near] }
    if other.north < near.south - 2 { return [near, other] }
  }
}

fn random_bank(edit rng: Rng) -> Bank {
  width = rng.between(8, 14)
  south = rng.between(-cloudy_reach_km, cloudy_reach_km - width)
  Bank { south, north: south + width, chance: 40 + 20 * rng.below(3) }
}
