// The generator. A moon's number decides everything about it, so two people can survey the same
// one.
import random { Rng }
import ./expedition { Expedition }
import ./moon { Feature, Landmark, Moon }
import ./outline { Outline, Ring, ring_crossings }
import ./point { Point, km }
import ./reach { is_within_reach }
import ./sculpting { dented, evenly_spaced, lumpy_oval, shifted, squeezed }
import ./weather { Sky, clear_sky, is_well_forecast, random_sky }

// There are few enough that the tests can look at every one.
pub const moon_count = 300
pub type MoonNumber = Int where 1 <= it <= moon_count

pub table Section | first: MoonNumber | last: MoonNumber {
  near            | 1                 | 200
  far             | 201               | 300
}

pub fn Section.of(number: MoonNumber) -> Section {
  if number < Section.far.first { :near } else { :far }
}

pub fn Section.size(self) -> Int { @last - @first + 1 }

// With this seed, the first three moons introduce the features one at a time.
const seed = 4
const weather_seed = 5

type Build = plain | notched | waisted
data Draft { rings: List<Ring>, landmarks: List<Landmark> = [] }

pub fn moon_numbered(number: MoonNumber) -> Moon {
  var rng = random.stream(seed, number)

  // These are settled first, so that a feature that's often refused isn't any rarer for it.
  build = [Build.plain, :notched, :notched, :waisted, :waisted][rng.below(5)]
  has_companion = rng.chance(0.4)
  loop {
    var draft = match build {
      :plain => Draft { rings: [plain_body(edit rng)] }
      :notched => notched_body(edit rng)
      :waisted => waisted_body(edit rng)
    }

    if has_companion { draft.add_companion(edit rng) }
    if draft.finished(rng.below(360)) is some(moon) { return moon }
  }
}

// `moon` is the one with this number. Weather that could hide one of its features is drawn again.
pub fn sky_over(number: MoonNumber, moon: Moon) -> Sky {
  claim if number <= 200 { result == clear_sky }
  claim if number > 200 {
    result.first_margin == 16
      and is_within_reach(moon, Expedition.to(number), result)
      and every night in result.nights { is_well_forecast(night) }
  }

  if Section.of(number) == :near { return clear_sky }
  var rng = random.stream(weather_seed, number)
  loop {
    sky = random_sky(edit rng)
    if is_within_reach(moon, Expedition.to(number), sky) { return sky }
  }
}

fn plain_body(edit rng: Rng) -> Ring {
  (half_width, half_length) = (rng.between(14 * km, 20 * km), rng.between(21 * km, 29 * km))
  lumpy_oval(edit rng, half_width, half_length)
}

fn notched_body(edit rng: Rng) -> Draft {
  turn = rng.below(360)
  body = plain_body(edit rng).map(corner => corner.turned(turn))
  mouth = body.filter(corner => corner.y > 0).min_by(corner => corner.x.abs())
    else panic("a body surrounds the origin")
  depth = rng.between(11 * km, 15 * km)
  Draft {
    rings: [dented(body, rng.between(5 * km, 7 * km), depth)],
    landmarks: [Landmark { feature: :notch, center: Point { x: 0, y: mouth.y - depth / 2 } }],
  }
}

fn waisted_body(edit rng: Rng) -> Draft {
  (half_width, half_length) = (rng.between(14 * km, 18 * km), rng.between(24 * km, 30 * km))
  (y, share) = (rng.between(-5 * km, 5 * km), 0.55 + 0.15 * rng.float())
  body = squeezed(lumpy_oval(edit rng, half_width, half_length), y, share)
  center = Point { x: ring_crossings(body, y).sum() / 2, y }
  Draft { rings: [body], landmarks: [Landmark { feature: :waist, center }] }
}

fn Draft.add_companion(edit self, edit rng: Rng) {
  center = Point { x: rng.between(24 * km, 32 * km), y: 0 }.turned(rng.below(360))
  (half_width, half_length) = (rng.between(4500, 6000), rng.between(5000, 7000))
  @rings.push(shifted(lumpy_oval(edit rng, half_width, half_length), center))
  @landmarks.push(Landmark { feature: :companion, center })
}

fn Draft.finished(self, turn: Int) -> Moon? {
  outline = Outline { rings: @rings.map(ring => evenly_spaced(ring)) }
  landmarks = @landmarks.map(mark => Landmark { ..mark, center: mark.center.turned(turn) })
  Moon.if_fair(outline.turned(turn), landmarks)
}
