// All that the player has chosen for one moon. What the telescopes saw is worked out from it.
import json { Json }
import ./catalog { MoonNumber, moon_numbered, sky_over }
import ./expedition { Expedition }
import ./lineup { Lineup }
import ./moon { Feature }
import ./night { is_faithful }
import ./sketch { Sketch }
import ./survey { Survey }
import ./verdict { Verdict, judge }

pub type Phase = placing | drawing | revealed

pub type Move =
  | move_telescope(telescope: Size, station: Int)
  | watch
  | redraw(Sketch)
  | call(feature: Feature, is_there: Bool)
  | hand_in
  | restore(Fieldwork)

// `watched` has the lineup of each night so far, and `lineup` is where the telescopes are now.
pub type Fieldwork {
  pub readonly number: MoonNumber,
  pub readonly lineup: Lineup,
  pub readonly watched: List<Lineup> = [],
  pub readonly sketch: Sketch = Sketch {},
  pub readonly called: List<Feature> = [],
  is_handed_in: Bool = false,
}
  claim @lineup.stations.size == Expedition.to(@number).telescopes
  claim every lineup in @watched { lineup.stations.size == Expedition.to(@number).telescopes }
  claim @watched.size <= Expedition.to(@number).nights
  // These also bind any method that's added later. None swaps the moon or takes back a night.
  claim every method { @number == old @number and keeps_nights(old self, self) }
  // Nothing at all changes once the moon has been seen.
  claim every method {
    if old @phase() == :revealed { identical(self, old self) }
  }

pub spec fn keeps_nights(before: Fieldwork, after: Fieldwork) -> Bool {
  every n, lineup in before.watched { after.watched.get(n) == lineup }
}

pub Fieldwork is Json

pub fn Fieldwork.new(number: MoonNumber) -> Fieldwork {
  Fieldwork { number, lineup: Lineup(Expedition.to(number).telescopes) }
}

pub fn Fieldwork.phase(self) -> Phase {
  // Every night can be watched, and the moon is revealed only once the answer has been handed in.
  claim (result == :placing) == (@watched.size < Expedition.to(@number).nights)
  claim if result != :placing { (result == :revealed) == @is_handed_in }

  if @watched.size < Expedition.to(@number).nights { return :placing }
  if @is_handed_in { :revealed } else { :drawing }
}

pub fn Fieldwork.move_telescope(edit self, telescope: Size, station: Int) {
  claim identical(self, Fieldwork { ..old self, lineup: @lineup })
  claim if old @phase() == :placing and telescope < @lineup.stations.size {
    @lineup == (old @lineup).moved(telescope, station)
  } else {
    identical(self, old self)
  }

  if @phase() == :placing and telescope < @lineup.stations.size {
    @lineup = @lineup.moved(telescope, station)
  }
}

pub fn Fieldwork.watch(edit self) {
  claim identical(self, Fieldwork { ..old self, watched: @watched })
  claim if old @phase() == :placing {
    @watched == old @watched + [@lineup]
  } else {
    identical(self, old self)
  }

  if @phase() == :placing { @watched.push(@lineup) }
}

pub fn Fieldwork.redraw(edit self, sketch: Sketch) {
  claim identical(self, Fieldwork { ..old self, sketch: @sketch })
  claim if old @phase() == :drawing { @sketch == sketch } else { identical(self, old self) }

  if @phase() == :drawing { @sketch = sketch }
}

pub fn Fieldwork.call(edit self, feature: Feature, is_there: Bool) {
  claim identical(self, Fieldwork { ..old self, called: @called })
  claim every other: Feature {
    other == feature or @called.has(other) == old @called.has(other)
  }

  claim if old @phase() == :drawing {
    @called.has(feature) == is_there
  } else {
    identical(self, old self)
  }

  if @phase() != :drawing { return }
  @called.retain(other => other != feature)
  if is_there { @called.push(feature) }
}

pub fn Fieldwork.can_hand_in(self) -> Bool {
  @phase() == :drawing and not @sketch.rings().is_empty()
}

pub fn Fieldwork.hand_in(edit self) {
  claim identical(self, Fieldwork { ..old self, is_handed_in: @is_handed_in })
  claim if old @phase() != :drawing { identical(self, old self) }
  claim if old @phase() == :drawing { (@phase() == :revealed) == not @sketch.rings().is_empty() }

  if @can_hand_in() { @is_handed_in = true }
}

// Undo and Redo stay on one moon, and cross neither a night nor the reveal.
pub fn Fieldwork.can_restore(self, other: Fieldwork) -> Bool {
  other.number == @number
    and other.watched == @watched
    and other.is_handed_in == @is_handed_in
    and @phase() != :revealed
}

pub fn Fieldwork.restore(edit self, other: Fieldwork) {
  claim identical(self, if old @can_restore(other) { other } else { old self })

  // It never spends or returns a night, and never shows or hides the moon.
  claim @watched == old @watched and @phase() == old @phase()

  if @can_restore(other) { self = other }
}

pub fn Fieldwork.after(self, move: Move) -> Fieldwork {
  var work = copy self
  match move {
    :move_telescope(telescope, station) => work.move_telescope(telescope, station)
    :watch => work.watch()
    :redraw(sketch) => work.redraw(sketch)
    :call(feature, is_there) => work.call(feature, is_there)
    :hand_in => work.hand_in()
    :restore(other) => work.restore(other)
  }

  work
}

pub fn Fieldwork.verdict(self) -> Verdict? {
  claim (result is none) == (@phase() != :revealed)

  // The drawing is judged against this page's own moon, which is the one that `survey_of` watches.
  claim if result is some(verdict) {
    verdict == judge(moon_numbered(@number), @sketch.rings(), @called)
  }

  if @phase() != :revealed { return none }
  judge(moon_numbered(@number), @sketch.rings(), @called)
}

pub fn survey_of(number: MoonNumber, watched: [Lineup]) -> Survey {
  claim identical(result.moon, moon_numbered(number))
  claim result.nights.size == watched.size and result.expedition == Expedition.to(number)
  claim every n, night in result.nights { night.lineup == watched[n] }

  // Each night has this moon's own weather, so the same play always gives the same reports.
  spec sky = sky_over(number, moon_numbered(number))
  claim every n, night in result.nights {
    is_faithful(night, result.moon.outline.turned(n * result.expedition.turn), sky.nights[n])
  }

  claim if result.nights is [first, ..] {
    first.forecast.margin == if number > 200 { 16 } else { 0 }
  }

  // Moons 1 to 200 have exact tracks and clear skies.
  claim if number <= 200 {
    every night in result.nights { night.error == 0 and not night.sightings.has(:clouded_out) }
  }

  moon = moon_numbered(number)
  var survey = Survey(moon, Expedition.to(number), sky_over(number, moon))
  for lineup in watched {
    if not survey.watch(lineup) { panic("these nights aren't from this moon's fieldwork") }
  }

  survey
}
