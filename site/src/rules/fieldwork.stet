// All that the player has chosen for one moon. What the telescopes saw is worked out from it.
import ./catalog { MoonNumber, moon_numbered }
import ./expedition { Expedition }
import ./lineup { Lineup }
import ./sketch { Sketch }
import ./survey { Survey }

pub type Phase = placing | drawing

// `watched` has the lineup of each night so far, and `lineup` is where the telescopes are now.
pub type Fieldwork {
  pub readonly number: MoonNumber,
  pub readonly lineup: Lineup,
  pub readonly watched: List<Lineup> = [],
  pub readonly sketch: Sketch = Sketch {},
}
  claim @lineup.stations.size == Expedition.to(@number).telescopes
  claim every lineup in @watched { lineup.stations.size == Expedition.to(@number).telescopes }
  claim @watched.size <= Expedition.to(@number).nights

pub fn Fieldwork.new(number: MoonNumber) -> Fieldwork {
  Fieldwork { number, lineup: Lineup(Expedition.to(number).telescopes) }
}

pub fn Fieldwork.phase(self) -> Phase {
  if @watched.size < Expedition.to(@number).nights { :placing } else { :drawing }
}

pub fn Fieldwork.move_telescope(edit self, telescope: Size, station: Int) {
  if @phase() == :placing and telescope < @lineup.stations.size {
    @lineup = @lineup.moved(telescope, station)
  }
}

pub fn Fieldwork.watch(edit self) {
  if @phase() == :placing { @watched.push(@lineup) }
}

pub fn Fieldwork.redraw(edit self, sketch: Sketch) {
  if @phase() == :drawing { @sketch = sketch }
}

pub fn survey_of(number: MoonNumber, watched: [Lineup]) -> Survey {
  var survey = Survey(moon_numbered(number), Expedition.to(number))
  for lineup in watched {
    if not survey.watch(lineup) { panic("these nights aren't from this moon's fieldwork") }
  }

  survey
}
