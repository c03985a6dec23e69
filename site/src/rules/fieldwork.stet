// All that the player has chosen for one moon. What the telescopes saw is worked out from it.
import ./catalog { MoonNumber }
import ./expedition { Expedition }
import ./lineup { Lineup }

pub type Fieldwork { pub readonly number: MoonNumber, pub readonly lineup: Lineup }
  claim @lineup.stations.size == Expedition.to(@number).telescopes

pub fn Fieldwork.new(number: MoonNumber) -> Fieldwork {
  Fieldwork { number, lineup: Lineup(Expedition.to(number).telescopes) }
}

pub fn Fieldwork.move_telescope(edit self, telescope: Size, station: Int) {
  if telescope < @lineup.stations.size { @lineup = @lineup.moved(telescope, station) }
}
