// The state of play.
import ./rules/fieldwork { Fieldwork }

pub var work = Fieldwork(1)

pub fn move_telescope(telescope: Size, station: Int) { @work.move_telescope(telescope, station) }
