// The state of play.
import ./rules/fieldwork { Fieldwork, survey_of }

pub var work = Fieldwork(1)

pub live number = @work.number
pub live phase = @work.phase()
live watched = @work.watched
pub live survey = survey_of(@number, @watched)

pub fn move_telescope(telescope: Size, station: Int) { @work.move_telescope(telescope, station) }

pub fn watch() { @work.watch() }
