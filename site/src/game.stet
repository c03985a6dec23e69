// The state of play.
import ./playback
import ./rules/fieldwork { Fieldwork, survey_of }

pub var work = Fieldwork(1)

pub live number = @work.number
pub live phase = @work.phase()
live watched = @work.watched
pub live survey = survey_of(@number, @watched)
pub live can_place = @phase == :placing and not playback.is_playing

pub fn move_telescope(telescope: Size, station: Int) { @work.move_telescope(telescope, station) }

pub fn watch() {
  if not @can_place { return }
  @work.watch()
  playback.play()
}
