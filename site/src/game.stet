// The state of play.
import extra/undo
import ./playback
import ./rules/fieldwork { Fieldwork, survey_of }
import ./rules/sketch { Sketch }
import ./rules/moon { Feature }

pub var work = Fieldwork(1)
pub var history = undo.History<Sketch>.new()

pub live number = @work.number
pub live phase = @work.phase()
live watched = @work.watched
pub live survey = survey_of(@number, @watched)
pub live verdict = @work.verdict()
pub live can_place = @phase == :placing and not playback.is_playing
pub live can_draw = @phase == :drawing and not playback.is_playing

pub fn move_telescope(telescope: Size, station: Int) { @work.move_telescope(telescope, station) }

pub fn watch() {
  if not @can_place { return }
  @work.watch()
  playback.play()
}

pub fn redraw(sketch: Sketch) {
  if not @can_draw or sketch == @work.sketch { return }
  @history.record(@work.sketch)
  @work.redraw(sketch)
}

pub fn close_loop() {
  var sketch = copy @work.sketch
  sketch.close()
  redraw(sketch)
}

pub fn undo_drawing() {
  var sketch = copy @work.sketch
  if @history.undo(edit sketch) { @work.redraw(sketch) }
}

pub fn redo_drawing() {
  var sketch = copy @work.sketch
  if @history.redo(edit sketch) { @work.redraw(sketch) }
}

pub fn call(feature: Feature, is_there: Bool) { @work.call(feature, is_there) }

pub fn hand_in() {
  if not @work.can_hand_in() { return }
  @work.hand_in()
  playback.play()
}
