// The state of play. The address says which moon is open, and the saved notebook has the rest.
import router
import storage
import widgets/toasts
import ./playback
import ./rules/catalog { MoonNumber }
import ./rules/fieldwork { Fieldwork, Move, survey_of }
import ./rules/moon { Feature }
import ./rules/night { Night }
import ./rules/notebook { Notebook }
import ./rules/sketch { Sketch }
import ./rules/steps { Steps }
import ./rules/verdict { Verdict }
import ./rules/weather { Forecast }

// What the page is showing. A night or the reveal is in the work before it's played, so this can be
// behind the work's phase.
pub type Showing = stationing | pass | last_pass | drawing | revealing | verdict(Verdict)

live saved = storage.slot("notebook", Notebook(), from_text: Notebook.from_save)
pub live notebook = @saved.value

// This is settled when the page opens, so that another tab can't change which moon this one shows.
var resumed_number = @saved.value.latest()
pub var steps = Steps()
var after_own_move: Fieldwork? = none

pub live number = number_in(router.query("moon") else "") else @resumed_number
pub live is_link_broken = router.query("moon") is some(text) and number_in(text) is none
pub live work = @notebook.page(@number)
pub live phase = @work.phase()
live watched = @work.watched
pub live survey = survey_of(@number, @watched)
pub live verdict = @work.verdict()

pub live showing: Showing = if playback.is_playing {
  match @phase {
    :placing => :pass
    :drawing => :last_pass
    :revealed => :revealing
  }
} else {
  match @verdict {
    some(verdict) => :verdict(verdict)
    none => if @phase == :placing { :stationing } else { :drawing }
  }
}

// The forecast that's on show, if there's any doubt. A pass keeps its own until it has played,
// since the next night's margin would tell whether there's a blink to come.
pub live forecast =
  if_doubtful(if playback.pass is some(pass) { pass.night.forecast } else { @survey.forecast() })

pub live can_place = @showing is :stationing
pub live can_draw = @showing is :drawing

// The steps and the playback are about the work as this tab last left it. So they go when
// another moon is opened, or another tab changes this one.
task forget_recent {
  restart on @work

  if @after_own_move == @work { return }
  @after_own_move = none
  @steps = Steps()
  playback.skip()
}

task warn_of_unreadable_save {
  run while @saved.is_unreadable

  toasts.show(
    "Your saved work couldn't be read, so this is a new game.",
    kind: :warning,
    duration: 0s,
  )
}

fn if_doubtful(forecast: Forecast?) -> Forecast? {
  if (try forecast).is_certain() { none } else { forecast }
}

fn number_in(text: Str) -> MoonNumber? { MoonNumber.of(try text.to_int()) }

// A tab that has slept may not have heard of another's moves. Then it only catches up.
fn make(move: Move) -> ignorable Bool {
  seen = @work
  if not @saved.change(it => it.make(move, seen)) {
    toasts.show("This moon was changed in another tab. Here it is as it stands.")
    return false
  }

  @after_own_move = @work
  if move is not :restore(_) { @steps.record(seen, @work) }
  true
}

pub fn undo() {
  if @steps.undo(@work) is some(move) { make(move) }
}

pub fn redo() {
  if @steps.redo(@work) is some(move) { make(move) }
}

pub fn move_telescope(telescope: Size, station: Int) { make(:move_telescope(telescope, station)) }

pub fn watch() {
  if @can_place and make(:watch) { playback.play_unless_less_motion(latest_night()) }
}

pub fn redraw(sketch: Sketch) {
  if @can_draw and sketch != @work.sketch { make(:redraw(sketch)) }
}

pub fn close_loop() {
  var sketch = copy @work.sketch
  sketch.close()
  redraw(sketch)
}

pub fn call(feature: Feature, is_there: Bool) { make(:call(feature, is_there)) }

pub fn hand_in() {
  if @work.can_hand_in() and make(:hand_in) { playback.play_unless_less_motion(latest_night()) }
}

pub fn replay() { playback.play(latest_night()) }

fn latest_night() -> Night {
  @survey.nights.last() else panic("a night is watched before anything is played")
}
