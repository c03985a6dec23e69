// What the player is in the middle of doing on the stage. The game only hears of a gesture when
// it ends, so one that's interrupted leaves nothing behind. Points come in with north at the top.
import ./game
import ./rules/point { Point, chart_radius, km, origin }
import ./rules/sketch { Sketch }

// A click this near to the end of a line lands on it.
const snapping_reach = 2 * km

// A press that strays less than this is still a click.
const click_slack = 1500

data Stroke { sketch: Sketch, pressed_at: Point, is_freehand: Bool = false }
type Gesture = carrying(telescope: Size, station: Int) | sketching(Stroke)

var gesture: Gesture? = none
var focused_telescope: Size? = none
var position: Point? = none

pub live is_down = @gesture is not none
pub live is_carrying = @gesture is some(:carrying(_, _))

pub live lineup = if @gesture is some(:carrying(telescope, station)) {
  game.work.lineup.moved(telescope, station)
} else {
  game.work.lineup
}

pub live held_telescope = if @gesture is some(:carrying(telescope, _)) {
  some(telescope)
} else if game.can_place {
  @position.map(point => telescope_near(point)) else @focused_telescope
} else {
  none
}

pub live sketch = if @gesture is some(:sketching(stroke)) {
  stroke.sketch
} else {
  game.work.sketch
}

// Where on the chart a click would put a point.
pub live pencil_tip = if game.can_draw
    and @gesture is none
    and @position is some(point)
    and is_on_chart(point) {
  some(snapped(point))
} else {
  none
}

// A key or another finger can move the game on while the pointer is still down.
task drop_stale_gesture {
  restart on game.work

  cancel()
}

pub fn focus_telescope(telescope: Size?) {
  @focused_telescope = telescope
  @position = none
}

pub fn press(point: Point) {
  if game.can_place {
    @gesture = Gesture.carrying(telescope_near(point), station_at(point))
  } else if game.can_draw and is_on_chart(point) {
    var stroke = Stroke { sketch: game.work.sketch, pressed_at: point }
    stroke.sketch.add(snapped(point))
    @gesture = Gesture.sketching(stroke)
  }
}

pub fn move(point: Point) {
  @position = point
  match @gesture {
    some(:carrying(telescope, _)) => @gesture = Gesture.carrying(telescope, station_at(point))
    some(:sketching(stroke)) => @gesture = Gesture.sketching(extended(stroke, point))
    none => {}
  }
}

pub fn release() {
  match @gesture.take() {
    some(:carrying(telescope, station)) => game.move_telescope(telescope, station)
    some(:sketching(stroke)) => game.redraw(finished(stroke))
    none => {}
  }
}

pub fn cancel() { @gesture = none }

pub fn leave() { @position = none }

// These two let the keyboard draw.
pub fn nudge(east_km: Int, north_km: Int) {
  from = if @position is some(point) and is_on_chart(point) { point } else { origin }
  to = Point { x: from.x + east_km * km, y: from.y + north_km * km }
  if is_on_chart(to) { move(to) }
}

pub fn click() {
  press(@position else origin)
  release()
}

fn extended(take stroke: Stroke, point: Point) -> Stroke {
  if point.distance_to(stroke.pressed_at) > F64(click_slack) { stroke.is_freehand = true }

  // Once the loop has closed, the rest of the stroke is only overshoot.
  if stroke.is_freehand and not stroke.sketch.path.is_empty() { stroke.sketch.add(charted(point)) }
  stroke
}

fn finished(take stroke: Stroke) -> Sketch {
  if stroke.is_freehand { stroke.sketch.end_stroke() }
  stroke.sketch
}

fn telescope_near(point: Point) -> Size { game.work.lineup.nearest(F64(point.y) / F64(km)) }

fn station_at(point: Point) -> Int { (point.y + km / 2).floor_div(km) }

fn is_on_chart(point: Point) -> Bool { point.distance_to(origin) <= F64(chart_radius) }

fn charted(point: Point) -> Point { point.turned(-game.survey.present_angle()) }

fn snapped(point: Point) -> Point {
  place = charted(point)
  near = game.survey.edge_points().filter(edge => edge.distance_to(place) <= F64(snapping_reach))
  near.min_by(edge => edge.distance_to(place)) else place
}
