// What the player is in the middle of doing on the stage. The game only hears of a gesture when
// it ends, so one that's interrupted leaves nothing behind.
import ./game
import ./rules/point { Point, km }

type Gesture = carrying(telescope: Size, station: Int)

var gesture: Gesture? = none
var focused_telescope: Size? = none

pub live lineup = if @gesture is some(:carrying(telescope, station)) {
  game.work.lineup.moved(telescope, station)
} else {
  game.work.lineup
}

pub live held_telescope = if @gesture is some(:carrying(telescope, _)) {
  some(telescope)
} else {
  @focused_telescope
}

// A key or another finger can move the game on while the pointer is still down.
task drop_stale_gesture {
  restart on game.number, game.phase, game.can_place

  cancel()
}

pub fn focus_telescope(telescope: Size?) { @focused_telescope = telescope }

pub fn press(point: Point) {
  if not game.can_place { return }
  telescope = game.work.lineup.nearest(F64(point.y) / F64(km))
  @gesture = Gesture.carrying(telescope, station_at(point))
}

pub fn move(point: Point) {
  if @gesture is some(:carrying(telescope, _)) {
    @gesture = Gesture.carrying(telescope, station_at(point))
  }
}

pub fn release() {
  if @gesture is some(:carrying(telescope, station)) { game.move_telescope(telescope, station) }
  cancel()
}

pub fn cancel() { @gesture = none }

fn station_at(point: Point) -> Int { (point.y + km / 2).floor_div(km) }
