// The two canvases. The scenery is on one of its own, so that it isn't painted again each frame.
import browser
import ../paint/brush { Pen, fresh_pen }
import ../game
import ../hand
import ../playback
import ../presses
import ../paint/scene { Scene }
import ../rules/point { Point }
import ./sliders { TelescopeSliders }
import ../paint/landscape { paint_landscape }
import ../paint/layout { Layout }

live scene = Scene {
  number: game.number,
  survey: game.survey,
  is_revealed: game.phase == :revealed,
  pass: playback.pass,
  forecast: game.forecast,
  lineup: hand.lineup,
  held_telescope: hand.held_telescope,
  sketch: hand.sketch,
  pencil_tip: hand.pencil_tip,
}

fn place_of(event: PointerEvent) -> Point {
  Layout { width: event.width, height: event.height }.point_at(event.x, event.y)
}

pub view Stage() {
  var layout = Layout { width: 0.0, height: 0.0 }

  // The pointer that's down. Any other is ignored until this one is lifted.
  var pointer: Int? = none

  fn press(event: PointerEvent) {
    if event.button != 0 or (@pointer else event.id) != event.id { return }
    if presses.is_stray_at(event.time_stamp) { return }
    @pointer = event.id
    hand.press(place_of(event))
  }

  fn lift(event: PointerEvent, is_canceled: Bool) {
    if @pointer != event.id { return }
    @pointer = none
    if is_canceled { hand.cancel() } else { hand.release() }
  }

  fn follow_size(element: HTMLElement) {
    ResizeObserver(_ => {
      box = element.get_bounding_client_rect()
      @layout = Layout { width: box.width, height: box.height }
    }).observe(element)
  }

  task paint_scenery {
    restart on @layout

    await next_draw()
    canvas = document.element("canvas#scenery")
    if fresh_pen(canvas, @layout) is some(pen) { paint_landscape(pen, @layout) }
  }

  task paint_action {
    restart on @layout, @scene

    await next_draw()
    canvas = document.element("canvas#action")
    if fresh_pen(canvas, @layout) is some(pen) { @scene.paint(pen, @layout) }
  }

  <div class="stage" on.mount={follow_size(element)}>
    <canvas id="scenery" aria-hidden="true"></canvas>
    <canvas
      id="action"
      role="img"
      aria-label="The road and the chart"
      class.placing={game.can_place}
      class.drawing={game.can_draw}
      on.pointerleave={hand.leave()}
      on.pointerdown={press(event)}
      on.pointermove={if (@pointer else event.id) == event.id { hand.move(place_of(event)) }}
      on.pointerup={lift(event, is_canceled: false)}
      on.pointercancel={lift(event, is_canceled: true)}
    ></canvas>
    if game.can_place { <TelescopeSliders/> }
  </div>
}
