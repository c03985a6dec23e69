// The two canvases. The scenery is on one of its own, so that it isn't painted again each frame.
import browser
import ../paint/brush { Pen, fresh_pen }
import ../paint/chart { paint_chart, turned_about }
import ../paint/landscape { paint_landscape }
import ../paint/layout { Layout }

pub view Stage() {
  var layout = Layout { width: 0.0, height: 0.0 }

  fn follow_size(element: HTMLElement) {
    ResizeObserver(_ => {
      box = element.get_bounding_client_rect()
      @layout = Layout { width: box.width, height: box.height }
    }).observe(element)
  }

  task paint_scenery {
    restart on @layout

    await next_draw()
    canvas = document.element("canvas#scenery")
    if fresh_pen(canvas, @layout) is some(pen) { paint_landscape(pen, @layout) }
  }

  task paint_action {
    restart on @layout

    await next_draw()
    canvas = document.element("canvas#action")
    if fresh_pen(canvas, @layout) is some(pen) {
      turned_about(pen, @layout, @layout.chart_x(), 0.0, () => paint_chart(pen, @layout))
    }
  }

  <div class="stage" on.mount={follow_size(element)}>
    <canvas id="scenery" aria-hidden="true"></canvas>
    <canvas id="action" role="img" aria-label="The road and the chart"></canvas>
  </div>
}
