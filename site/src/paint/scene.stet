// Puts together everything on the stage that can change.
import browser
import ../rules/lineup { Lineup }
import ../rules/survey { Survey }
import ./brush { Pen }
import ./chart { paint_chart, turned_about }
import ./chords { night_color, paint_report }
import ./layout { Layout }
import ./telescopes { paint_sight_line, paint_telescope }

pub data Scene { survey: Survey, lineup: Lineup, held_telescope: Size? }

pub fn Scene.paint(self, pen: Pen, layout: Layout) {
  turned_about(pen, layout, layout.chart_x(), @angle(), () => paint_chart(pen, layout))
  @paint_nights(pen, layout)
  @paint_telescopes(pen, layout)
}

fn Scene.angle(self) -> F64 { F64(@survey.present_angle()) }

fn Scene.paint_nights(self, pen: Pen, layout: Layout) {
  for n, night in @survey.nights {
    turned_about(pen, layout, layout.chart_x(), @angle() - F64(@survey.angle_on(n)), () => {
      for report in night.reports { paint_report(pen, layout, report, night_color(n)) }
    })
  }
}

fn Scene.paint_telescopes(self, pen: Pen, layout: Layout) {
  for i, station in @lineup.stations {
    is_held = @held_telescope == i
    if not @survey.is_complete() { paint_sight_line(pen, layout, station, is_held) }
    paint_telescope(pen, layout, i, station, is_held, true)
  }
}
