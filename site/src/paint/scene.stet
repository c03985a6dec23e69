// Puts together everything on the stage that can change.
import browser
import ../rules/lineup { Lineup }
import ./brush { Pen }
import ./chart { paint_chart, turned_about }
import ./layout { Layout }
import ./telescopes { paint_sight_line, paint_telescope }

pub data Scene { lineup: Lineup, held_telescope: Size? }

pub fn Scene.paint(self, pen: Pen, layout: Layout) {
  turned_about(pen, layout, layout.chart_x(), 0.0, () => paint_chart(pen, layout))
  for i, station in @lineup.stations {
    is_held = @held_telescope == i
    paint_sight_line(pen, layout, station, is_held)
    paint_telescope(pen, layout, i, station, is_held, true)
  }
}
