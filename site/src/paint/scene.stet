// Puts together everything on the stage that can change.
import browser
import ../rules/catalog { MoonNumber }
import ../rules/expedition { name_of }
import ../rules/lineup { Lineup }
import ../rules/occultation { place_at, recording_ms }
import ../rules/point { Point, km }
import ../rules/sketch { Sketch }
import ../rules/survey { Survey }
import ../rules/weather { Bank, Forecast }
import ../timeline { Pass }
import ./brush { Pen, faded, glow, turned_about, with_origin }
import ./chart { paint_chart, paint_fittings, paint_invitation, sparing_labels }
import ./chords { paint_dots, paint_line }
import ./colors { night_color }
import ./forecast {
  forecast_thickness, paint_bank, paint_chance, paint_margin, paint_margin_label, paint_shift_marks,
}
import ./landmarks { paint_landmarks }
import ./layout { Layout }
import ./portrait { paint_rock, paint_silhouette, paint_sky }
import ./sketching { paint_pencil, paint_sketch, paint_tracing }
import ./telescopes { Starlight, paint_sight_line, paint_telescope }

// A pass is always of the survey's latest night.
pub data Scene {
  number: MoonNumber,
  survey: Survey,
  is_revealed: Bool,
  pass: Pass?,
  forecast: Forecast?,
  lineup: Lineup,
  held_telescope: Size?,
  sketch: Sketch,
  pencil_tip: Point?,
}

pub fn Scene.paint(self, pen: Pen, layout: Layout) {
  if not @is_revealed { @paint_shadow(pen, layout) }
  @paint_forecast(pen, layout)
  turned_about(pen, layout.chart_middle(), @angle(), () => paint_chart(pen, layout))
  with_origin(pen, layout.chart_middle(), () => {
    paint_fittings(pen, layout)
    faded(pen, @sunlight(), () => paint_sky(pen, layout))
  })

  if @is_revealed { @paint_moon(pen, layout) }
  faded(pen, 1.0 - @sunlight(), () => {
    for night in 0..@survey.nights.size { @paint_night(pen, layout, night) }
  })

  @paint_shift(pen, layout)
  @paint_drawing(pen, layout)
  @paint_captions(pen, layout)
  @paint_telescopes(pen, layout)
  if @pass is none and @forecast is some(forecast) {
    for bank in forecast.banks { paint_chance(pen, layout, bank) }
  }
}

// This goes from 0 to 1 at the end of the reveal, as the shadow becomes the moon itself.
fn Scene.sunlight(self) -> F64 {
  if @is_revealed { @pass?.settled() else 1.0 } else { 0.0 }
}

fn Scene.angle(self) -> F64 {
  to = F64(@survey.present_angle())
  pass = @pass else return to
  from = F64(@survey.angle_on(@survey.nights.size - 1))
  from + (to - from) * pass.settled()
}

// The shadow keeps to its true track, so its lines are level with their telescopes. Then it shifts,
// and comes to rest in the middle of the chart.
fn Scene.shadow_middle(self, layout: Layout) -> (F64, F64) {
  pass = @pass else return layout.chart_middle()
  x = layout.road_x() - layout.pixels(place_at(pass.clock_ms()))
  y = layout.station_y(pass.night.error)
  (x + (layout.chart_x() - x) * pass.glided(), y + (layout.station_y(0) - y) * pass.shifted())
}

// The shadow is only a blur, the same for every moon, since its true shape is the secret.
fn Scene.paint_shadow(self, pen: Pen, layout: Layout) {
  pass = @pass else return
  alpha = 0.85 * min(pass.elapsed_ms / 400.0, 1.0 - pass.glided())
  (x, y) = @shadow_middle(layout)
  glow(pen, x, y, layout.pixels(36 * km), "#02040c", alpha, solid_to: 0.4)
}

// It fades as a pass ends, to make way for the next night's.
fn Scene.paint_forecast(self, pen: Pen, layout: Layout) {
  forecast = @forecast else return
  faded(pen, 1.0 - (@pass?.settled() else 0.0), () => {
    paint_margin(pen, layout, forecast.margin)
    for bank in forecast.banks { paint_bank(pen, layout, bank, @thickness_of(bank)) }
    paint_margin_label(pen, layout, forecast.margin)
  })
}

// A bank closes or clears while the shadow approaches, so it's settled before the clocks start.
fn Scene.thickness_of(self, bank: Bank) -> F64 {
  from = forecast_thickness(bank)
  pass = @pass else return from
  to = if pass.night.closed.has(bank) { 1.0 } else { 0.0 }
  from + (to - from) * pass.approached()
}

fn Scene.paint_moon(self, pen: Pen, layout: Layout) {
  outline = @survey.moon.outline.turned(@survey.present_angle())
  with_origin(pen, @shadow_middle(layout), () => {
    paint_silhouette(pen, layout, outline)
    faded(pen, @sunlight(), () => paint_rock(pen, layout, outline, @number))
  })
}

fn Scene.paint_shift(self, pen: Pen, layout: Layout) {
  pass = @pass else return
  if not pass.is_off_track() { return }
  faded(
    pen,
    pass.glided() - pass.settled(),
    () => paint_shift_marks(pen, layout, @shadow_middle(layout)),
  )
}

fn Scene.paint_captions(self, pen: Pen, layout: Layout) {
  degrees = @survey.present_angle()
  with_origin(pen, layout.chart_middle(), () => {
    if @survey.nights.is_empty() { paint_invitation(pen, layout, name_of(@number)) }
    faded(pen, @sunlight(), () => paint_landmarks(pen, layout, @survey.moon, degrees))
  })
}

fn Scene.paint_drawing(self, pen: Pen, layout: Layout) {
  turned_about(pen, layout.chart_middle(), @angle(), () => {
    faded(pen, 1.0 - @sunlight(), () => paint_sketch(pen, layout, @sketch))
    faded(pen, @sunlight(), () => paint_tracing(pen, layout, @sketch, @survey.edge_points()))
    if @pencil_tip is some(tip) { paint_pencil(pen, layout, @sketch, tip) }
  })
}

fn Scene.paint_night(self, pen: Pen, layout: Layout, night: Int) {
  is_latest = night == @survey.nights.size - 1
  middle = if is_latest { @shadow_middle(layout) } else { layout.chart_middle() }
  until_ms = if is_latest and @pass is some(pass) { pass.clock_ms() } else { recording_ms }
  degrees = @angle() - F64(@survey.angle_on(night))
  (reports, color) = (@survey.nights[night].reports(), night_color(night))
  sparing_labels(pen, layout, () => {
    turned_about(pen, middle, degrees, () => {
      for report in reports { paint_line(pen, layout, report, color, until_ms) }
    })
  })

  // A measured edge matters more than a label does.
  turned_about(pen, middle, degrees, () => {
    for report in reports { paint_dots(pen, layout, report, color, until_ms) }
  })
}

fn Scene.paint_telescopes(self, pen: Pen, layout: Layout) {
  is_aiming = @pass is none and not @survey.is_complete()
  for i, station in @lineup.stations {
    is_held = is_aiming and @held_telescope == i
    if is_aiming {
      sparing_labels(pen, layout, () => paint_sight_line(pen, layout, station, is_held))
    }

    paint_telescope(pen, layout, i, station, is_held, @starlight_at(i))
  }
}

fn Scene.starlight_at(self, telescope: Size) -> Starlight {
  pass = @pass else return :shining
  match pass.night.sightings[telescope] {
    :clouded_out => :clouded
    :clear(report) => if report.is_dark_at(pass.clock_ms()) { :blocked } else { :shining }
  }
}
