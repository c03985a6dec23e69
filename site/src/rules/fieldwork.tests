test "a faithful answer about the moon that was surveyed gets full marks" {
  var work = Fieldwork(each(1..=12)), sketch = Sketch {}
  while work.phase() == :placing { work.watch() }
  moon = survey_of(work.number, work.watched).moon
  for ring in moon.outline.rings {
    for corner in ring { sketch.path.push(corner) }
    sketch.close()
  }

  work.redraw(sketch)
  for mark in moon.landmarks { work.call(mark.feature, true) }
  expect work.verdict() is none
  work.hand_in()
  expect work.verdict().map(verdict => (Int(verdict.match_percent), verdict.stars())) == (100, 3)
}
