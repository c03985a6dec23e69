import ./shapes { box_km }

test "a faithful answer about the moon that was surveyed gets full marks" {
  var work = Fieldwork(each(1..=12)), sketch = Sketch {}
  while work.phase() == :placing { work.watch() }
  moon = survey_of(work.number, work.watched).moon
  for ring in moon.outline.rings {
    for corner in ring { sketch.path.push(corner) }
    sketch.close()
  }

  work.redraw(sketch)
  for mark in moon.landmarks { work.call(mark.feature, true) }
  expect work.verdict() is none
  work.hand_in()
  expect work.verdict().map(verdict => (Int(verdict.match_percent), verdict.stars())) == (100, 3)
}

test "nothing is restored from another moon, from before a night or from before the reveal" {
  moved = Fieldwork(8).after(:move_telescope(0, 20))
  expect moved.after(:restore(Fieldwork(8))) == Fieldwork(8)
  expect moved.after(:restore(Fieldwork(9))) == moved

  var work = moved.after(:watch), sketch = Sketch {}
  expect work.after(:restore(moved)) == work
  while work.phase() == :placing { work.watch() }
  for corner in box_km(0, 0, 9, 9) { sketch.add(corner) }
  work.redraw(sketch)
  revealed = work.after(:hand_in)
  expect revealed.after(:restore(work)) == revealed and work.after(:restore(revealed)) == work
}
