import ./stand_ins { revealed, sketched }

test "a faithful answer about the moon that was surveyed gets full marks" {
  var work = Fieldwork(each(1..=12)), sketch = Sketch {}
  while work.phase() == :placing { work.watch() }
  moon = survey_of(work.number, work.watched).moon
  for ring in moon.outline.rings {
    for corner in ring { sketch.path.push(corner) }
    sketch.close()
  }

  work.redraw(sketch)
  for mark in moon.landmarks { work.call(mark.feature, true) }
  expect work.verdict() is none
  work.hand_in()
  expect work.verdict().map(verdict => (Int(verdict.match_percent), verdict.stars())) == (100, 3)
}

test "nothing is restored from another moon, from before a night or from before the reveal" {
  moved = Fieldwork(8).after(:move_telescope(0, 20))
  expect moved.after(:restore(Fieldwork(8))) == Fieldwork(8)
  expect moved.after(:restore(Fieldwork(9))) == moved

  watched = moved.after(:watch)
  expect watched.after(:restore(moved)) == watched

  (drawn, shown) = (sketched(8, [20]), revealed(8, [20]))
  expect shown.after(:restore(drawn)) == shown and drawn.after(:restore(shown)) == drawn
}
