import ./shapes { box_km }
import ./sketch { Sketch }

fn finished(number: MoonNumber) -> Fieldwork {
  var work = Fieldwork(number), sketch = Sketch {}
  while work.phase() == :placing { work.watch() }
  for corner in box_km(0, 0, 9, 9) { sketch.add(corner) }
  work.redraw(sketch)
  work.call(:waist, true)
  work.hand_in()
  work
}

test "the next moon skips those that are done, and goes round" {
  notebook = Notebook { pages: [finished(200), finished(1), finished(3)] }
  expect notebook.next_after(2) == 4 and notebook.next_after(199) == 2
  expect Notebook { pages: List.filled_by(moon_count, i => finished(i + 1)) }.next_after(1) is none
}

test "a notebook reads back as it was saved" {
  notebook = Notebook { pages: [finished(8), Fieldwork(2)] }
  expect json.try_decode<Notebook>(json.encode(notebook)) == notebook
}

test "a saved page with another moon's telescopes is refused" {
  saved = json.encode(Notebook { pages: [finished(8)] })
  expect json.try_decode<Notebook>(saved.replace(`"number":8`, `"number":1`)) is none
}
