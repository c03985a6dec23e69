import ./stand_ins { revealed }

test "the next moon skips those that are done, and goes round" {
  notebook = Notebook { pages: [revealed(200, []), revealed(1, []), revealed(3, [])] }
  expect notebook.next_after(2) == 4 and notebook.next_after(199) == 2
  expect Notebook { pages: List.filled_by(200, i => revealed(i + 1, [])) }.next_after(1) is none
}

test "the next far moon is another far one" {
  notebook = Notebook { pages: [revealed(300, []), revealed(201, []), revealed(251, [])] }
  expect notebook.next_after(250) == 252 and notebook.next_after(299) == 202
}

test "the far moon that's offered is the first that isn't done, or the first of all" {
  expect Notebook {}.far_moon_offered(8) == 201
  expect Notebook { pages: [revealed(201, []), Fieldwork(202)] }.far_moon_offered(200) == 202
  expect Notebook { pages: List.filled_by(100, i => revealed(201 + i, [])) }.far_moon_offered(8)
    == 201
}

test "a notebook reads back as it was saved" {
  notebook = Notebook { pages: [revealed(8, [], called: [:waist]), Fieldwork(2)] }
  expect json.try_decode<Notebook>(json.encode(notebook)) == notebook
}

test "a saved page with another moon's telescopes is refused" {
  saved = json.encode(Notebook { pages: [revealed(8, [])] })
  expect json.try_decode<Notebook>(saved.replace(`"number":8`, `"number":1`)) is none
}

// Each of these makes a page that this release can't read, though another might.
table Flaw        | good: Str            | bad: Str {
  later_moon      | `"number":`          | `"number":900`
  new_feature     | `"waist"`            | `"ring"`
  more_telescopes | `"stations":[`       | `"stations":[38,`
  wider_chart     | `"x":9000`           | `"x":90000`
  not_a_list      | `"called":["waist"]` | `"called":7`
}

fn read_back(text: Str) -> Notebook { Notebook.from_save(text) else panic("it was all refused") }

test "whichever pages can't be read, the others are, and a move loses none of either kind" (
  flaws: [Flaw?; 4],
) {
  var texts = List<Text>(), readable = List<Fieldwork>(), unreadable = List<Text>()
  for i, flaw in flaws {
    page = revealed(10 + i, [], called: [:waist])
    text = json.encode(page)
    texts.push(if flaw is some(it) { text.replace(it.good, it.bad) } else { text })
    if flaw is none { readable.push(page) } else { unreadable.push(texts[i]) }
  }

  var notebook = read_back(`{"pages":[` + texts.join(",") + "]}")
  expect notebook.pages == readable
  expect notebook.make(:watch, Fieldwork(1))
  save = json.encode(read_back(json.encode(notebook)))
  expect read_back(save).pages == readable + [Fieldwork(1).after(:watch)]
  for text in unreadable { expect save.contains(text) }
}

test "a page that was set aside comes back, but not over newer work" {
  set_aside = [revealed(8, []), revealed(9, [])].map(page => json.encode_raw(page))
  notebook = read_back(json.encode(Notebook { pages: [Fieldwork(9)], set_aside }))
  expect notebook.pages == [revealed(8, []), Fieldwork(9)]
  expect notebook.set_aside.map(page => page.json()) == [json.encode(revealed(9, []))]
}
