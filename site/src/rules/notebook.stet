// What's saved in the browser: the fieldwork for every moon that has been begun.
import json { Json, RawJson }
import ./catalog { MoonNumber, Section }
import ./fieldwork { Fieldwork, Move, keeps_nights }

// The page that was written most recently comes last. Those that this release can't read are set
// aside and saved again as they were, since another release may have written them.
pub type Notebook {
  pub readonly pages: List<Fieldwork> = [],
  pub readonly set_aside: List<RawJson> = [],
}
  // Whatever the page asks of it, no moon loses a night, and a revealed one never changes.
  claim every method {
    every number: MoonNumber {
      keeps_nights(old @page(number), @page(number))
        and if old @page(number).phase() == :revealed { @page(number) == old @page(number) }
    }
  }

pub Notebook is Json

pub fn Notebook.new(take pages: List<Fieldwork> = []) -> Notebook { Notebook { pages } }

// A notebook whose pages have yet to be read.
data Save { pages: List<RawJson> = [], set_aside: List<RawJson> = [] }
Save is Json

// A page that was set aside comes back once it can be read, unless its moon has been begun again.
pub fn Notebook.from_save(text: Str) -> Notebook? {
  if json.try_decode<Notebook>(text) is some(whole) and whole.set_aside.is_empty() { return whole }
  save = try json.try_decode<Save>(text)
  var notebook = Notebook {}
  for saved in reverse save.set_aside + save.pages {
    match json.try_decode<Fieldwork>(saved.text()) {
      some(page) if not notebook.has_page(page.number) => notebook.pages.insert(0, page)
      else => notebook.set_aside.insert(0, saved)
    }
  }

  notebook
}

fn Notebook.has_page(self, number: MoonNumber) -> Bool { @pages.any(page => page.number == number) }

pub fn Notebook.page(self, number: MoonNumber) -> Fieldwork {
  claim result.number == number

  // A moon that has been begun never starts afresh.
  claim if @pages.any(page => page.number == number) { @pages.has(result) }
  claim if not @pages.any(page => page.number == number) { result == Fieldwork(number) }

  @pages.last_where(page => page.number == number) else Fieldwork(number)
}

// `seen` is the page that the player was looking at when they chose the move. Returns false if
// another tab has changed that page since.
pub fn Notebook.make(edit self, move: Move, seen: Fieldwork) -> Bool {
  // No move lands on work that the player hasn't seen.
  claim result == (old @page(seen.number) == seen)
  claim if not result { identical(self, old self) }
  claim if result {
    @page(seen.number) == seen.after(move) and @latest() == seen.number
  }

  // Working on one moon never costs the player what they did on another.
  claim every page in old @pages { page.number == seen.number or @pages.has(page) }
  claim every number: MoonNumber { number == seen.number or @page(number) == old @page(number) }
  claim identical(@set_aside, old @set_aside)

  if @page(seen.number) != seen { return false }
  @pages.retain(page => page.number != seen.number)
  @pages.push(seen.after(move))
  true
}

pub fn Notebook.latest(self) -> MoonNumber { @pages.last()?.number else 1 }

// The next moon that hasn't been revealed, going round from the end of its section to the start.
pub fn Notebook.next_after(self, number: MoonNumber) -> MoonNumber? {
  section = Section.of(number)
  for step in 1..=section.size() {
    next: MoonNumber = section.first + (number - section.first + step) % section.size()
    if @page(next).phase() != :revealed { return next }
  }

  none
}

// A verdict offers the far moons from moon 8 on, since the near ones have nothing new after that.
pub fn Notebook.far_moon_offered(self, number: MoonNumber) -> MoonNumber? {
  claim (result is not none) == (8 <= number <= 200)

  if number < 8 or Section.of(number) == :far { return none }
  @next_after(Section.far.last) else Section.far.first
}

// A section's moons that have a page, and the first three that don't, in order.
pub fn Notebook.contents(self, section: Section) -> List<MoonNumber> {
  var numbers = List<MoonNumber>(), unseen = 0
  for number in section.first..=section.last {
    has_page = @has_page(number)
    if not has_page { unseen += 1 }
    if has_page or unseen <= 3 { numbers.push(number) }
  }

  numbers
}
