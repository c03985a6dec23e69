// The moons that have been begun, and a few that haven't. Only a revealed one shows its shape.
import widgets/dialog
import ../game
import ../rules/catalog { Section }
import ../rules/expedition { name_of }
import ../rules/fieldwork { Fieldwork, survey_of }
import ./dialog_heading { DialogHeading }
import ./result { Stars }

pub view Atlas(on.close) {
  live set_aside = game.notebook.set_aside.size

  <dialog.Dialog aria-label="Atlas" class="broad" on.close={on.close()}>
    <DialogHeading title="Your atlas" on.close={on.close()}/>
    <p class="muted">"{progress(:near)} moons charted. Later ones allow fewer telescopes."</p>
    if @set_aside > 0 {
      <p class="muted">
        "Your work on {@set_aside.with_noun("moon", "moons")} couldn't be read, and has been set aside."
      </p>
    }
    <Plates section={:near} on.choose={on.close()}/>
    <section class="far" aria-label="Far moons">
      <h3>"Far moons"</h3>
      <p class="muted">
        "{progress(:far)} far moons charted. Their tracks are in doubt, and their nights are cloudy."
      </p>
      <Plates section={:far} on.choose={on.close()}/>
    </section>
  </dialog.Dialog>
}

fn progress(section: Section) -> Text {
  pages = game.notebook.pages.filter(page => Section.of(page.number) == section)
  "{pages.count(page => page.phase() == :revealed)} of {section.size()}"
}

view Plates(section: Section, on.choose) {
  <ul class="atlas">
    for number in game.notebook.contents(section) {
      <li>
        <a
          href="?moon={number}"
          aria-current={if number == game.number { "page" }}
          on.click={on.choose()}
        >
          <Plate work={game.notebook.page(number)}/>
        </a>
      </li>
    }
  </ul>
}

view Plate(work: Fieldwork) {
  if work.verdict() is some(verdict) {
    <Silhouette work={work}/>
    <b>{name_of(work.number)}</b>
    <small>"{verdict.match_percent}% " <Stars count={verdict.stars()}/></small>
  } else {
    <span class="unknown" aria-hidden="true">"?"</span>
    <b>{name_of(work.number)}</b>
    <small>
      if work.watched.is_empty() {
        "Unseen"
      } else {
        "{work.watched.size.with_noun("night", "nights")} in"
      }
    </small>
  }
}

view Silhouette(work: Fieldwork) {
  live survey = survey_of(work.number, work.watched)

  <svg viewBox="-40000 -40000 80000 80000" aria-hidden="true">
    for i, ring in @survey.moon.outline.turned(@survey.present_angle()).rings key i {
      <polygon points={ring.map(corner => "{corner.x},{-corner.y}").join(" ")}/>
    }
  </svg>
}
