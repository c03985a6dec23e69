// The title, and the buttons that are always there.
import browser
import icons { Icon }
import widgets/toasts
import ../chimes
import ../game
import ../presses
import ../rules/expedition { name_of }
import ./atlas { Atlas }
import ./help { Help }

pub view Masthead() {
  var shows_atlas = false
  var shows_help = false

  fn close_dialog() {
    @shows_atlas = false
    @shows_help = false
    presses.start_half_second()
  }

  <header class="masthead">
    <h1>"Shadow of a " <em>"Tumbling"</em> " Moon"</h1>
    <nav>
      <button class="ghost small" on.click={@shows_help = true}>
        <Icon name={icons.info}/>"Help"
      </button>
      <button class="ghost small" on.click={@shows_atlas = true}>
        <Icon name={icons.book_open}/>"Atlas"
      </button>
      <button class="ghost small" on.click={await share()}><Icon name={icons.link}/>"Share"</button>
      <button
        class="ghost small icon"
        aria-label="Sound"
        aria-pressed={chimes.is_on}
        on.click={chimes.toggle()}
      >
        <Icon name={if chimes.is_on { icons.volume_2 } else { icons.volume_x }}/>
      </button>
    </nav>
  </header>
  if @shows_atlas { <Atlas on.close={close_dialog()}/> }
  if @shows_help { <Help on.close={close_dialog()}/> }
  <toasts.ToastList/>
}

fn share() {
  name = name_of(game.number)
  link = "{window.location.origin}{window.location.pathname}?moon={game.number}"
  boast = game.verdict.map(verdict => " I matched {verdict.match_percent}%.") else ""
  if await Clipboard.write("Can you chart {name} from its shadow?{boast} {link}") {
    toasts.show("A link to {name} has been copied.", kind: :success)
  } else {
    toasts.show("The link couldn't be copied. It's {link}", duration: 0s)
  }
}
