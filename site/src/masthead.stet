// The page's title, and the buttons that aren't about one game.
import browser
import icons { Icon }
import router
import widgets/toasts
import ./dialog_pause
import ./help { HelpDialog }
import ./markets { MarketsDialog }
import ./noises

pub view Masthead() {
  var shows_markets = false
  var shows_help = false

  fn close_dialog() {
    @shows_markets = false
    @shows_help = false
    dialog_pause.begin()
  }

  <header class="masthead">
    <h1>"The Runaway Cheese"</h1>
    <button aria-label="How to play" on.click={@shows_help = true}>
      <Icon name={icons.circle_question_mark}/><span>"How to play"</span>
    </button>
    <button aria-label="More markets" on.click={@shows_markets = true}>
      <Icon name={icons.store}/><span>"More markets"</span>
    </button>
    <button
      aria-label="Copy a link to this market"
      data-tip="Copy a link to this market"
      on.click={copy_link()}
    >
      <Icon name={icons.link}/>
    </button>
    <button
      aria-label="Sound"
      aria-pressed={noises.is_on}
      data-tip="Sound"
      on.click={noises.toggle()}
    >
      <Icon name={if noises.is_on { icons.volume_2 } else { icons.volume_x }}/>
    </button>
  </header>
  if @shows_help { <HelpDialog on.close={close_dialog()}/> }
  if @shows_markets { <MarketsDialog on.close={close_dialog()}/> }
}

action copy_link() {
  restart if running

  // The screen follows the router's address, which the browser's can lag behind.
  if await Clipboard.write(window.origin + router.url) {
    toasts.show("Link copied. It opens this same market.", kind: :success)
  } else {
    toasts.show("This browser wouldn't copy it. The link is in the address bar.")
  }
}
