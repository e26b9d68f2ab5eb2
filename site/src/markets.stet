// The dialog that leads to markets beyond the tour.
import icons { Icon }
import locale
import widgets/dialog
import ./art/ribbon { LabeledRibbon }
import ./play
import ./prizes
import ./rules/layout { Layout, Making }
import ./rules/market { Weather }
import ./rules/venue { Level, Venue }
import ./travel

// This outlasts the dialog, so that the choice is remembered.
var weather = Weather.dry

pub view MarketsDialog(on.close) {
  <dialog.Dialog aria-label="More markets" on.close={on.close()}>
    <h2>"More markets"</h2>
    <DailyMarket on.choose={on.close()}/>
    <FreshMarkets on.choose={on.close()}/>
    <HomeMadeMarkets on.choose={on.close()}/>
    <footer><button on.click={on.close()}>"Close"</button></footer>
  </dialog.Dialog>
}

view DailyMarket(on.choose) {
  var today = locale.local_date(Clock.now())

  date = @today else return

  <button
    class="choice"
    on.click={
      travel.go_to(:daily(date))
      on.choose()
    }
  >
    <span>
      <strong>"Market of the day"</strong>
      <small>"{locale.date(date)}, the same for everyone"</small>
    </span>
    if prizes.cabinet.best_at(:daily(date)) is some(rosette) {
      <LabeledRibbon class="prize" rosette={rosette}/>
    }
  </button>
}

view FreshMarkets(on.choose) {
  <div class="fresh">
    <h3>"Or a fresh one"</h3>
    <div class="segmented" role="group" aria-label="Weather">
      <button aria-pressed={@weather == :dry} on.click={@weather = :dry}>
        <Icon name={icons.sun}/>"Dry"
      </button>
      <button aria-pressed={@weather == :rainy} on.click={@weather = :rainy}>
        <Icon name={icons.cloud_rain}/>"Rainy"
      </button>
    </div>
  </div>
  <div class="levels">
    for level in Level.all {
      <button
        class="choice"
        on.click={
          travel.go_to_fresh(level, @weather)
          on.choose()
        }
      >
        <span><strong>{level.title}</strong><small>"{level.par} rolls"</small></span>
      </button>
    }
  </div>
}

view HomeMadeMarkets(on.choose) {
  live making: Making? = play.game.map(game => Layout.made_from(game))

  fn build() {
    if play.game is some(game) { travel.go_to_builder(Layout.copy_of(game.puzzle)) }
    on.choose()
  }

  fn make() {
    if @making is some(:made(layout)) and travel.venue != :own(layout) {
      travel.go_to(:own(layout))
    }

    on.choose()
  }

  <div class="home-made">
    // There's nothing to copy while a market is being set up.
    <button class="build" disabled={play.game is none and travel.draft is none} on.click={build()}>
      <Icon name={icons.hammer}/>"Build a market"
    </button>
    <button class="build" disabled={@making is not some(:made(_))} on.click={make()}>
      <Icon name={icons.map_pin}/>"Make a market from here"
    </button>
  </div>
  if @making == :shopper_on_scale {
    <p>"A market can't start from here, since a shopper is on the scale."</p>
  }
}
