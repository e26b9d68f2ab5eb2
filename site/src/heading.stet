// The market's name, and the count of rolls.
import locale
import ./art/ribbon { LabeledRibbon }
import ./findings
import ./prizes
import ./rules/game { Game }
import ./rules/layout { Layout }
import ./rules/tour { Town }
import ./rules/venue { Venue }
import ./travel

pub view Heading(venue: Venue, game: Game?, has_had_hint: Bool) {
  <title>"{title(venue)} · The Runaway Cheese"</title>
  <hgroup>
    <p>{caption(venue)}</p>
    <h2>{title(venue)}</h2>
  </hgroup>
  if game is some(played) {
    <dl class="tally">
      <div><dt>"Rolls"</dt><dd>{played.rolls.size}</dd></div>
      <div><dt>"Par"</dt><dd>{played.puzzle.par()}</dd></div>
    </dl>
    if has_had_hint {
      <strong class="helped">"A hint counts: bronze at best"</strong>
    }
  }
}

pub view DraftHeading(layout: Layout) {
  <title>"Build a market · The Runaway Cheese"</title>
  <hgroup>
    <p>{size_and_weather(layout)}</p>
    <h2>"Build a market"</h2>
  </hgroup>
  <div class="standing">
    if prizes.cabinet.best_at(:own(layout)) is some(rosette) {
      <LabeledRibbon class="prize" rosette={rosette}/>
    }
    if findings.par is some(par) {
      <dl class="tally"><div><dt>"Par"</dt><dd>{par}</dd></div></dl>
    }
    // Up here, the second half of a double click can't land on the game's Restart or Hint.
    <button
      class="primary"
      aria-disabled={findings.par is none}
      on.click={if findings.par is not none { travel.go_to(:own(layout)) }}
    >
      "Play"
    </button>
  </div>
}

fn size_and_weather(layout: Layout) -> Text {
  "{layout.span()} by {layout.span()}, {layout.weather.name}"
}

fn title(venue: Venue) -> Text {
  match venue {
    :town(town) => town.title
    :daily(date) => locale.date(date)
    :fresh(level, weather, _) => "{level.title} and {weather.name}"
    :own(_) => "A home-made market"
  }
}

fn caption(venue: Venue) -> Text {
  match venue {
    :town(town) => "Town {town.number()} of {Town.all.size}"
    :daily(_) => "Market of the day"
    :fresh(_, _, seed) => "Market no. {seed}"
    :own(layout) => size_and_weather(layout)
  }
}
