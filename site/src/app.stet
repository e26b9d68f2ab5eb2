// The page: a market, and the panel beside it.
import ./board { Board }
import ./commands
import ./controls { Controls }
import ./play
import ./rules/game { Game }

view Page() {
  <div class="page light" on.keydown={commands.press(event)}>
    <header class="masthead">
      <h1>"The Runaway Cheese"</h1>
    </header>
    <main>
      if play.game is some(game) {
        <div class="stage"><Board game={game}/></div>
        <section class="heading"><Tally game={game}/></section>
        <section class="desk"><Controls game={game}/></section>
      }
    </main>
  </div>
}

view Tally(game: Game) {
  <dl class="tally">
    <div><dt>"Rolls"</dt><dd>{game.rolls.size}</dd></div>
    <div><dt>"Par"</dt><dd>{game.puzzle.par()}</dd></div>
  </dl>
}
