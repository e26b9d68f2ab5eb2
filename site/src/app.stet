// The page: a market, and the panel beside it.
import site
import widgets/toasts
import widgets/tooltips
import ./art/cheese { Cheese }
import ./board { Board }
import ./commands
import ./controls { Controls }
import ./heading { Heading }
import ./judge { Judge }
import ./masthead { Masthead }
import ./play
import ./tour_list { TourList }
import ./travel
import ./verdict { Verdict }

const config = site.Config { base: "./" }

view Page() {
  <div class="page light" on.keydown={commands.press(event)}>
    <Masthead/>
    <main>
      <div class="stage">
        if play.game is some(game) { <Board game={game}/> } else { <SettingUp/> }
      </div>
      <section class="heading">
        if travel.venue is some(venue) {
          <Heading venue={venue} game={play.game} has_had_hint={play.has_had_hint}/>
        }
      </section>
      <section class="desk">
        if travel.venue is some(venue) and play.game is some(game) {
          <Judge venue={venue} game={game}/>
          if play.rosette is some(rosette) {
            <Verdict venue={venue} rosette={rosette}/>
          } else {
            <Controls game={game}/>
          }
        }
      </section>
      <TourList/>
    </main>
    <tooltips.Tooltips/>
    <toasts.ToastList/>
  </div>
}

view SettingUp() {
  <div class="setting-up">
    <svg viewBox="-50 -50 100 100" aria-hidden="true"><Cheese is_excited={true}/></svg>
    <p role="status">"Setting up the stalls…"</p>
  </div>
}
