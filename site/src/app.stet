// The page: a market, and the panel beside it.
import site
import widgets/toasts
import widgets/tooltips
import ./art/cheese { Cheese }
import ./board { Board }
import ./commands
import ./controls { Controls }
import ./heading { DraftHeading, Heading }
import ./judge { DraftJudge, Judge }
import ./masthead { Masthead }
import ./plan { Plan }
import ./play
import ./rules/layout { Layout }
import ./tour_list { TourList }
import ./travel
import ./win_panel { WinPanel }
import ./workbench { Workbench }

const config = site.Config { base: "./" }

view Page() {
  <div class="page light" on.keydown={commands.press(event)}>
    <Masthead/>
    <main>
      if travel.draft is some(layout) { <Builder layout={layout}/> } else { <Playing/> }
      <TourList/>
    </main>
    <tooltips.Tooltips/>
    <toasts.ToastList/>
  </div>
}

view Playing() {
  <div class="stage">
    if play.game is some(game) { <Board game={game}/> } else { <SettingUp/> }
  </div>
  <section class="heading">
    if travel.venue is some(venue) {
      <Heading venue={venue} game={play.game} has_had_hint={play.has_had_hint}/>
    }
  </section>
  <section class="desk">
    if travel.venue is some(venue) and play.game is some(game) {
      <Judge venue={venue} game={game}/>
      if play.rosette is some(rosette) {
        <WinPanel venue={venue} rosette={rosette}/>
      } else {
        <Controls game={game}/>
      }
    }
  </section>
}

view Builder(layout: Layout) {
  <div class="stage"><Plan layout={layout}/></div>
  <section class="heading"><DraftHeading layout={layout}/></section>
  <section class="desk">
    <DraftJudge/>
    <Workbench layout={layout}/>
  </section>
}

view SettingUp() {
  <div class="setting-up">
    <svg viewBox="-50 -50 100 100" aria-hidden="true"><Cheese is_excited={true}/></svg>
    <p role="status">"Setting up the stalls…"</p>
  </div>
}
