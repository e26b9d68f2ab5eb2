// What takes the place of the controls once the cheese is on the scale.
import icons { Icon }
import ./art/ribbon { Ribbon }
import ./noises
import ./play
import ./rules/rosettes { Rosette }
import ./rules/venue { Venue }
import ./travel

pub view WinPanel(venue: Venue, rosette: Rosette) {
  task celebrate { noises.make(:fanfare) }

  <div class="win-panel">
    <div class="prize"><Ribbon rosette={rosette}/></div>
    <div class="next">
      <h3>"{rosette.title} rosette"</h3>
      <button class="primary" autofocus on.click={travel.go_on_from(venue)}>
        {way_on(venue)}
        <Icon name={icons.arrow_right}/>
      </button>
      <button on.click={play.restart()}><Icon name={icons.rotate_ccw}/>"Play again"</button>
    </div>
  </div>
}

fn way_on(venue: Venue) -> Str {
  if venue is :own(_) { return "Edit this market" }
  if venue.next_town() is none { "A fresh market" } else { "Next town" }
}
