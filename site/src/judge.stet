// The judge, who comments on the game.
import ./art/judge { Portrait }
import ./building
import ./findings
import ./hints
import ./play
import ./prizes
import ./remarks { Remark }
import ./rules/game { Game }
import ./rules/venue { Venue }

pub view Judge(venue: Venue, game: Game) {
  <Speaker remark={choose_remark(venue, game)}/>
}

pub view DraftJudge() {
  <Speaker remark={remarks.on_draft(findings.report, building.refusal, building.picked)}/>
}

view Speaker(remark: Remark) {
  <div class="judge">
    <div class="portrait"><Portrait mood={remark.mood}/></div>
    <p class="speech" role="status">{remark.words}</p>
  </div>
}

fn choose_remark(venue: Venue, game: Game) -> Remark {
  if play.rosette is some(rosette) {
    return remarks.on_win(game, rosette, prizes.is_saved(venue, rosette))
  }

  if play.blocked is some(direction) { return remarks.on_blocked(direction) }
  if hints.advice is some(advice) { return remarks.on_advice(advice) }
  remarks.on_game(venue, game)
}
