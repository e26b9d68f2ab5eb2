// The judge's advice on the scene that's showing.
import ./background
import ./play
import ./rules/advice { Advice, advise, glance_patience, hint_patience }
import ./rules/game { Game }
import ./rules/grid { Direction }

pub var advice: Advice? = none

pub live direction: Direction? = if @advice is some(:roll(way, _)) { way } else { none }

pub action ask(game: Game) {
  restart if running

  if game.is_won() { return }
  give(:thinking)
  give(await consult(game, hint_patience))
  if @direction is not none { play.count_hint() }
}

// Once par has been used up, a player who can no longer win is told so, and it costs them nothing.
action glance(game: Game) {
  restart if running

  if game.is_won() or game.rolls.size < game.puzzle.par() { return }
  found = await consult(game, glance_patience)
  if found == :dead_end { give(found) }
}

// New advice takes the place of any complaint about a blocked push, which would hide it.
fn give(latest: Advice) {
  @advice = latest
  play.forget_blocked()
}

// Call this whenever the scene changes, since advice on the old one would be wrong.
pub fn follow(game: Game) {
  ask.stop()
  @advice = none
  glance(game)
}

pub fn forget() {
  ask.stop()
  glance.stop()
  @advice = none
}

fn consult(game: Game, patience: Int) -> Advice {
  (scene, scale) = (game.scene(), game.puzzle.scale)
  await background.run(() => advise(scene, scale, patience))
}
