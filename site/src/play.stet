// The game that's being played, and what the player can do to it.
import extra/undo
import ./aim
import ./clip { Clip }
import ./hints
import ./prizes
import ./reel
import ./rules/game { Game }
import ./rules/grid { Direction }
import ./rules/puzzle { Puzzle }
import ./rules/rosettes { Rosette, award }
import ./travel

// The rosette is settled by the winning roll, so that a later hint can't change it.
data Attempt { game: Game, rosette: Rosette? = none }

// It's none while a market is being generated.
var attempt: Attempt? = none
var history = undo.History<Attempt>.new()

pub live game: Game? = @attempt?.game

// The last push, if it came to nothing.
pub var blocked: Direction? = none

pub live can_undo = @history.can_undo()

// It's none until the cheese has been seen to stop on the scale.
pub live rosette: Rosette? = if reel.is_playing { none } else { @attempt?.rosette }

pub fn begin(take puzzle: Puzzle) { show(Attempt { game: Game(puzzle) }) }

pub fn leave() {
  @attempt = none
  @history.clear()
  reel.clear()
  hints.forget()
  aim.forget()
}

pub fn push(direction: Direction) {
  before = @attempt else return
  if before.game.is_won() { return }
  var after = before.game
  if after.push(direction) is some(roll) {
    @history.record(before)
    reel.add(Clip { before: before.game.scene(), roll })
    earned = award(after, hints.has_helped)
    show(Attempt { game: after, rosette: earned })
    if earned is some(won) and travel.venue is some(venue) { prizes.keep(venue, won) }
  } else {
    @blocked = direction
  }
}

pub fn take_back() {
  var earlier = @attempt else return
  if @history.undo(edit earlier) { cut_to(earlier) }
}

// This is a step like any other, so Undo brings the rolls back.
pub fn restart() {
  var fresh = @attempt else return
  @history.change(edit fresh, it => {
    it.game.restart()
    it.rosette = none
  })

  cut_to(fresh)
}

pub fn ask_for_hint() { hints.ask(@game else return) }

pub fn forget_blocked() { @blocked = none }

fn cut_to(take next: Attempt) {
  reel.clear()
  show(next)
}

fn show(take next: Attempt) {
  hints.follow(next.game)
  @attempt = next
  @blocked = none
}
