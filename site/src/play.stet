// The game that's being played, and what the player can do to it.
import extra/undo
import ./aim
import ./clip { Clip }
import ./hints
import ./prizes
import ./reel
import ./rules/game { Game }
import ./rules/grid { Direction }
import ./rules/puzzle { Puzzle }
import ./rules/rosettes { Rosette, award }
import ./travel

// It's none while a market is being generated.
pub var game: Game? = none
var history = undo.History<Game>.new()

// The last push, if it came to nothing.
pub var blocked: Direction? = none

pub live can_undo = @history.can_undo()

// It's none until the cheese has been seen to stop on the scale.
pub live rosette: Rosette? = if reel.is_playing { none } else { earned() }

fn earned() -> Rosette? { award(try @game, hints.has_helped) }

pub fn begin(take puzzle: Puzzle) { show(Game(puzzle)) }

pub fn leave() {
  @game = none
  @history.clear()
  reel.clear()
  hints.forget()
  aim.forget()
}

pub fn push(direction: Direction) {
  before = @game else return
  if before.is_won() { return }
  var after = before
  if after.push(direction) is some(roll) {
    @history.record(before)
    reel.add(Clip { before: before.scene(), roll })
    show(after)
    if earned() is some(won) and travel.venue is some(venue) { prizes.keep(venue, won) }
  } else {
    @blocked = direction
  }
}

pub fn take_back() {
  var earlier = @game else return
  if @history.undo(edit earlier) { cut_to(earlier) }
}

// This is a step like any other, so Undo brings the rolls back.
pub fn restart() {
  var fresh = @game else return
  @history.change(edit fresh, it => it.restart())
  cut_to(fresh)
}

pub fn ask_for_hint() {
  @blocked = none
  hints.ask(@game else return)
}

fn cut_to(take next: Game) {
  reel.clear()
  show(next)
}

fn show(take next: Game) {
  hints.follow(next)
  @game = next
  @blocked = none
}
