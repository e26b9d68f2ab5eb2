// The game that's being played, and what the player can do to it.
import extra/undo
import ./clip { Clip }
import ./hints
import ./pointer
import ./prizes
import ./reel
import ./rules/bookmark { Bookmark }
import ./rules/game { Game }
import ./rules/grid { Direction }
import ./rules/puzzle { Puzzle }
import ./rules/rosettes { Rosette, award }
import ./rules/venue { Venue }
import ./saves

// The rosette is settled by the winning roll, so that a later hint can't change it.
data Attempt { venue: Venue, game: Game, rosette: Rosette? = none }

// It's none while a market is being generated.
var attempt: Attempt? = none
var history = undo.History<Attempt>.new()

pub live game: Game? = @attempt?.game

// Restart leaves this as it is, or one could learn the way from hints and then claim gold.
pub var has_had_hint = false

// The last push, if it came to nothing.
pub var blocked: Direction? = none

pub live can_undo = @history.can_undo() or (@game is some(played) and not played.rolls.is_empty())

// It's none until the cheese has been seen to stop on the scale.
pub live rosette: Rosette? = if reel.is_playing { none } else { @attempt?.rosette }

// This is the only time that a kept game is read, so another tab's play can't move this one.
pub fn begin(venue: Venue, take puzzle: Puzzle) {
  if saves.recall(venue) is some(bookmark) and bookmark.resume(puzzle) is some(resumed) {
    @has_had_hint = bookmark.has_had_hint
    show(Attempt { venue, game: resumed })
  } else {
    show(Attempt { venue, game: Game(puzzle) })
  }
}

pub fn leave() {
  @attempt = none
  @has_had_hint = false
  @history.clear()
  reel.clear()
  hints.forget()
  pointer.forget()
}

// Drops the open game for the one that's kept, as a reload would.
pub fn reopen() {
  stale = @attempt else return
  leave()
  begin(stale.venue, stale.game.puzzle)
}

pub fn push(direction: Direction) {
  before = @attempt else return
  if before.game.is_won() { return }
  var after = before.game
  if after.push(direction) is some(roll) {
    @history.record(before)
    reel.add(Clip { before: before.game.scene(), roll })
    earned = award(after, @has_had_hint)
    show(Attempt { venue: before.venue, game: after, rosette: earned })
    saves.note_roll(before.venue)
    save()
    if earned is some(won) { prizes.keep(before.venue, won) }
  } else {
    @blocked = direction
  }
}

pub fn take_back() {
  if not @can_undo { return }
  var earlier = @attempt else return

  // The history only goes back as far as this visit, but the game has all of its rolls.
  if not @history.undo(edit earlier) {
    earlier.game.take_back()
    earlier.rosette = none
  }

  cut_to(earlier)
}

// This is a step like any other, so Undo brings the rolls back.
pub fn restart() {
  var fresh = @attempt else return
  @history.change(edit fresh, it => {
    it.game.restart()
    it.rosette = none
  })

  cut_to(fresh)
}

pub fn ask_for_hint() { hints.ask(@game else return) }

pub fn count_hint() {
  if @has_had_hint { return }
  @has_had_hint = true
  save()
}

pub fn forget_blocked() { @blocked = none }

fn cut_to(take next: Attempt) {
  is_change = @attempt != next
  reel.clear()
  show(next)
  if is_change { save() }
}

// Call this only for a real change, since it replaces whatever another tab has kept.
fn save() {
  now = @attempt else return
  saves.keep(now.venue, Bookmark.of(now.game, @has_had_hint))
}

fn show(take next: Attempt) {
  hints.follow(next.game)
  @attempt = next
  @blocked = none
}
