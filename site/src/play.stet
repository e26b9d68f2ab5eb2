// The game that's being played, and what the player can do to it.
import extra/undo
import ./rules/game { Game }
import ./rules/generator { Recipe, generate }
import ./rules/grid { Direction }

pub var game: Game? =
  Game(generate(Recipe { span: 5, stalls: 3, shoppers: 2, par: 3, stops: 1, weather: :dry }, 1))

var history = undo.History<Game>.new()

// The last push, if it came to nothing.
pub var blocked: Direction? = none

pub live can_undo = @history.can_undo()

pub fn push(direction: Direction) {
  before = @game else return
  if before.is_won() { return }
  var after = before
  if not after.push(direction) {
    @blocked = direction
    return
  }

  @history.record(before)
  show(after)
}

pub fn take_back() {
  var earlier = @game else return
  if @history.undo(edit earlier) { show(earlier) }
}

// This is a step like any other, so Undo brings the rolls back.
pub fn restart() {
  var fresh = @game else return
  @history.change(edit fresh, it => it.restart())
  show(fresh)
}

fn show(take next: Game) {
  @game = next
  @blocked = none
}
