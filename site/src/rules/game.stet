// One attempt at a puzzle.
import ./grid { Direction }
import ./puzzle { Puzzle, is_played_from, last_scene }
import ./roll { Roll, roll }
import ./scene { Scene }

pub type Game { pub readonly puzzle: Puzzle, pub readonly rolls: List<Roll> }
  // So every scene in a game comes from the puzzle's start, by the rules.
  claim is_played_from(@puzzle.start, @rolls)
  // Once the cheese is on the scale, it stays there.
  claim every i in 1..@rolls.size { @rolls[i - 1].after.cheese != @puzzle.scale }

pub fn Game.new(take puzzle: Puzzle) -> Game {
  claim result.rolls.is_empty() and not result.is_won()

  Game { puzzle, rolls: [] }
}

pub fn Game.scene(self) -> Scene { last_scene(@puzzle.start, @rolls) }

// The scene that the latest roll began from.
pub fn Game.previous_scene(self) -> Scene {
  last_scene(@puzzle.start, @rolls[..max(@rolls.size - 1, 0)])
}

pub fn Game.is_won(self) -> Bool { @scene().cheese == @puzzle.scale }

// What a push would do. It's none if the way is blocked, or the cheese is already on the scale.
pub fn Game.try_out(self, direction: Direction) -> Roll? {
  if @is_won() { none } else { roll(@scene(), direction) }
}

// Returns none, and changes nothing, if the cheese can't roll that way.
pub fn Game.push(edit self, direction: Direction) -> Roll? {
  claim result == if old @is_won() { none } else { roll(old @scene(), direction) }
  claim @puzzle == old @puzzle
  claim if result is some(done) { @rolls == old @rolls + [done] } else { @rolls == old @rolls }

  done = try @try_out(direction)
  @rolls.push(done)
  done
}

pub fn Game.take_back(edit self) {
  require not @rolls.is_empty()
  claim @puzzle == old @puzzle and @rolls == (old @rolls)[..old @rolls.size - 1]
  claim not @is_won()

  _ = @rolls.pop()
}

pub fn Game.restart(edit self) { @rolls.clear() }
