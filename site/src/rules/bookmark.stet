// What's kept of a half-played game. It has no positions, which are worked out again by the rules.
import json { Json }
import ./game { Game }
import ./grid { Direction }
import ./puzzle { Puzzle }

pub data Bookmark { route: List<Direction>, has_had_hint: Bool }

Bookmark is Json { is_saved = true }

// It's none for a game that's won or at its start, which leaves nothing to come back to.
pub fn Bookmark.of(game: Game, has_had_hint: Bool) -> Bookmark? {
  claim (result is none) == (game.rolls.is_empty() or game.is_won())
  claim if result is some(bookmark) {
    bookmark.records(game) and bookmark.has_had_hint == has_had_hint
  }

  if game.rolls.is_empty() or game.is_won() { return none }
  Bookmark { route: game.rolls.map(done => done.direction), has_had_hint }
}

// It's none unless the rules allow every roll, and they leave the game half played.
pub fn Bookmark.resume(self, puzzle: Puzzle) -> Game? {
  claim if result is some(game) {
    game.puzzle == puzzle and @records(game) and not game.rolls.is_empty() and not game.is_won()
  }

  // Any half-played game comes back from its bookmark just as it was.
  claim every left: Game {
    if left.puzzle == puzzle
        and @records(left)
        and not left.rolls.is_empty()
        and not left.is_won() {
      result == left
    }
  }

  var game = Game(puzzle)
  for at, direction in @route {
    invariant every left: Game {
      if left.puzzle == puzzle and @records(left) { game.rolls == left.rolls[..at] }
    }

    _ = try game.push(direction)
  }

  if game.rolls.is_empty() or game.is_won() { none } else { game }
}

spec fn Bookmark.records(self, game: Game) -> Bool {
  @route.size == game.rolls.size and every i, done in game.rolls { @route[i] == done.direction }
}
