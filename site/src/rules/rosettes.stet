// The prizes, and the best that the player has won in each market.
import json { Json }
import ./game { Game }
import ./puzzle { last_scene, par_is_the_fewest }
import ./routes { needs_at_least }
import ./tour { Town }
import ./venue { Venue }

// These go from worst to best.
pub table Rosette | title: Str {
  bronze          | "Bronze"
  silver          | "Silver"
  gold            | "Gold"
}

Rosette is Json

pub fn Rosette.is_as_good_as(self, other: Rosette) -> Bool { Int(self) >= Int(other) }

// The rosette that a game has earned, which is none until the cheese is at rest on the scale.
pub fn award(game: Game, has_had_hint: Bool) -> Rosette? {
  spec is_won = last_scene(game.puzzle.start, game.rolls).cheese == game.puzzle.scale
  spec is_unbeatable = needs_at_least(game.puzzle.start, game.puzzle.scale, game.rolls.size)
  claim (result == :bronze) == (is_won and has_had_hint)

  // The judge says of a gold that it can't be done in fewer, and of a silver that it can.
  claim (result == :gold) == (is_won and not has_had_hint and is_unbeatable)
  claim (result == :silver) == (is_won and not has_had_hint and not is_unbeatable)

  if not game.is_won() { return none }
  proof par_is_the_fewest(game.puzzle, game.rolls)
  if has_had_hint { :bronze } else if game.rolls.size > game.puzzle.par() { :silver } else { :gold }
}

// The keys are venues' codes.
pub data Cabinet { best: Map<Text, Rosette> = Map() }

Cabinet is Json

// Reads a saved collection, without any entries that aren't rosettes. It's none if the text isn't a
// collection at all.
pub fn Cabinet.read(text: Str) -> Cabinet? {
  if json.try_decode<Cabinet>(text) is some(whole) { return whole }
  options = json.Options { allow_duplicates: true, keep_deeper_raw: true }
  document = json.parse_with(text, options) catch _ { return none }
  var cabinet = Cabinet {}
  for entry in try document.at("best").as_object() {
    rosette = Rosette.from_name(entry.value.as_text() else continue) else continue
    cabinet.add_by_code(entry.name, rosette)
  }

  cabinet
}

pub fn Cabinet.best_at(self, venue: Venue) -> Rosette? { @best.get(venue.code()) }

pub fn Cabinet.add(edit self, venue: Venue, rosette: Rosette) {
  claim @best_at(venue)
    == if old @best_at(venue) is some(had) { better(had, rosette) } else { rosette }

  // No other market gains a rosette, loses one or has it changed.
  claim every other: Text {
    other == venue.code() or @best.get(other) == (old @best).get(other)
  }

  // Playing again never loses a rosette, or swaps it for a worse one.
  claim every market, had in old @best { @best.get(market) is some(kept) and Int(kept) >= Int(had) }

  @add_by_code(venue.code(), rosette)
}

fn Cabinet.add_by_code(edit self, code: Str, rosette: Rosette) {
  if @best.get(code) is some(had) and had.is_as_good_as(rosette) { return }
  @best[code] = rosette
}

// This doesn't rely on the order of the table, as the code does.
spec fn better(one: Rosette, other: Rosette) -> Rosette {
  if one == :gold or other == :bronze { one } else { other }
}

pub fn Cabinet.first_unwon(self) -> Town? {
  Town.all.first_where(town => @best_at(:town(town)) is none)
}
