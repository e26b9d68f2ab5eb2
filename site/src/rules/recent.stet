// The markets whose half-played games are kept.
import json { Json }

const most_markets = 20

// These are venues' codes, and begin with the one where the cheese last rolled.
pub type Recent { markets: List<Text> = [] }
  claim @markets.size <= most_markets
  // allow(slow-guard): the claim above keeps the list to twenty.
  claim every later in 0..@markets.size {
    every earlier in 0..later { @markets[earlier] != @markets[later] }
  }

pub Recent is Json

pub fn Recent.new() -> Recent { Recent {} }

// Returns the market that this pushes out, if there's one.
pub fn Recent.note_roll(edit self, market: Str) -> Text? {
  spec others = (old @markets).filter(other => other != market)
  claim @markets.first() == market and @markets[1..] == others[..min(others.size, 19)]
  claim result == others.get(19)

  // No game is dropped while there's room for it, or while it's still listed.
  claim if result is some(dropped) { @markets.size == 20 and not @markets.has(dropped) }

  var markets = @markets.filter(other => other != market)
  markets.insert(0, market)
  dropped = if markets.size > most_markets { markets.pop() } else { none }
  @markets = markets
  dropped
}

// For a change that isn't a roll, which moves no market and pushes none out. Returns whether this
// one has a place.
pub fn Recent.admit(edit self, market: Str) -> Bool {
  claim result == @markets.has(market)
  claim result == ((old @markets).has(market) or old @markets.size < 20)
  claim @markets[..old @markets.size] == old @markets

  if @markets.has(market) { return true }
  if @markets.size == most_markets { return false }
  @markets.push(market)
  true
}
