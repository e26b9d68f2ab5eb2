// The prizes, and the best that the player has won in each market.
import json { Json }
import ./tour { Town }
import ./venue { Venue }

// These go from worst to best.
pub table Rosette | title: Str {
  bronze          | "Bronze"
  silver          | "Silver"
  gold            | "Gold"
}

Rosette is Json

pub fn award(rolls: Int, par: Int, has_had_hint: Bool) -> Rosette {
  if has_had_hint { :bronze } else if rolls > par { :silver } else { :gold }
}

// The keys are venues' codes.
pub data Cabinet { best: Map<Text, Rosette> = Map() }

Cabinet is Json

pub fn Cabinet.best_at(self, venue: Venue) -> Rosette? { @best.get(venue.code()) }

pub fn Cabinet.add(edit self, code: Str, rosette: Rosette) {
  claim @best.get(code) is some(kept) and Int(kept) >= Int(rosette)

  // Playing again never loses a rosette, or swaps it for a worse one.
  claim every market, had in old @best { @best.get(market) is some(kept) and Int(kept) >= Int(had) }

  if @best.get(code) is some(had) and Int(had) >= Int(rosette) { return }
  @best[code] = rosette
}

pub fn Cabinet.first_unwon(self) -> Town? {
  Town.all.first_where(town => @best_at(:town(town)) is none)
}
