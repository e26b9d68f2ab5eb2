// The half-played games, which the browser keeps. Each has a key of its own, so that damage to one,
// or another tab's save, can't touch the rest.
import json
import storage
import ./rules/bookmark { Bookmark }
import ./rules/recent { Recent }
import ./rules/venue { Venue }

// A notice at every roll would cover a phone's buttons.
live recent = storage.slot("runaway-cheese.recent", Recent(), shows_notice: false)

pub fn recall(venue: Venue) -> Bookmark? {
  json.try_decode<Bookmark>(try Storage.get(:local, key_for(venue.code())))
}

// Call this at each roll, before `keep`.
pub fn note_roll(venue: Venue) {
  market = venue.code()
  if @recent.change(it => it.note_roll(market)) is some(oldest) { drop_game(oldest) }
}

pub fn keep(venue: Venue, bookmark: Bookmark?) {
  market = venue.code()
  is_kept = bookmark is some(latest)
    and @recent.change(it => it.admit(market))
    and Storage.set(:local, key_for(market), json.encode(latest))

  // If storage is full, an earlier save mustn't pass for the game that was left.
  if not is_kept { drop_game(market) }
}

fn drop_game(market: Str) { _ = Storage.set(:local, key_for(market), none) }

fn key_for(market: Str) -> Text { "runaway-cheese.game.{market}" }
