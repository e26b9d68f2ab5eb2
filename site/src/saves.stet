// The half-played games, which the browser keeps. Each has a key of its own, so that damage to one,
// or another tab's save, can't touch the rest.
import json
import ./rules/bookmark { Bookmark }
import ./rules/venue { Venue }

pub fn recall(venue: Venue) -> Bookmark? {
  json.try_decode<Bookmark>(try Storage.get(:local, key_for(venue.code())))
}

pub fn keep(venue: Venue, bookmark: Bookmark?) {
  key = key_for(venue.code())
  is_kept = bookmark is some(latest) and Storage.set(:local, key, json.encode(latest))

  // If storage is full, an earlier save mustn't pass for the game that was left.
  if not is_kept { _ = Storage.set(:local, key, none) }
}

fn key_for(market: Str) -> Text { "runaway-cheese.game.{market}" }
