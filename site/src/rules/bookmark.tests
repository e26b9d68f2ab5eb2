import ./venue { Venue }

// Little Curd is won by right, up, left, and there's a wall to the left of its start.
fn resumed(route: [Direction]) -> Game? {
  Bookmark { route, has_had_hint: false }.resume(Venue.town(:curd).puzzle())
}

test "a bookmark is saved as its rolls and its hint" {
  game = resumed([:right, :up]) else panic("it was refused")
  bookmark = Bookmark.of(game, true) else panic("it isn't half played")
  expect json.encode(bookmark) == `{"route":["right","up"],"has_had_hint":true}`
}

test "a route that's empty, blocked, winning or goes on from the scale is no game to come back to" {
  expect resumed([]) is none and resumed([:left, :right]) is none
  expect resumed([:right, :right]) is none
  expect resumed([:right, :up, :left]) is none and resumed([:right, :up, :left, :down]) is none
}
