// What's proved of every roll. None of this runs: `roll` claims it. Each law compares the scene
// before the roll with one during or after it.
import ./grid { Direction, Square, max_span }
import ./roll { Roll }
import ./scene { Scene, Shopper }

// Whether the cheese has to stop short of this square.
pub spec fn blocks(scene: Scene, square: Square, direction: Direction) -> Bool {
  not scene.market.is_open(square) or any shopper in scene.shoppers {
    shopper.square == square and (shopper.rest > 0 or scene.dive_side(shopper, direction) is none)
  }
}

// The cheese has gone straight, and through nothing that should have stopped it.
pub spec fn has_clear_lane(before: Scene, now: Scene, direction: Direction) -> Bool {
  distance = before.cheese.lead(now.cheese, direction)
  now.market == before.market
    and before.cheese.sees(now.cheese, direction, 0, max_span)
    and every square: Square {
      if before.cheese.sees(square, direction, 1, distance) {
        not blocks(before, square, direction)
      }
    }
}

// It stopped because it had to, and the roll names what it ran into.
pub spec fn has_true_stop(before: Scene, done: Roll) -> Bool {
  ahead = done.after.cheese.step(done.direction)
  blocks(before, ahead, done.direction)
    and (done.stop == :stall_or_wall) == not before.market.is_open(ahead)
    and (done.stop == :seated_shopper)
      == before.shoppers.any(it => it.square == ahead and it.rest > 0)
}

// Where everyone is. Only those who are in or beside the part of the lane that the cheese has
// covered can have moved, and each of them is just where `is_right_landing` says.
pub spec fn has_right_dives(before: Scene, now: Scene, direction: Direction) -> Bool {
  distance = before.cheese.lead(now.cheese, direction)
  now.shoppers.size == before.shoppers.size and every i, shopper in before.shoppers {
    landing = now.shoppers[i].square
    now.shoppers[i].lean == shopper.lean
      and if 1 <= before.cheese.lead(shopper.square, direction) <= distance {
        shopper.square.lead(landing, direction) == 0
          and is_right_landing(before, direction, shopper.square, landing)
      } else {
        landing == shopper.square
      }
  }
}

// Where whoever was on `square` is, once the cheese has drawn level with it. If somebody stood in
// the lane there, they've dived to the side that `dive_side` gives, and `bump` says how far that
// has moved them and anyone else. Otherwise nobody there has moved.
pub spec fn is_right_landing(
  before: Scene,
  direction: Direction,
  square: Square,
  landing: Square,
) -> Bool {
  opaque

  diver = diver_level_with(before, direction, square) else return landing == square
  side = before.dive_side(diver, direction) else return false
  distance = before.bump(diver.square, side, before.dive_length(diver.square, side), square)
  square.sees(landing, side, distance, distance)
}

// The shopper in the lane who's as far along it as this square is.
pub spec fn diver_level_with(before: Scene, direction: Direction, square: Square) -> Shopper? {
  before.shoppers.first_where(it => {
    before.cheese.is_in_line(it.square, direction) and it.square.lead(square, direction) == 0
  })
}

// Those who stood in the lane, as far as the square `last`, now sit for two rolls. Everyone else
// who was seated has one roll less to wait, and the rest are still standing.
pub spec fn has_right_rests(before: Scene, now: Scene, direction: Direction, last: Square) -> Bool {
  distance = before.cheese.lead(last, direction)
  now.shoppers.size == before.shoppers.size and every i, shopper in before.shoppers {
    now.shoppers[i].rest
      == if shopper.rest > 0 {
        shopper.rest - 1
      } else if before.cheese.sees(shopper.square, direction, 1, distance) {
        2
      } else {
        0
      }
  }
}
