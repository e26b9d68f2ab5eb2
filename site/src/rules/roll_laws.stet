// What's proved of every roll. None of this runs: `roll` claims it. Each law compares the scene
// before the roll with one during or after it.
import ./grid { Direction, Square, max_span }
import ./roll { Roll }
import ./scene { Scene }

// Whether the cheese has to stop short of this square.
pub spec fn blocks(scene: Scene, square: Square, direction: Direction) -> Bool {
  not scene.market.is_open(square) or any shopper in scene.shoppers {
    shopper.square == square and (shopper.rest > 0 or scene.dive_side(shopper, direction) is none)
  }
}

// The cheese has gone straight, and through nothing that should have stopped it.
pub spec fn has_clear_lane(before: Scene, now: Scene, direction: Direction) -> Bool {
  distance = before.cheese.lead(now.cheese, direction)
  now.market == before.market
    and before.cheese.sees(now.cheese, direction, 0, max_span)
    and every square: Square {
      if before.cheese.sees(square, direction, 1, distance) {
        not blocks(before, square, direction)
      }
    }
}

// It stopped because it had to, and the roll names what it ran into.
pub spec fn has_true_stop(before: Scene, done: Roll) -> Bool {
  ahead = done.after.cheese.step(done.direction)
  blocks(before, ahead, done.direction)
    and (done.stop == :stall_or_wall) == not before.market.is_open(ahead)
    and (done.stop == :seated_shopper)
      == before.shoppers.any(it => it.square == ahead and it.rest > 0)
}

// Each shopper whose square the cheese has crossed has gone to the side that `dive_side` gives.
// Others move only across the lane, and only beside the part of it that the cheese has covered.
pub spec fn has_right_dives(before: Scene, now: Scene, direction: Direction) -> Bool {
  distance = before.cheese.lead(now.cheese, direction)
  reach = if before.market.weather == :dry { 1 } else { max_span }
  now.shoppers.size == before.shoppers.size and every i, shopper in before.shoppers {
    landing = now.shoppers[i].square
    now.shoppers[i].lean == shopper.lean
      and if before.cheese.sees(shopper.square, direction, 1, distance) {
        before.dive_side(shopper, direction) is some(side)
          and shopper.square.sees(landing, side, 1, reach)
      } else if 1 <= before.cheese.lead(shopper.square, direction) <= distance {
        shopper.square.lead(landing, direction) == 0
      } else {
        landing == shopper.square
      }
  }
}

// Those who stood in the lane, as far as the square `last`, now sit for two rolls. Everyone else
// who was seated has one roll less to wait, and the rest are still standing.
pub spec fn has_right_rests(before: Scene, now: Scene, direction: Direction, last: Square) -> Bool {
  distance = before.cheese.lead(last, direction)
  now.shoppers.size == before.shoppers.size and every i, shopper in before.shoppers {
    now.shoppers[i].rest
      == if shopper.rest > 0 {
        shopper.rest - 1
      } else if before.cheese.sees(shopper.square, direction, 1, distance) {
        2
      } else {
        0
      }
  }
}
