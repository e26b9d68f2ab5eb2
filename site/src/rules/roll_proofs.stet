// The lemmas behind roll.stet's claims. None of this runs.
part of roll

// A dive depends only on who is level with the diver, and earlier dives haven't moved any of them.
// So its effect can be told from the scene before the roll.
proof fn dive_lands_right(
  before: Scene,
  midway: Scene,
  now: Scene,
  direction: Direction,
  index: Int,
  side: Direction,
) {
  require 0 <= index < before.shoppers.size

  spec from = before.shoppers[index].square

  require midway.market == before.market and midway.shoppers.size == before.shoppers.size
  require before.cheese.is_in_line(from, direction)
  require before.dive_side(before.shoppers[index], direction) == side
  require every i, shopper in before.shoppers {
    shopper.square == midway.shoppers[i].square
      or not (from.is_in_line(shopper.square, side)
        or from.is_in_line(midway.shoppers[i].square, side))
  }

  require are_bumped(midway, now, from, side, midway.dive_length(from, side))

  claim every i, shopper in before.shoppers {
    if from.lead(shopper.square, direction) == 0 {
      laws.is_right_landing(before, direction, shopper.square, now.shoppers[i].square)
    }
  }

  same_room(before, midway, from, side, before.market.open_run(from, side))
  prove every i, shopper in before.shoppers {
    if from.lead(shopper.square, direction) == 0 {
      laws.is_right_landing(before, direction, shopper.square, now.shoppers[i].square)
    }
  } by {
    same_room(before, midway, from, side, from.lead(shopper.square, side))
    prove laws.diver_level_with(before, direction, shopper.square) == before.shoppers[index]
  }
}

proof fn nobody_dives(before: Scene, direction: Direction, empty: Square) {
  require before.cheese.is_in_line(empty, direction) and not before.is_taken(empty)
  claim every shopper in before.shoppers {
    if empty.lead(shopper.square, direction) == 0 {
      laws.is_right_landing(before, direction, shopper.square, shopper.square)
    }
  }
}

proof fn bump_stays_clear(scene: Scene, from: Square, side: Direction, index: Int) {
  require 0 <= index < scene.shoppers.size
  require scene.market.is_open(from) and scene.free_squares(from, side) > 0

  spec square = scene.shoppers[index].square
  claim scene.bump(from, side, scene.dive_length(from, side), square)
    <= scene.market.open_run(square, side)

  (steps, run) = (from.lead(square, side), scene.market.open_run(from, side))
  if from.sees(square, side, 0, run) { room_grows(scene, from, side, steps, run) }
}

proof fn bumps_keep_order(scene: Scene, from: Square, side: Direction, near: Int, far: Int) {
  require 0 <= near < scene.shoppers.size and 0 <= far < scene.shoppers.size

  spec behind = scene.shoppers[near].square
  spec ahead = scene.shoppers[far].square

  require scene.market.is_open(from) and behind.sees(ahead, side, 1, max_span)

  spec length = scene.dive_length(from, side)
  claim scene.bump(from, side, length, behind)
    < behind.lead(ahead, side) + scene.bump(from, side, length, ahead)

  if from.sees(behind, side, 0, max_span) {
    steps = from.lead(ahead, side)
    room_grows(scene, from, side, from.lead(behind, side), steps - 1)
    prove scene.count_free(from, side, steps) == scene.count_free(from, side, steps - 1)
  }
}
