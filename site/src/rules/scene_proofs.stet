// The lemmas behind scene.stet's claims. None of this runs.
part of scene

// The room on one side of a square depends only on who is on that line.
pub proof fn same_room(one: Scene, other: Scene, from: Square, side: Direction, reach: Int) {
  require one.shoppers.size == other.shoppers.size
  require every i, shopper in one.shoppers {
    shopper.square == other.shoppers[i].square
      or not (from.is_in_line(shopper.square, side)
        or from.is_in_line(other.shoppers[i].square, side))
  }

  claim one.count_free(from, side, reach) == other.count_free(from, side, reach)

  if reach > 0 { same_room(one, other, from, side, reach - 1) }
}

pub proof fn room_grows(scene: Scene, from: Square, side: Direction, near: Int, far: Int) {
  require near <= far
  claim scene.count_free(from, side, near) <= scene.count_free(from, side, far)
  claim scene.count_free(from, side, far) - scene.count_free(from, side, near) <= far - near
  decreases far - near

  if near < far { room_grows(scene, from, side, near, far - 1) }
}

// A diver has got from `from` to `to`, and has used up one free square for each step. This says
// how many are left, in all and short of each shopper, since that decides whom the next step bumps.
spec fn has_slid(before: Scene, now: Scene, from: Square, to: Square, side: Direction) -> Bool {
  length = from.lead(to, side)
  before.market.is_open(from)
    and now.market.is_open(to)
    and are_bumped(before, now, from, side, length)
    and now.free_squares(to, side) == before.free_squares(from, side) - length
    and every i, shopper in before.shoppers {
      if from.sees(shopper.square, side, 0, max_span) {
        to.sees(now.shoppers[i].square, side, 0, max_span)
          and now.count_free(to, side, to.lead(now.shoppers[i].square, side))
            == max(before.count_free(from, side, from.lead(shopper.square, side)) - length, 0)
      }
    }
}

proof fn slides_add_up(
  first: Scene,
  midway: Scene,
  last: Scene,
  from: Square,
  here: Square,
  side: Direction,
) {
  require from.sees(here, side, 1, max_span) and has_slid(first, midway, from, here, side)
  require has_slid(midway, last, here, here.step(side), side)
  claim has_slid(first, last, from, here.step(side), side)
}

// Everyone from `from` up to the nearest free square, which is `gap` away, has moved on by one.
spec fn has_closed_gap(
  before: Scene,
  after: Scene,
  from: Square,
  side: Direction,
  gap: Int,
) -> Bool {
  after.market == before.market
    and before.market.is_open(from)
    and 1 <= gap <= before.market.open_run(from, side)
    and before.count_free(from, side, gap - 1) == 0
    and not before.shoppers.any(it => from.sees(it.square, side, gap, gap))
    and after.shoppers.size == before.shoppers.size
    and every i, shopper in before.shoppers {
      distance = if from.sees(shopper.square, side, 0, gap) { 1 } else { 0 }
      after.shoppers[i].lean == shopper.lean
        and after.shoppers[i].rest == shopper.rest
        and shopper.square.sees(after.shoppers[i].square, side, distance, distance)
    }
}

proof fn closing_a_gap_is_a_slide(
  before: Scene,
  after: Scene,
  from: Square,
  side: Direction,
  gap: Int,
) {
  require has_closed_gap(before, after, from, side, gap)
  claim has_slid(before, after, from, from.step(side), side)

  to = from.step(side)
  run = before.market.open_run(from, side)
  one_less_free(before, after, from, side, gap, run - 1)
  prove every reach in 0..=max_span + 1 {
    (before.count_free(from, side, reach) == 0) == (reach < gap)
  } by {
    if reach < gap { room_grows(before, from, side, reach, gap - 1) }
  }

  prove every reach in 0..=max_span {
    after.count_free(to, side, reach) == max(before.count_free(from, side, reach + 1) - 1, 0)
  } by {
    one_less_free(before, after, from, side, gap, reach)
  }
}

proof fn one_less_free(
  before: Scene,
  after: Scene,
  from: Square,
  side: Direction,
  gap: Int,
  reach: Int,
) {
  require has_closed_gap(before, after, from, side, gap) and 0 <= reach <= max_span

  spec to = from.step(side)
  claim after.count_free(to, side, reach) == max(before.count_free(from, side, reach + 1) - 1, 0)

  if reach > 0 {
    one_less_free(before, after, from, side, gap, reach - 1)
    if reach < gap {
      room_grows(before, from, side, reach, gap - 1)
    } else {
      room_grows(before, from, side, gap, reach)
    }
  }
}
