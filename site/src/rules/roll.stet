// One roll of the cheese.
import ./grid { Direction, Square, max_span }
import ./roll_laws as laws
import ./scene { Scene, are_bumped, room_grows, same_room }

part roll_proofs

// What the cheese ran into. A shopper who's wedged in, with nowhere to dive, sits down on the spot.
pub type Stop = stall_or_wall | seated_shopper | wedged_shopper

pub data Roll { direction: Direction, after: Scene, stop: Stop }

// Whether this roll makes a shopper sit down who was standing before it.
pub fn Roll.fells(self, before: Scene, index: Int) -> Bool {
  @after.shoppers[index].is_seated() and not before.shoppers[index].is_seated()
}

// Returns none if the cheese can't move even one square. That's no roll, so nobody can be waited
// out by pushing at a wall.
pub fn roll(before: Scene, direction: Direction) -> Roll? {
  claim never panics
  claim terminates
  claim (result is none) == laws.blocks(before, before.cheese.step(direction), direction)
  claim if result is some(done) {
    done.direction == direction
      and done.after.cheese != before.cheese
      and laws.has_clear_lane(before, done.after, direction)
      and laws.has_true_stop(before, done)
      and laws.has_right_dives(before, done.after, direction)
      and laws.has_right_rests(before, done.after, direction, done.after.cheese.step(direction))
  }

  if stop_at(before, before.cheese.step(direction), direction) is not none { return none }
  var scene = before
  scene.count_down()
  loop {
    decreases max_span - before.cheese.lead(scene.cheese, direction)
    invariant laws.has_clear_lane(before, scene, direction)
    invariant laws.has_right_dives(before, scene, direction)
    invariant laws.has_right_rests(before, scene, direction, scene.cheese)

    spec midway = scene
    next = scene.cheese.step(direction)
    stop = stop_at(before, next, direction)
    if before.shoppers.find_where(it => it.square == next and not it.is_seated()) is some(index) {
      if before.dive_side(before.shoppers[index], direction) is some(side) {
        proof same_room(before, scene, next, side, before.market.open_run(next, side))
        scene.dive(index, side)
        proof dive_lands_right(before, midway, scene, direction, index, side)
      }

      scene.sit_down(index)
    } else {
      proof if stop is none { nobody_dives(before, direction, next) }
    }

    if stop is some(reason) { return Roll { direction, after: scene, stop: reason } }
    scene.advance(direction)
  }
}

// Whatever the rule for bumps says, it sends nobody through a stall or past another shopper.
pub proof fn nobody_goes_through_anything(
  before: Scene,
  done: Roll,
  one: Int,
  other: Int,
  way: Direction,
) {
  require roll(before, done.direction) == done and way.is_vertical() != done.direction.is_vertical()
  require 0 <= one < before.shoppers.size and 0 <= other < before.shoppers.size

  spec start = before.shoppers[one].square
  spec landing = done.after.shoppers[one].square
  claim start.lead(landing, way) <= before.market.open_run(start, way)
  claim if start.sees(before.shoppers[other].square, way, 1, max_span) {
    landing.sees(done.after.shoppers[other].square, way, 1, max_span)
  }

  direction = done.direction
  if 1 <= before.cheese.lead(start, direction) <= before.cheese.lead(done.after.cheese, direction) {
    ahead = before.shoppers[other].square
    prove laws.is_right_landing(before, direction, start, landing)
    if laws.diver_level_with(before, direction, start) is some(diver)
        and before.dive_side(diver, direction) is some(side) {
      bump_stays_clear(before, diver.square, side, one)
      if start.sees(ahead, way, 1, max_span) {
        prove laws.is_right_landing(before, direction, ahead, done.after.shoppers[other].square)
        prove laws.diver_level_with(before, direction, ahead) == diver
        if side == way {
          bumps_keep_order(before, diver.square, side, one, other)
        } else {
          bumps_keep_order(before, diver.square, side, other, one)
        }
      }
    } else if start.sees(ahead, way, 1, max_span) {
      prove laws.diver_level_with(before, direction, ahead) is none
    }
  }
}

// Why the cheese can't enter this square of its lane, or none if it can. A dive only moves people
// across the lane, so this can be told from the scene as it was before the roll.
fn stop_at(scene: Scene, square: Square, direction: Direction) -> Stop? {
  claim (result is not none) == laws.blocks(scene, square, direction)
  claim (result == :stall_or_wall) == not scene.market.is_open(square)
  claim (result == :seated_shopper)
    == scene.shoppers.any(it => it.square == square and it.is_seated())

  if not scene.market.is_open(square) { return :stall_or_wall }
  shopper = try scene.shoppers.first_where(it => it.square == square)
  if shopper.is_seated() { return :seated_shopper }
  if scene.dive_side(shopper, direction) is none { :wedged_shopper } else { none }
}
