// One roll of the cheese.
import ./grid { Direction, Square }
import ./scene { Scene }

// What the cheese ran into. A shopper who's wedged in, with nowhere to dive, sits down on the spot.
pub type Stop = stall_or_wall | seated_shopper | wedged_shopper

pub data Roll { direction: Direction, after: Scene, stop: Stop }

// Returns none if the cheese can't move even one square. That's no roll, so nobody can be waited
// out by pushing at a wall.
pub fn roll(before: Scene, direction: Direction) -> Roll? {
  if stop_at(before, before.cheese.step(direction), direction) is not none { return none }
  var scene = before
  scene.count_down()
  loop {
    next = scene.cheese.step(direction)
    stop = stop_at(before, next, direction)
    if before.shoppers.find_where(it => it.square == next and not it.is_seated()) is some(index) {
      if before.dive_side(before.shoppers[index], direction) is some(side) {
        scene.dive(index, side)
      }

      scene.sit_down(index)
    }

    if stop is some(reason) { return Roll { direction, after: scene, stop: reason } }
    scene.advance(direction)
  }
}

// Why the cheese can't enter this square of its lane, or none if it can. A dive only moves people
// across the lane, so this can be told from the scene as it was before the roll.
pub fn stop_at(scene: Scene, square: Square, direction: Direction) -> Stop? {
  if not scene.market.is_open(square) { return :stall_or_wall }
  shopper = try scene.shoppers.first_where(it => it.square == square)
  if shopper.is_seated() { return :seated_shopper }
  if scene.dive_side(shopper, direction) is none { :wedged_shopper } else { none }
}
