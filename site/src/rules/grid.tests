const middle = Square { x: 3, y: 5 }

test "a square that's some steps away is found in that direction" (direction: Direction) {
  steps = each(1..=4)
  there = middle.step(direction, steps)
  expect there == Square { x: 3 + direction.dx * steps, y: 5 + direction.dy * steps }
  expect middle.lead(there, direction) == steps
  expect middle.direction_to(there) == direction
  expect there.direction_to(middle) == opposite(direction)
}

expect middle.direction_to(middle) is none
expect middle.direction_to(Square { x: 4, y: 6 }) is none
