// . . # .
// . . . .
const small = Market {
  width: 4,
  rows: [[:cobbles, :cobbles, :stall, :cobbles], [:cobbles, :cobbles, :cobbles, :cobbles]],
  weather: :dry,
}

test "a run ends at a stall or at the wall" {
  corner = Square { x: 0, y: 0 }
  expect Direction.all.map(direction => small.open_run(corner, direction)) == [0, 1, 1, 0]
  expect small.open_run(Square { x: 0, y: 1 }, :right) == 3
}

test "every square but the stall's is open" {
  expect small.squares().size == 8
  expect small.squares().filter(square => not small.is_open(square)) == [Square { x: 2, y: 0 }]
}
