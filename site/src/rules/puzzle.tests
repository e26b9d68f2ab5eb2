import ./sketch { sketched }

const hook = """
  . . . . .
  O ↖ . . .
  . . . . .
  """

test "the scale goes where the route ends, and par is its length" {
  puzzle = Puzzle.of(sketched(hook), [:right, :up, :left]) else panic("it was refused")
  expect puzzle.scale == Square { x: 2, y: 0 } and puzzle.par() == 3
}

test "a route that's empty, blocked, or never stopped by a shopper makes no puzzle" {
  expect Puzzle.of(sketched(hook), []) is none
  expect Puzzle.of(sketched(hook), [:left, :right, :up, :left]) is none
  expect Puzzle.of(sketched(hook), [:right, :up]) is none
}

test "a route that ends where stalls and walls would have been enough makes no puzzle" {
  expect Puzzle.of(sketched(hook), [:right, :up, :left, :right]) is none
}

test "a route whose shopper was seated from the start makes no puzzle" {
  expect Puzzle.of(sketched("O . . 2 ."), [:right]) is none
}
