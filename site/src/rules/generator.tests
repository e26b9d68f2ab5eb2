import ./sketch { sketch }
import ./solver { solve }

fn small(weather: Weather) -> Recipe {
  Recipe { span: 6, stalls: 5, shoppers: 4, par: 5, stops: 1, weather }
}

test "a generated market has what its recipe asks for" (seed: Int, weather: Weather) {
  puzzle = generate(small(weather), seed)
  market = puzzle.start.market
  expect (market.width, market.height(), market.weather) == (6, 6, weather)
  expect market.squares().count(square => not market.is_open(square)) == 5
  expect puzzle.start.shoppers.size == 4 and not puzzle.start.is_taken(puzzle.scale)

  :route(shortest) = solve(puzzle.start, puzzle.scale, 10_000) else panic("it has no solution")
  expect shortest.size == 5 and puzzle.par() == 5
}

test "with the shoppers sent home, the scale can't be reached" (seed: Int, weather: Weather) {
  puzzle = generate(small(weather), seed)
  deserted = Scene.of(puzzle.start.market, puzzle.start.cheese, []) else panic("it has no cheese")
  expect solve(deserted, puzzle.scale, 10_000) == :impossible
}

test "a seed always gives the same market, and another seed gives another" {
  expect sketch(generate(small(:dry), 7).start) == sketch(generate(small(:dry), 7).start)
  expect sketch(generate(small(:dry), 7).start) != sketch(generate(small(:dry), 8).start)
}
