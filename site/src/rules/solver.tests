import ./market { Weather }
import ./sketch { sketched }

const hook = """
  . . . . .
  O ↖ . . .
  . . . . .
  """

test "the solver stops the cheese on a shopper that it has felled" {
  expect solve(sketched(hook), Square { x: 2, y: 0 }, 1000) == :route([:right, :up, :left])
}

test "no rolls are needed to stay where the cheese is" {
  expect solve(sketched(hook), Square { x: 0, y: 1 }, 1000) == :route([])
}

test "a square that can't be reached is told apart from one that the search gave up on" {
  middle = Square { x: 1, y: 1 }
  expect solve(sketched("O . .\n. . .\n. . ."), middle, 1000) == :impossible
  expect solve(sketched(hook), Square { x: 2, y: 0 }, 3) == :gave_up
}

// The slow and obvious way, which remembers nothing.
fn can_reach(scene: Scene, goal: Square, rolls: Int) -> Bool {
  if scene.cheese == goal { return true }
  rolls > 0 and Direction.all.any(direction => {
    done = roll(scene, direction) else return false
    can_reach(done.after, goal, rolls - 1)
  })
}

const crowded = """
  . . ↗ . # .
  . ↙ . . . .
  O . ↖ ↘ . .
  . # . . ↗ .
  . . . . . #
  """

test "each route that's found works, and no route is shorter" (weather: Weather) {
  start = sketched(crowded, weather: weather)
  var search = Search(start)
  for _ in 0..6 { search.deepen() }

  for goal in start.market.squares() {
    route = search.routes.get(goal) else {
      expect not can_reach(start, goal, 6)
      continue
    }

    var scene = start
    for direction in route {
      scene = (roll(scene, direction) else panic("a blocked roll")).after
    }

    expect scene.cheese == goal
    expect route.is_empty() or not can_reach(start, goal, route.size - 1)
  }
}
