import ./market { Weather }
import ./sketch { sketch, sketched }

fn rolled(picture: Str, route: [Direction], weather: Weather = :dry) -> (Text, Stop) {
  var scene = sketched(picture, weather: weather), stop = Stop.stall_or_wall
  for direction in route {
    done = roll(scene, direction) else panic("the cheese can't roll {direction.name}")
    scene = done.after
    stop = done.stop
  }

  (sketch(scene), stop)
}

test "the cheese rolls until it meets a stall, the wall or a seated shopper" {
  expect rolled("O . . # .", [:right]) == (". . O # .", :stall_or_wall)
  expect rolled(". . . . O", [:left]) == ("O . . . .", :stall_or_wall)
  expect rolled("O . . 2 .", [:right]) == (". . O 1 .", :seated_shopper)
}

test "someone on their last seated roll still stops the cheese, and then gets up" {
  expect rolled("O . . 1 .", [:right]) == (". . O ↖ .", :seated_shopper)
}

test "a push that doesn't move the cheese isn't a roll" {
  expect roll(sketched("O 1 ."), each(Direction.all)) is none
  expect roll(sketched("O ↖ ."), :right) is none
}

test "a shopper with nowhere to dive sits down on the spot" {
  expect rolled("O . ↖ .", [:right]) == (". O 2 .", :wedged_shopper)
}

const lane = """
  . . . . .
  . . ↗ . .
  O ↘ ↖ ↗ .
  . . . . .
  . . # . .
  """

test "everyone standing in the lane dives and sits, and those they bump stay on their feet" {
  after = """
    . . ↗ . .
    . . 2 2 .
    . . . . O
    . 2 . . .
    . . # . .
    """
  expect rolled(lane, [:right]).0 == after
}

test "in the rain, divers skid to the end" {
  after = """
    . . ↗ 2 .
    . . 2 . .
    . . . . O
    . . . . .
    . 2 # . .
    """
  expect rolled(lane, [:right], weather: :rainy).0 == after
}

const hook = """
  . . . . .
  O ↖ . . .
  . . . . .
  """

test "a diver is in the way for two more rolls" {
  expect rolled(hook, [:right, :up]).0 == ". 1 . . O\n. . . . .\n. . . . ."
  expect rolled(hook, [:right, :up, :left]) == (". ↖ O . .\n. . . . .\n. . . . .", :seated_shopper)
}

test "by the third roll a diver is up, and dives again" {
  expect rolled(hook, [:right, :down, :up, :left]).0 == "O . . . .\n. 2 . . .\n. . . . ."
}
