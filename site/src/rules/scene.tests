import ./market { Weather }
import ./sketch { sketch, sketched }

// Each row is crossed by a cheese that's rolling down from the row above.
fn side_in(row: Str) -> Direction? {
  scene = sketched("O . . . . . .\n{row}")
  shopper = scene.shoppers.first_where(it => it.square.x == 3) else panic("nobody is in the middle")
  scene.dive_side(shopper, :down)
}

test "a shopper dives to the side with more free squares, whatever their badge" {
  expect side_in("# . . ↖ . . .") == :right
  expect side_in(". . . ↘ . . #") == :left
}

test "the badge settles a tie" {
  expect side_in(". . . ↖ . . .") == :left
  expect side_in(". . . ↙ . . .") == :left
  expect side_in(". . . ↗ . . .") == :right
  expect Lean.all.map(lean => lean.side(:right)) == [:up, :up, :down, :down]
}

test "a square that someone is on isn't free, but those beyond them are" {
  expect side_in(". 1 . ↖ . . .") == :right
  expect side_in(". . ↖ ↘ . # .") == :left
}

test "squares beyond a stall don't count" { expect side_in(". . # ↖ . # #") == :right }

test "a shopper with no free square on either side can't dive" {
  expect side_in(". . # ↖ 1 ↗ #") is none
}

fn after_dive(row: Str, weather: Weather) -> Text {
  var scene = sketched("O . . . . . . .\n{row}", weather: weather)
  scene.dive(0, :right)
  sketch(scene).lines()[1]
}

test "a dive bumps along only those who are packed in behind" {
  expect after_dive(". ↖ ↗ 1 . ↘ . #", :dry) == ". . ↖ ↗ 1 ↘ . #"
}

test "in the rain a diver skids until everyone is packed against the end" {
  expect after_dive(". ↖ . 1 . ↘ . #", :rainy) == ". . . . ↖ 1 ↘ #"
}

test "a scene can't begin with someone in a stall, outside, or on a square that's in use" {
  market = Market { width: 3, rows: [[:cobbles, :cobbles, :stall]], weather: :dry }
  cheese = Square { x: 0, y: 0 }
  at = List.filled_by(4, x => Shopper { square: Square { x, y: 0 }, lean: :up_left })
  expect Scene.of(market, cheese, [at[1]]) is not none
  expect Scene.of(market, cheese, [at[1], at[each(0..4)]]) is none
  expect Scene.of(market, Square { x: 2, y: 0 }, []) is none
}
