// The market in words, for someone who can't see the picture.
import ./rules/game { Game }
import ./rules/grid { Square }
import ./rules/layout { Thing }
import ./rules/scene { Lean, Shopper }

pub fn describe(game: Game) -> Text {
  scene = game.scene()
  market = scene.market
  shoppers = scene.shoppers.sorted_by(shopper => (shopper.square.y, shopper.square.x))
  stalls = market.squares().filter(square => not market.is_open(square))
  "A {market.weather.name} market from A1 at the top left to {name(Square { x: market.width - 1, y: market.height() - 1 })}. "
    + "Cheese: {name(scene.cheese)}. Scale: {name(game.puzzle.scale)}. "
    + "Stalls: {stalls.map(name).join(", ")}. Shoppers: {shoppers.map(describe_shopper).join("; ")}."
}

fn name(square: Square) -> Text { "{Char(u8(Int('A') + square.x))}{square.y + 1}" }

fn describe_shopper(shopper: Shopper) -> Text {
  posture = if shopper.is_seated() {
    "seated for {shopper.rest.with_noun("roll", "rolls")}"
  } else {
    "standing"
  }

  "{name(shopper.square)}, {posture}, {preference(shopper.lean)}"
}

fn preference(lean: Lean) -> Text { "prefers {lean.vertical.name} or {lean.horizontal.name}" }

// `par` is the square's mark, if it has one.
pub fn describe_square(square: Square, thing: Thing, par: Int?) -> Text {
  contents: Text = match thing {
    :nothing => "empty"
    :stall => "stall"
    :cheese => "cheese"
    :scale => "scale"
    :shopper(lean) => "shopper, {preference(lean)}"
  }

  mark = if par is some(rolls) { ", passes with a par of {rolls}" } else { "" }
  "{name(square)}, {contents}{mark}"
}
