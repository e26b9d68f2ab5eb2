// Where the cheese and the shoppers are, and how one shopper dives.
import ./grid { Direction, Square, max_span, opposite }
import ./market { Market }

part scene_proofs

// The badge that a shopper wears. It gives one side for a roll across, and one for a roll up or
// down.
pub table Lean | vertical: Direction | horizontal: Direction {
  up_left      | :up                 | :left
  up_right     | :up                 | :right
  down_left    | :down               | :left
  down_right   | :down               | :right
}

// The side that this badge prefers, when the cheese is rolling this way.
pub fn Lean.side(self, rolling: Direction) -> Direction {
  claim result.is_vertical() != rolling.is_vertical()

  if rolling.is_vertical() { @horizontal } else { @vertical }
}

pub const rolls_to_get_up = 2

pub type Rest = Int where 0 <= it <= rolls_to_get_up

// `rest` is how many more rolls they'll sit through, so it's 0 for someone who's standing.
pub data Shopper { square: Square, lean: Lean, rest: Rest = 0 }

pub fn Shopper.is_seated(self) -> Bool { @rest > 0 }

pub type Scene {
  pub readonly market: Frozen<Market>,
  pub readonly cheese: Square,
  pub readonly shoppers: List<Shopper>,
}
  // Nobody leaves the market or stands in a stall, and nor does the cheese.
  claim @market.is_open(@cheese)
  claim every shopper in @shoppers { @market.is_open(shopper.square) }
  // Nobody shares a square, with the cheese or with another shopper.
  claim every shopper in @shoppers { shopper.square != @cheese }
  claim every i, one in @shoppers {
    every j, other in @shoppers { i == j or one.square != other.square }
  }

// Returns none unless the cheese and each shopper have an open square of their own.
pub fn Scene.of(take market: Market, cheese: Square, shoppers: [Shopper]) -> Scene? {
  claim if result is some(scene) {
    scene.market == Frozen.of(old market) and scene.cheese == cheese and scene.shoppers == shoppers
  }

  if not market.is_open(cheese) { return none }
  var scene = Scene { market: Frozen.of(market), cheese, shoppers: [] }
  for shopper in shoppers {
    if not scene.admit(shopper) { return none }
  }

  scene
}

fn Scene.admit(edit self, shopper: Shopper) -> Bool {
  square = shopper.square
  if not @market.is_open(square) or square == @cheese or @is_taken(square) { return false }
  @shoppers.push(shopper)
  true
}

// The same market and cheese, with no shoppers at all.
pub fn Scene.deserted(self) -> Scene { Scene { market: @market, cheese: @cheese, shoppers: [] } }

pub fn Scene.is_taken(self, square: Square) -> Bool {
  @shoppers.any(shopper => shopper.square == square)
}

// Moves the cheese on by one square.
pub fn Scene.advance(edit self, direction: Direction) {
  proved require @market.is_open(@cheese.step(direction)) and not @is_taken(@cheese.step(direction))

  @cheese = @cheese.step(direction)
}

pub fn Scene.sit_down(edit self, index: Int) {
  proved require 0 <= index < @shoppers.size

  @shoppers[index].rest = rolls_to_get_up
}

// Brings everyone who's seated one roll nearer to getting up.
pub fn Scene.count_down(edit self) {
  @shoppers = @shoppers.map(shopper => Shopper { ..shopper, rest: max(shopper.rest - 1, 0) })
}

// The empty squares on one side of `from`, as far as the first stall or wall. Those that lie beyond
// other shoppers count too, since a diver can bump people along into them.
pub fn Scene.free_squares(self, from: Square, side: Direction) -> Int {
  require @market.is_open(from)
  claim result == @count_free(from, side, @market.open_run(from, side))

  var free = 0
  for steps in 1..=@market.open_run(from, side) {
    invariant free == @count_free(from, side, steps - 1)

    if not @is_taken(from.step(side, steps)) { free += 1 }
  }

  free
}

// How many of the next `reach` squares on this side have no shopper on them.
pub spec fn Scene.count_free(self, from: Square, side: Direction, reach: Int) -> Int {
  claim result >= 0

  if reach <= 0 { return 0 }
  @count_free(from, side, reach - 1)
    + if @shoppers.any(shopper => from.sees(shopper.square, side, reach, reach)) { 0 } else { 1 }
}

// The side that a shopper dives to, or none if they're wedged in with no room on either.
pub fn Scene.dive_side(self, shopper: Shopper, rolling: Direction) -> Direction? {
  require @market.is_open(shopper.square)
  spec badge_side = shopper.lean.side(rolling)
  claim match result {
    none => @free_squares(shopper.square, badge_side) == 0
      and @free_squares(shopper.square, opposite(badge_side)) == 0
    some(side) => {
      room = @free_squares(shopper.square, side)
      other_room = @free_squares(shopper.square, opposite(side))
      side.is_vertical() != rolling.is_vertical()
        and room > 0
        and (room > other_room or (room == other_room and side == badge_side))
    }
  }

  preferred = shopper.lean.side(rolling)
  preferred_room = @free_squares(shopper.square, preferred)
  other_room = @free_squares(shopper.square, opposite(preferred))
  if other_room > preferred_room { return opposite(preferred) }
  if preferred_room > 0 { preferred } else { none }
}

// Sends a shopper one square to the side, or in the rain as far as they can go. Anyone in the way
// is bumped along, and stays standing or seated as they were.
pub fn Scene.dive(edit self, index: Int, side: Direction) {
  require 0 <= index < @shoppers.size
  require @market.is_open(@shoppers[index].square)
  require @free_squares(@shoppers[index].square, side) > 0
  require not @shoppers[index].square.is_in_line(@cheese, side)
  spec from = old @shoppers[index].square
  claim @market == old @market and @cheese == old @cheese
  claim are_bumped(old self, self, from, side, old @dive_length(from, side))

  _ = @shove(@shoppers[index].square, side)
  while @market.weather == :rainy {
    decreases max_span - from.lead(@shoppers[index].square, side)
    invariant has_slid(old self, self, from, @shoppers[index].square, side)

    spec midway = self
    here = @shoppers[index].square
    if not @shove(here, side) { return }
    proof slides_add_up(old self, midway, self, from, here, side)
  }
}

// How many squares a diver moves: one in dry weather, and in the rain all that are free.
pub spec fn Scene.dive_length(self, from: Square, side: Direction) -> Int {
  require @market.is_open(from)

  if @market.weather == :dry { 1 } else { @free_squares(from, side) }
}

// How far a dive of this length moves whoever is on `square`. Each free square between them and the
// diver takes up one square of it, and anyone who isn't on that side of the diver stays put.
pub spec fn Scene.bump(self, from: Square, side: Direction, length: Int, square: Square) -> Int {
  if not from.sees(square, side, 0, max_span) { return 0 }
  max(length - @count_free(from, side, from.lead(square, side)), 0)
}

// Whether the only change to the shoppers is that each has gone as far as `bump` says.
pub spec fn are_bumped(
  before: Scene,
  after: Scene,
  from: Square,
  side: Direction,
  length: Int,
) -> Bool {
  after.shoppers.size == before.shoppers.size and every i, shopper in before.shoppers {
    distance = before.bump(from, side, length, shopper.square)
    after.shoppers[i].lean == shopper.lean
      and after.shoppers[i].rest == shopper.rest
      and shopper.square.sees(after.shoppers[i].square, side, distance, distance)
  }
}

// Moves whoever is at `from` one square to the side, along with everyone who's packed in behind
// them. Returns false, and moves nobody, if they're packed all the way to a stall or the wall.
fn Scene.shove(edit self, from: Square, side: Direction) -> Bool {
  proved require @market.is_open(from) and not from.is_in_line(@cheese, side)
  claim result == (old @free_squares(from, side) > 0)
  claim @market == old @market and @cheese == old @cheese
  claim if result {
    has_slid(old self, self, from, from.step(side), side)
  } else {
    self == old self
  }

  gap = @first_gap(from, side) else return false
  @shoppers = @shoppers.map(shopper => {
    if not from.sees(shopper.square, side, 0, gap) { return shopper }
    Shopper { ..shopper, square: shopper.square.step(side) }
  })

  proof closing_a_gap_is_a_slide(old self, self, from, side, gap)
  true
}

// How many steps it is to the nearest free square on this side.
fn Scene.first_gap(self, from: Square, side: Direction) -> Int? {
  proved require @market.is_open(from)
  claim (result is none) == (@free_squares(from, side) == 0)
  claim if result is some(gap) {
    1 <= gap <= @market.open_run(from, side)
      and not @is_taken(from.step(side, gap))
      and @count_free(from, side, gap - 1) == 0
  }

  // This walks the whole line, as `free_squares` does, so that the proof can follow the two
  // together.
  var gap: Int? = none
  for steps in 1..=@market.open_run(from, side) {
    invariant (gap is none) == (@count_free(from, side, steps - 1) == 0)

    if gap is none and not @is_taken(from.step(side, steps)) { gap = steps }
  }

  gap
}
