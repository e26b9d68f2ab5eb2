// What's drawn over the market to show what a roll would do.
import ./art/cheese { Cheese }
import ./art/shopper { Countdown, Person, pose_of }
import ./art/units { move_to_square, square_size }
import ./rules/game { Game }
import ./rules/grid { Direction, Square, opposite }
import ./rules/roll { Roll }
import ./rules/scene { Scene }

// Small arrows round the cheese, for the ways that it can go.
pub view Ways(game: Game) {
  <g class="ways" transform={move_to_square(game.scene().cheese)}>
    for direction in Direction.all if game.try_out(direction) is not none {
      <path class="way" transform={turn(direction)} d="M51-12l14 12-14 12z"/>
    }
  </g>
}

pub view Preview(before: Scene, roll: Roll) {
  <g class="preview">
    <Arrow from={before.cheese} to={roll.after.cheese} is_lane={true}/>
    <g class="ghost landing" transform={move_to_square(roll.after.cheese)}><Cheese/></g>
    for i, shopper in before.shoppers key i {
      after = roll.after.shoppers[i]

      // A ghost on top of someone else would only be a muddle, so there the arrow has to do.
      if not before.is_taken(after.square) {
        <g class="ghost mover" transform={move_to_square(after.square)}>
          <Person number={i} pose={pose_of(after)}/>
          if after.is_seated() { <Countdown lean={after.lean} rest={after.rest}/> }
        </g>
      }
      <Arrow from={shopper.square} to={after.square} is_lane={false}/>
    }
    for i, shopper in before.shoppers if roll.fells(before, i) key i {
      preferred = shopper.lean.side(roll.direction)
      for side in [preferred, opposite(preferred)] {
        <Room
          square={shopper.square}
          side={side}
          count={before.free_squares(shopper.square, side)}
          is_chosen={before.dive_side(shopper, roll.direction) == side}
        />
      }
    }
  </g>
}

view Arrow(from: Square, to: Square, is_lane: Bool) {
  direction = from.direction_to(to) else return
  tip = F64(from.lead(to, direction)) * square_size - if is_lane { 40.0 } else { 16.0 }

  <g class="arrow" class.lane={is_lane} transform="{move_to_square(from)} {turn(direction)}">
    <path class="shaft" d="M46 0H{tip - 14.0}"/>
    <path class="tip" d="M{tip} 0l-16-11v22z"/>
  </g>
}

// How many free squares a diver has on one side.
view Room(square: Square, side: Direction, count: Int, is_chosen: Bool) {
  <g transform="{move_to_square(square)} translate({side.dx * 50} {side.dy * 50})">
    <Tag side={side} count={count} is_chosen={is_chosen}/>
  </g>
}

// It points at the squares that it counts.
pub view Tag(side: Direction, count: Int, is_chosen: Bool) {
  <g class="room side-{side.name}" class.chosen={is_chosen}>
    <path transform={turn(side)} d="M-13-13h23l10 13-10 13h-23z"/>
    <text y="8">{count}</text>
  </g>
}

// Turns a shape that points to the right.
fn turn(direction: Direction) -> Text {
  "matrix({direction.dx} {direction.dy} {-direction.dy} {direction.dx} 0 0)"
}
