// The picture of the market that's being played.
import ./aim
import ./art/cheese { Cheese, Scale }
import ./art/ground { Ground, Rain }
import ./art/ribbon { Confetti }
import ./art/shopper { Mark, Person }
import ./art/units { extent, move_to, move_to_square, square_size, wall_width }
import ./clip { Figure, Wheel, still }
import ./description { describe }
import ./hints
import ./play
import ./preview { Preview, Ways }
import ./reel
import ./rules/game { Game }

pub view Board(game: Game) {
  live market = game.puzzle.start.market
  live frame = reel.frame else still(game.scene())

  <svg
    class="board"
    viewBox="{-wall_width} {-wall_width} {extent(@market.width)} {extent(@market.height())}"
    role="img"
    aria-label={describe(game)}
    on.pointerdown={aim.press(event)}
    on.pointermove={aim.move(event)}
    on.pointerup={aim.lift(event)}
    on.pointercancel={aim.cancel(event)}
    on.pointerleave={aim.look_away()}
    class.aiming={aim.direction is not none}
  >
    <Ground market={@market}/>
    <g class="scale" transform={move_to_square(game.puzzle.scale)}><Scale/></g>
    <RollingCheese wheel={@frame.wheel}/>
    <g class="shoppers">
      for i, figure in @frame.figures key i { <Shopper number={i} figure={figure}/> }
    </g>
    if not reel.is_playing { <Guides game={game}/> }
    if play.rosette is not none {
      <g transform={move_to_square(game.puzzle.scale)}><Confetti/></g>
    }
    if @market.weather == :rainy { <Rain market={@market}/> }
  </svg>
}

view Guides(game: Game) {
  if (if aim.direction is none { hints.direction } else { aim.direction }) is some(direction)
      and game.try_out(direction) is some(roll) {
    <Preview before={game.scene()} roll={roll}/>
  } else {
    <Ways game={game}/>
  }
}

view RollingCheese(wheel: Wheel) {
  <g class="cheese" transform={move_to(wheel.x, wheel.y)}>
    <g transform="scale({1.0 - wheel.squash} {1.0 + wheel.squash})">
      <Cheese spin={wheel.spin()} is_excited={wheel.is_rolling or play.rosette is not none}/>
    </g>
  </g>
}

view Shopper(number: Int, figure: Figure) {
  <g class="shopper" transform={move_to(figure.x, figure.y)}>
    <g transform="translate(0 {-figure.hop * square_size}) rotate({figure.tilt})">
      <Person number={number} pose={figure.pose}/>
    </g>
    <Mark lean={figure.lean}/>
  </g>
}
