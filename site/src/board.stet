// The picture of the market that's being played.
import ./art/cheese { Cheese, Scale }
import ./art/ground { Ground, Rain }
import ./art/shopper { Mark, Person }
import ./art/units { move_to_square, square_size, wall_width }
import ./rules/game { Game }

pub view Board(game: Game) {
  scene = game.scene()
  width = F64(scene.market.width) * square_size + 2.0 * wall_width
  height = F64(scene.market.height()) * square_size + 2.0 * wall_width

  <svg
    class="board"
    viewBox="{-wall_width} {-wall_width} {width} {height}"
    role="img"
    aria-label="The market"
  >
    <Ground market={scene.market}/>
    <g class="scale" transform={move_to_square(game.puzzle.scale)}><Scale/></g>
    <g class="shoppers">
      for i, shopper in scene.shoppers key i {
        <g class="shopper" transform={move_to_square(shopper.square)}>
          <Person
            number={i}
            pose={if shopper.is_seated() { :seated(shopper.rest) } else { :standing }}
          />
          <Mark lean={shopper.lean}/>
        </g>
      }
    </g>
    <g class="cheese" transform={move_to_square(scene.cheese)}><Cheese/></g>
    if scene.market.weather == :rainy { <Rain market={scene.market}/> }
  </svg>
}
