// The picture of the market that's being played.
import ./aim
import ./art/cheese { Scale }
import ./art/ground { Ground, Rain }
import ./art/ribbon { Confetti }
import ./art/units { extent, move_to_square, wall_width }
import ./clip { still }
import ./description { describe }
import ./hints
import ./pieces { Pieces }
import ./play
import ./pointer
import ./preview { Preview, Ways }
import ./reel
import ./rules/game { Game }
import ./rules/grid { Direction }

// The roll that the player is aiming at. A swipe that's under way comes first.
live aimed: Direction? = if pointer.swipe is none { aim.direction } else { pointer.swipe }

pub view Board(game: Game) {
  live market = game.puzzle.start.market
  live frame = reel.frame else still(game.scene())

  <svg
    class="board"
    viewBox="{-wall_width} {-wall_width} {extent(@market.width)} {extent(@market.height())}"
    role="img"
    aria-label={describe(game)}
    on.pointerdown={pointer.press(event)}
    on.pointermove={pointer.move(event)}
    on.pointerup={pointer.lift(event)}
    on.pointercancel={pointer.cancel(event)}
    on.pointerleave={aim.move_out()}
    class.aiming={@aimed is not none}
  >
    <Ground market={@market}/>
    <g class="scale" transform={move_to_square(game.puzzle.scale)}><Scale/></g>
    <Pieces frame={@frame} is_won={play.rosette is not none}/>
    if not reel.is_playing { <Guides game={game}/> }
    if play.rosette is not none {
      <g transform={move_to_square(game.puzzle.scale)}><Confetti/></g>
    }
    if @market.weather == :rainy { <Rain market={@market}/> }
  </svg>
}

view Guides(game: Game) {
  live previewed = if @aimed is none { hints.direction } else { @aimed }

  if @previewed is some(direction) and game.try_out(direction) is some(roll) {
    <Preview before={game.scene()} roll={roll}/>
  } else {
    <Ways game={game}/>
  }
}
