// The buttons that play the game.
import icons { Icon }
import ./aim
import ./commands
import ./hints
import ./play
import ./rules/game { Game }
import ./rules/grid { Direction }
import ./tip { Tip }

// The arrows and Hint do just what their keys do, since a roll uses up the player's aim, and that
// aim would hide a hint's preview. Undo and Restart need neither, so these two buttons leave any
// preview or press as it is, though their keys call it off.
pub view Controls(game: Game) {
  <div class="controls">
    <div class="pad" role="group" aria-label="Roll the cheese">
      for direction in Direction.all {
        <button
          class="to-{direction.name}"
          class.shut={game.try_out(direction) is none}
          class.hinted={hints.direction == direction}
          aria-label="Roll {direction.name}"
          on.click={commands.obey(:push(direction))}
          on.pointerenter={if not event.touch { aim.look(direction) }}
          on.pointerleave={aim.look_away()}
        >
          <Icon name={icons.arrow_big_up}/>
        </button>
      }
    </div>
    <div class="tools">
      // These keep the focus when they run out of work, so that the keys go on being heard.
      <button aria-disabled={not play.can_undo} on.click={play.take_back()}>
        <Icon name={icons.undo_2}/>"Undo"
      </button>
      <button aria-disabled={game.rolls.is_empty()} on.click={play.restart()}>
        <Icon name={icons.rotate_ccw}/>"Restart"
      </button>
      <button on.click={commands.obey(:hint)}><Icon name={icons.lightbulb}/>"Hint"</button>
    </div>
  </div>
  <Tip>"You can also use the arrow keys, swipe, or click along the cheese's row or column."</Tip>
}
