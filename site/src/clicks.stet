// Which clicks on the market roll the cheese.
import ./aim
import ./dialog_pause
import ./play
import ./rules/grid { Square }

// A click that's this close to the one before it, in pixels and milliseconds, makes no roll.
const repeat_reach = 24.0
const repeat_time = 500.0

// Where a pointer went down, in the window and in the market.
pub data PressStart { x: F64, y: F64, square: Square? }
pub data Click { start: PressStart, time: F64 }

var last_click: Click? = none

// The rest of a double or triple click would send the cheese there and back.
pub fn follow(click: Click) {
  is_repeat = @last_click is some(last) and click.repeats(last)
  @last_click = click
  if is_repeat or dialog_pause.is_on { return }
  if click.start.square is some(square) and aim.way_to(square) is some(way) { play.push(way) }
}

fn Click.repeats(self, last: Click) -> Bool {
  distance = (@start.x - last.start.x).hypot(@start.y - last.start.y)
  distance <= repeat_reach and @time - last.time <= repeat_time
}
