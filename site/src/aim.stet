// Where the player is aiming, and the taps and swipes that roll the cheese.
import browser
import extra/gestures
import ./art/units { square_at }
import ./play
import ./rules/grid { Direction, Square }

// In screen pixels. A swipe that's brought back to within this of its start is called off.
const shortest_swipe = 24.0

// A click that's this close to the one before it, in pixels and milliseconds, makes no roll.
const repeat_reach = 24.0
const repeat_time = 500.0

type Aim = nowhere | toward(Direction) | over(Square) | swipe(dx: F64, dy: F64)

// Where a pointer went down, in the window and in the market.
data Spot { x: F64, y: F64, square: Square? }
data Click { spot: Spot, time: F64 }

var aim = Aim.nowhere
var pointers = gestures.Pointers.new()
var last_click: Click? = none

// Where the press began, for as long as it may still be a click.
var pressed: Spot? = none

// A second finger makes it a pinch until both have lifted, and not just while both are down.
var is_pinch = false

pub live direction: Direction? = match @aim {
  :nowhere => none
  :toward(way) => way
  :over(square) => way_to(square)
  :swipe(dx, dy) => swipe_direction(dx, dy)
}

fn way_to(square: Square) -> Direction? { (try play.game).scene().cheese.direction_to(square) }

fn swipe_direction(dx: F64, dy: F64) -> Direction? {
  if max(dx.abs(), dy.abs()) < shortest_swipe { return none }
  if dx.abs() > dy.abs() {
    return if dx > 0.0 { :right } else { :left }
  }

  if dy > 0.0 { :down } else { :up }
}

pub fn look(way: Direction) { @aim = :toward(way) }

pub fn look_away() { @aim = :nowhere }

// A pointer that's still down counts for nothing until it's pressed again.
pub fn forget() {
  @pointers = gestures.Pointers.new()
  @pressed = none
  look_away()
}

// Call this on uncovering the market. The click that did so may be half of a double click, and
// it won't be `last_click`.
pub action hold_off_taps() {
  restart if running

  await sleep(500ms)
}

// The market only hears the fingers that land on it. A finger's touchstart follows its
// pointerdown, so this works whichever came first.
task hear_pinches {
  window.on_touchstart(event => if event.touches.size > 1 { begin_pinch() }, capture: true)
}

fn begin_pinch() {
  @is_pinch = true
  @pressed = none
  look_away()
}

pub fn press(event: PointerEvent) {
  if event.button != 0 { return }
  @pointers.press(event)
  @is_pinch = false
  @pressed = Spot { x: event.client_x, y: event.client_y, square: square_under(event) }
  if @pointers.count() > 1 { begin_pinch() }
}

pub fn move(event: PointerEvent) {
  if @pointers.move(event) is some(motion) {
    (dx, dy) = if @aim is :swipe(x, y) { (x, y) } else { (0.0, 0.0) }
    if not @is_pinch { @aim = :swipe(dx + motion.dx, dy + motion.dy) }
    if @direction is not none { @pressed = none }
  } else if not event.touch {
    @aim = if square_under(event) is some(square) { :over(square) } else { :nowhere }
  }
}

pub fn lift(event: PointerEvent) {
  swiped = if @aim is :swipe(_, _) { @direction } else { none }
  @pointers.lift(event)
  look_away()
  if swiped is some(way) { play.push(way) }
  if @pressed.take() is some(spot) { follow_click(Click { spot, time: event.time_stamp }) }
}

// The rest of a double or triple click would send the cheese there and back.
fn follow_click(click: Click) {
  is_repeat = @last_click is some(last) and click.repeats(last)
  @last_click = click
  if is_repeat or hold_off_taps.running { return }
  if click.spot.square is some(square) and way_to(square) is some(way) { play.push(way) }
}

fn Click.repeats(self, last: Click) -> Bool {
  distance = (@spot.x - last.spot.x).hypot(@spot.y - last.spot.y)
  distance <= repeat_reach and @time - last.time <= repeat_time
}

pub fn cancel(event: PointerEvent) {
  @pointers.cancel(event)
  @pressed = none
  look_away()
}

fn square_under(event: PointerEvent) -> Square? {
  square_at((try play.game).puzzle.start.market, event.x / event.width, event.y / event.height)
}
