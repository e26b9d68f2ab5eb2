// Where the player is aiming, and the taps and swipes that roll the cheese.
import extra/gestures
import ./art/units { square_at }
import ./play
import ./rules/grid { Direction, Square }

// In screen pixels. A swipe that's brought back to within this of its start is called off.
const shortest_swipe = 24.0

type Aim = nowhere | toward(Direction) | over(Square) | swipe(dx: F64, dy: F64)

var aim = Aim.nowhere
var pointers = gestures.Pointers.new()
var taps = gestures.Taps.new()

// A second finger makes it a pinch until both have lifted, and not just while both are down.
var is_pinch = false

pub live direction: Direction? = match @aim {
  :nowhere => none
  :toward(way) => way
  :over(square) => way_to(square)
  :swipe(dx, dy) => swipe_direction(dx, dy)
}

fn way_to(square: Square) -> Direction? { (try play.game).scene().cheese.direction_to(square) }

fn swipe_direction(dx: F64, dy: F64) -> Direction? {
  if max(dx.abs(), dy.abs()) < shortest_swipe { return none }
  if dx.abs() > dy.abs() {
    return if dx > 0.0 { :right } else { :left }
  }

  if dy > 0.0 { :down } else { :up }
}

pub fn look(way: Direction) { @aim = :toward(way) }

pub fn look_away() { @aim = :nowhere }

// A pointer that's still down counts for nothing until it's pressed again.
pub fn forget() {
  @pointers = gestures.Pointers.new()
  look_away()
}

// Call this on uncovering the market. The click that did so may be half of a double click, and
// `taps` won't have seen it.
pub action hold_off_taps() {
  restart if running

  await sleep(500ms)
}

pub fn press(event: PointerEvent) {
  if event.button != 0 { return }
  @pointers.press(event)
  @is_pinch = @pointers.count() > 1
  if @is_pinch { look_away() }
}

pub fn move(event: PointerEvent) {
  if @pointers.move(event) is some(motion) {
    (dx, dy) = if @aim is :swipe(x, y) { (x, y) } else { (0.0, 0.0) }
    if not @is_pinch { @aim = :swipe(dx + motion.dx, dy + motion.dy) }
  } else if not event.touch {
    @aim = if square_under(event) is some(square) { :over(square) } else { :nowhere }
  }
}

pub fn lift(event: PointerEvent) {
  swiped = if @aim is :swipe(_, _) { @direction } else { none }
  is_tap = @pointers.lift(event)
  look_away()
  if swiped is some(way) { play.push(way) }

  // The second half of a double click would send the cheese straight back again.
  if is_tap and not @taps.is_double(event) and not hold_off_taps.running {
    if square_under(event) is some(square) and way_to(square) is some(way) { play.push(way) }
  }
}

pub fn cancel(event: PointerEvent) {
  @pointers.cancel(event)
  look_away()
}

fn square_under(event: PointerEvent) -> Square? {
  square_at((try play.game).puzzle.start.market, event.x / event.width, event.y / event.height)
}
