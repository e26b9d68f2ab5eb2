// Where the player is aiming, and the taps and swipes that roll the cheese.
import browser
import extra/gestures
import ./art/units { square_at }
import ./dialog_pause
import ./play
import ./rules/grid { Direction, Square }

// In screen pixels. A swipe that's brought back to within this of its start is called off.
const shortest_swipe = 24.0

// A click that's this close to the one before it, in pixels and milliseconds, makes no roll.
const repeat_reach = 24.0
const repeat_time = 500.0

type Aim = nowhere | toward(Direction) | over(Square)

// Where a pointer went down, in the window and in the market.
data Spot { x: F64, y: F64, square: Square? }
data Click { spot: Spot, time: F64 }

// A press on the market, and how far it has gone from its spot. Once it strays, it's no click.
data Press { spot: Spot, dx: F64 = 0.0, dy: F64 = 0.0, has_strayed: Bool = false }

var aim = Aim.nowhere
var pointers = gestures.Pointers.new()
var last_click: Click? = none

// Only this can roll the cheese. It's none once it's called off, though its pointer may be down.
var pressed: Press? = none

pub live direction: Direction? = if @pressed?.swipe() is some(way) {
  way
} else {
  match @aim {
    :nowhere => none
    :toward(way) => way
    :over(square) => way_to(square)
  }
}

fn way_to(square: Square) -> Direction? { (try play.game).scene().cheese.direction_to(square) }

fn Press.swipe(self) -> Direction? {
  if max(@dx.abs(), @dy.abs()) < shortest_swipe { return none }
  if @dx.abs() > @dy.abs() {
    return if @dx > 0.0 { :right } else { :left }
  }

  if @dy > 0.0 { :down } else { :up }
}

fn Press.follow(edit self, motion: gestures.Motion) {
  @dx += motion.dx
  @dy += motion.dy
  if @swipe() is not none { @has_strayed = true }
}

pub fn look(way: Direction) { @aim = :toward(way) }

pub fn look_away() { @aim = :nowhere }

// A pointer that's still down counts for nothing until it's pressed again.
pub fn call_off() {
  @pressed = none
  look_away()
}

// Call this when the market goes, since it won't hear its pointers lift.
pub fn forget() {
  @pointers = gestures.Pointers.new()
  call_off()
}

// The market only hears the fingers that land on it. A finger's touchstart follows its
// pointerdown, so this works whichever came first.
task hear_pinches {
  window.on_touchstart(event => if event.touches.size > 1 { call_off() }, capture: true)
}

pub fn press(event: PointerEvent) {
  if event.button != 0 { return }
  @pointers.press(event)
  if @pointers.count() > 1 { return call_off() }
  spot = Spot { x: event.client_x, y: event.client_y, square: square_under(event) }
  @pressed = Press { spot }
}

pub fn move(event: PointerEvent) {
  if @pointers.move(event) is some(motion) and edit @pressed is some(held) {
    held.follow(motion)
    look_away()
  } else if not event.touch and @pointers.count() == 0 {
    @aim = if square_under(event) is some(square) { :over(square) } else { :nowhere }
  }
}

// A preview that a key asked for outlasts the pointer.
pub fn move_out() {
  if @aim is :over(_) { look_away() }
}

pub fn lift(event: PointerEvent) {
  @pointers.lift(event)
  ended = @pressed.take() else return
  look_away()
  if ended.swipe() is some(way) { play.push(way) }
  if not ended.has_strayed {
    follow_click(Click { spot: ended.spot, time: event.time_stamp })
  }
}

// The rest of a double or triple click would send the cheese there and back.
fn follow_click(click: Click) {
  is_repeat = @last_click is some(last) and click.repeats(last)
  @last_click = click
  if is_repeat or dialog_pause.is_on { return }
  if click.spot.square is some(square) and way_to(square) is some(way) { play.push(way) }
}

fn Click.repeats(self, last: Click) -> Bool {
  distance = (@spot.x - last.spot.x).hypot(@spot.y - last.spot.y)
  distance <= repeat_reach and @time - last.time <= repeat_time
}

pub fn cancel(event: PointerEvent) {
  @pointers.cancel(event)
  call_off()
}

fn square_under(event: PointerEvent) -> Square? {
  square_at((try play.game).puzzle.start.market, event.x / event.width, event.y / event.height)
}
