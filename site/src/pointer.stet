// The mouse or finger on the market. Its press ends as a swipe or a click, or is called off.
import browser
import extra/gestures
import ./aim
import ./art/units { square_at }
import ./clicks { Click, PressStart }
import ./play
import ./rules/grid { Direction, Square }

// In screen pixels. A swipe that's brought back to within this of its start does nothing.
const shortest_swipe = 24.0

// A press on the market, and how far it has gone from its start. Once it strays, it's no click.
data Press { start: PressStart, dx: F64 = 0.0, dy: F64 = 0.0, has_strayed: Bool = false }

var pointers = gestures.Pointers.new()

// Only this can roll the cheese. It's none once it's called off, though its pointer may be down.
var pressed: Press? = none

// The way that the cheese would roll, if the swipe that's under way were let go.
pub live swipe: Direction? = @pressed?.direction()

fn Press.direction(self) -> Direction? {
  if max(@dx.abs(), @dy.abs()) < shortest_swipe { return none }
  if @dx.abs() > @dy.abs() {
    return if @dx > 0.0 { :right } else { :left }
  }

  if @dy > 0.0 { :down } else { :up }
}

fn Press.follow(edit self, motion: gestures.Motion) {
  @dx += motion.dx
  @dy += motion.dy
  if @direction() is not none { @has_strayed = true }
}

// Ends the press and any preview. A pointer that's still down counts for nothing until it's pressed
// again.
pub fn call_off() {
  @pressed = none
  aim.look_away()
}

// Call this when the market goes, since it won't hear its pointers lift.
pub fn forget() {
  @pointers = gestures.Pointers.new()
  call_off()
}

// It takes two checks to catch a second pointer. This one hears fingers anywhere on the page, but
// no mouse, and the one in `press` hears any pointer, but only on the market. A finger's touchstart
// follows its pointerdown, so this works whichever finger came first.
task hear_pinches {
  window.on_touchstart(event => if event.touches.size > 1 { call_off() }, capture: true)
}

pub fn press(event: PointerEvent) {
  if event.button != 0 { return }
  @pointers.press(event)

  // These may be a finger and the mouse, which `hear_pinches` would count as one.
  if @pointers.count() > 1 { return call_off() }
  start = PressStart { x: event.client_x, y: event.client_y, square: square_under(event) }
  @pressed = Press { start }
}

pub fn move(event: PointerEvent) {
  if @pointers.move(event) is some(motion) and edit @pressed is some(held) {
    held.follow(motion)
    aim.look_away()
  } else if not event.touch and @pointers.count() == 0 {
    if square_under(event) is some(square) { aim.look_over(square) } else { aim.look_away() }
  }
}

pub fn lift(event: PointerEvent) {
  @pointers.lift(event)
  ended = @pressed.take() else return
  aim.look_away()
  if ended.direction() is some(way) { play.push(way) }
  if not ended.has_strayed {
    clicks.follow(Click { start: ended.start, time: event.time_stamp })
  }
}

pub fn cancel(event: PointerEvent) {
  @pointers.cancel(event)
  call_off()
}

fn square_under(event: PointerEvent) -> Square? {
  square_at((try play.game).puzzle.start.market, event.x / event.width, event.y / event.height)
}
