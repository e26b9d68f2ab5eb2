// What a player does on the market with the mouse or a finger.
import test_tabs { BrowserTab, css }
import ./screen { span }

pub type Pointer = mouse | finger

// It's in pixels from the stage's top left corner.
pub data Spot { x: F64, y: F64 }

pub fn Spot.plus(self, dx: F64, dy: F64) -> Spot { Spot { x: @x + dx, y: @y + dy } }

// The nearest whole pixel to a point that's this many squares from the floor's top left corner.
pub fn spot_at(tab: BrowserTab, across: F64, down: F64) -> Spot {
  stage = tab.bounding_box(css(".stage"))
  floor = tab.bounding_box(css(".board .mortar"))
  side = floor.width / F64(span(tab))
  Spot {
    x: (floor.x + across * side).round() - stage.x,
    y: (floor.y + down * side).round() - stage.y,
  }
}

// A square is named as for a screen reader, such as "A4".
pub fn middle_of(tab: BrowserTab, name: Str) -> Spot {
  spot_at(tab, F64(name[0] - 'A') + 0.5, F64(name[1] - '1') + 0.5)
}

// Moves the mouse, or a finger that's down.
pub fn point(tab: BrowserTab, spot: Spot, pointer: Pointer = :mouse) {
  match pointer {
    :mouse => tab.point_at(css(".stage"), spot.x, spot.y)
    :finger => tab.finger_move(css(".stage"), spot.x, spot.y)
  }
}

pub fn hold(tab: BrowserTab, spot: Spot, pointer: Pointer = :mouse) {
  if pointer == :finger { return tab.finger_down(css(".stage"), spot.x, spot.y) }
  point(tab, spot)
  tab.pointer_down()
}

pub fn let_go(tab: BrowserTab, pointer: Pointer = :mouse) {
  if pointer == :mouse { tab.pointer_up() } else { tab.finger_up() }
}

// Presses at the first spot, slides through any others, and lets go.
pub fn trace_out(tab: BrowserTab, spots: [Spot], pointer: Pointer = :mouse) {
  hold(tab, spots[0], pointer: pointer)
  for spot in spots[1..] { point(tab, spot, pointer: pointer) }
  let_go(tab, pointer: pointer)
}

// Clicks wherever the mouse is.
pub fn click(tab: BrowserTab) {
  tab.pointer_down()
  tab.pointer_up()
}
