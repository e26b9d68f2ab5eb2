// The orders that a player can give, and their keys.
import widgets/shortcuts { Command }
import ./aim
import ./building
import ./play
import ./pointer
import ./rules/grid { Direction }
import ./rules/layout { Thing }
import ./travel

pub type Order = push(Direction) | look(Direction) | undo | restart | hint

pub const listed: List<Command<Order>> = [
  Command { id: :push(:up), label: "Roll up", keys: "up" },
  Command { id: :push(:down), label: "Roll down", keys: "down" },
  Command { id: :push(:left), label: "Roll left", keys: "left" },
  Command { id: :push(:right), label: "Roll right", keys: "right" },
  Command { id: :look(:right), label: "Preview a roll, with any arrow", keys: "shift+right" },
  Command { id: :undo, label: "Undo", keys: "z" },
  Command { id: :restart, label: "Restart", keys: "r" },
  Command { id: :hint, label: "Hint", keys: "h" },
]

// People try these out of habit, so they work too.
const unlisted: List<Command<Order>> = [
  Command { id: :push(:up), label: "Roll up", keys: "w" },
  Command { id: :push(:down), label: "Roll down", keys: "s" },
  Command { id: :push(:left), label: "Roll left", keys: "a" },
  Command { id: :push(:right), label: "Roll right", keys: "d" },
  Command { id: :look(:up), label: "Preview a roll up", keys: "shift+up" },
  Command { id: :look(:down), label: "Preview a roll down", keys: "shift+down" },
  Command { id: :look(:left), label: "Preview a roll left", keys: "shift+left" },
  Command { id: :undo, label: "Undo", keys: "mod+z" },
]

// With Shift, these give no order, but they still call off a press on the market.
const shifted: List<Command<()>> = [
  Command { id: (), label: "Call off a swipe", keys: "shift+z" },
  Command { id: (), label: "Call off a swipe", keys: "shift+r" },
  Command { id: (), label: "Call off a swipe", keys: "shift+h" },
]

pub type BuildOrder = pick(Thing) | undo

// A shopper's key is their digit in a link.
pub const listed_for_building: List<Command<BuildOrder>> = [
  Command { id: :pick(:cheese), label: "Cheese", keys: "c" },
  Command { id: :pick(:scale), label: "Scale", keys: "s" },
  Command { id: :pick(:stall), label: "Stall", keys: "x" },
  Command { id: :pick(:nothing), label: "Eraser", keys: "e" },
  Command { id: :pick(:shopper(:up_left)), label: "Shopper, up or left", keys: "1" },
  Command { id: :pick(:shopper(:up_right)), label: "Shopper, up or right", keys: "2" },
  Command { id: :pick(:shopper(:down_left)), label: "Shopper, down or left", keys: "3" },
  Command { id: :pick(:shopper(:down_right)), label: "Shopper, down or right", keys: "4" },
  Command { id: :undo, label: "Undo", keys: "z" },
]

const unlisted_for_building: List<Command<BuildOrder>> = [
  Command { id: :undo, label: "Undo", keys: "mod+z" },
]

var listener = shortcuts.Listener()

pub fn press(event: KeyEvent) {
  if travel.draft is none { press_in_game(event) } else { press_in_builder(event) }
}

fn press_in_builder(event: KeyEvent) {
  order = @listener.press(event, listed_for_building + unlisted_for_building) else return
  match order {
    :pick(thing) => building.pick(thing)
    :undo => building.take_back()
  }
}

fn press_in_game(event: KeyEvent) {
  if @listener.press(event, listed + unlisted) is some(order) {
    // A key that's held a little too long shouldn't have the judge complain of a second push.
    if event.repeat and order is :push(_) { pointer.call_off() } else { obey(order) }
  } else if @listener.press(event, shifted) is not none {
    pointer.call_off()
  }
}

// An order takes the place of whatever the player was aiming at.
pub fn obey(order: Order) {
  pointer.call_off()
  match order {
    :push(direction) => play.push(direction)
    :look(direction) => aim.look(direction)
    :hint => play.ask_for_hint()
    :undo => play.take_back()
    :restart => play.restart()
  }
}
