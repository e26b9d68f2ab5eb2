// What the player can do in the builder. The layout itself is in the address.
import extra/undo
import ./dialog_pause
import ./rules/edits { Edit, Refusal, edited }
import ./rules/layout { Layout, Thing }
import ./travel

// What a click on a square puts there.
pub var picked = Thing.stall

// Why the last edit was refused, if it was.
pub var refusal: Refusal? = none

// Undo goes all the way back, however many edits there have been.
var history = undo.History<Layout>.new(max_steps: Size.largest())

pub live can_undo = @history.can_undo()

pub fn pick(thing: Thing) {
  // The next click on the market is meant, however soon it comes after a dialog.
  dialog_pause.end()
  @picked = thing
  @refusal = none
}

pub fn make(change: Edit) {
  before = travel.draft else return
  after = edited(before, change) catch why {
    @refusal = why
    return
  }

  @refusal = none
  if after == before { return }
  @history.record(before)
  travel.show_draft(after)
}

pub fn take_back() {
  var layout = copy travel.draft else return
  @refusal = none
  if @history.undo(edit layout) { travel.show_draft(layout) }
}

pub fn leave() {
  @history.clear()
  @refusal = none
}
