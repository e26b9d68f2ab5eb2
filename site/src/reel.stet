// Shows each roll in turn. The game never waits for this, so quick presses are all heard.
import ./clip { Clip, Frame }

var clips: List<Clip> = []
var seconds = 0.0

pub live is_playing = not @clips.is_empty()
pub live frame: Frame? = @clips.first().map(clip => clip.frame(@seconds))

pub fn add(take clip: Clip) {
  if not Window.matches_media("(prefers-reduced-motion: reduce)") { @clips.push(clip) }
}

pub fn clear() {
  @clips.clear()
  @seconds = 0.0
}

task project {
  run while @is_playing

  var last_frame = await Window.next_frame()
  loop {
    now = await Window.next_frame()

    // A hidden tab gets no frames, so a long gap counts as a short one.
    advance(min(now - last_frame, 50.0) / 1000.0)
    last_frame = now
  }
}

// The more rolls are waiting, the faster they go by.
fn advance(elapsed: F64) {
  length = (@clips.first() else return).length()
  @seconds += elapsed * F64(@clips.size)
  if @seconds >= length {
    _ = @clips.remove(0)
    @seconds = 0.0
  }
}
