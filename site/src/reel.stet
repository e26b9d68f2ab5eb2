// Shows each roll in turn. The game never waits for this, so quick presses are all heard.
import ./clip { Clip, Frame }
import ./noises

var clips: List<Clip> = []
var seconds = 0.0

pub live is_playing = not @clips.is_empty()
pub live frame: Frame? = @clips.first().map(clip => clip.frame(@seconds))

pub fn add(take clip: Clip) {
  noises.wake()
  if Window.matches_media("(prefers-reduced-motion: reduce)") {
    noises.make(clip.impact_sound())
  } else {
    @clips.push(clip)
  }
}

pub fn clear() {
  @clips.clear()
  @seconds = 0.0
}

task project {
  run while @is_playing

  var last_frame = await Window.next_frame()
  loop {
    now = await Window.next_frame()

    // A hidden tab gets no frames, so a long gap counts as a short one.
    advance(min(now - last_frame, 50.0) / 1000.0)
    last_frame = now
  }
}

// The more rolls are waiting, the faster they go by.
fn advance(elapsed: F64) {
  clip = @clips.first() else return
  next = @seconds + elapsed * F64(@clips.size)
  for sound in clip.sounds(@seconds, next) { noises.make(sound) }
  @seconds = next
  if next >= clip.length() {
    _ = @clips.remove(0)
    @seconds = 0.0
  }
}
