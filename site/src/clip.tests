import ./rules/market { Weather }
import ./rules/roll { roll }
import ./rules/sketch { sketched }

const busy = """
  . . . . . .
  . . . . . .
  . ↘ . . . .
  . . . 1 . .
  O ↖ . ↖ ↖ 2
  . . . . . .
  """

fn busy_clip(weather: Weather) -> Clip {
  before = sketched(busy, weather: weather)
  Clip { before, roll: roll(before, :right) else panic("it's blocked") }
}

fn places(frame: Frame) -> List<(F64, F64)> {
  frame.figures.map(figure => (figure.x, figure.y)) + [(frame.wheel.x, frame.wheel.y)]
}

test "a clip begins at the scene before its roll, and ends at the one after" (weather: Weather) {
  clip = busy_clip(weather)
  expect places(clip.frame(0.0)) == places(still(clip.before))
  expect places(clip.frame(clip.length() + 0.001)) == places(still(clip.roll.after))
}

test "nobody is drawn passing through anyone else" (weather: Weather) {
  clip = busy_clip(weather)
  for step in 0..100 {
    pieces = places(clip.frame(clip.length() * F64(step) / 100.0))
    for i, (x, y) in pieces {
      expect pieces[..i].all(other => (other.0 - x).abs() + (other.1 - y).abs() > 0.7)
    }
  }
}

test "each sound is made once, however the frames fall" (weather: Weather) {
  clip = busy_clip(weather)
  frames = each(1, 7, 60)
  frame_length = clip.length() / F64(frames)
  var heard = List<Sound>()
  for i in 0..frames {
    heard.append(clip.sounds(F64(i) * frame_length, F64(i + 1) * frame_length))
  }

  expect heard == [:yelp(2), :yelp(3), :yelp(4), :oof]
}
