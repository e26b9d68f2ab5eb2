// Turns a roll into moving pictures. Times are in seconds, and positions are in squares.
import math { pi }
import ./art/shopper { Pose, pose_of }
import ./noises { Sound }
import ./rules/roll { Roll }
import ./rules/scene { Lean, Scene, Shopper }

// The cheese waits this long before it moves, so that a shopper right beside it can get clear.
const warning_time = 0.1
const time_per_square = 0.12
const bounce_time = 0.22
const degrees_per_square = 120.0

// `hop` is how high they are off the ground, and `tilt` is in degrees.
pub data Figure { x: F64, y: F64, lean: Lean, pose: Pose, hop: F64 = 0.0, tilt: F64 = 0.0 }

// `squash` is how much narrower than usual the cheese is. If it's negative, it's flatter.
pub data Wheel { x: F64, y: F64, squash: F64 = 0.0, is_rolling: Bool = false }

// This depends only on where the cheese is, so it never jumps between one roll and the next.
pub fn Wheel.spin(self) -> F64 { (@x + @y) * degrees_per_square }

pub data Frame { wheel: Wheel, figures: List<Figure> }

pub fn still(scene: Scene) -> Frame {
  Frame {
    wheel: Wheel { x: F64(scene.cheese.x), y: F64(scene.cheese.y) },
    figures: scene.shoppers.map(at_rest),
  }
}

fn at_rest(shopper: Shopper) -> Figure {
  Figure {
    x: F64(shopper.square.x),
    y: F64(shopper.square.y),
    lean: shopper.lean,
    pose: pose_of(shopper),
  }
}

pub data Clip { before: Scene, roll: Roll }

fn Clip.distance(self) -> F64 {
  F64(@before.cheese.lead(@roll.after.cheese, @roll.direction))
}

fn Clip.impact_time(self) -> F64 { warning_time + @distance() * time_per_square }

pub fn Clip.length(self) -> F64 {
  var end = @impact_time() + bounce_time
  for index in 0..@before.shoppers.size {
    if @travel(index) > 0.0 {
      end = max(end, @dive_time(index) + dive_length(@line_travel(index)))
    }
  }

  end
}

// The sounds that start at or after `from`, and before `to`.
pub fn Clip.sounds(self, from: F64, to: F64) -> List<Sound> {
  var sounds = List<Sound>()
  for index in 0..@before.shoppers.size {
    if @roll.fells(@before, index) and from <= @dive_time(index) < to { sounds.push(:yelp(index)) }
  }

  if from <= @impact_time() < to { sounds.push(@impact_sound()) }
  sounds
}

pub fn Clip.impact_sound(self) -> Sound {
  if @roll.stop == :stall_or_wall { :thud } else { :oof }
}

pub fn Clip.frame(self, time: F64) -> Frame {
  Frame {
    wheel: @wheel(time),
    figures: List.filled_by(@before.shoppers.size, index => @figure(index, time)),
  }
}

fn Clip.wheel(self, time: F64) -> Wheel {
  gone = ((time - warning_time) / time_per_square).clamp(0.0, @distance())
  bounce = 0.18 * arch((time - @impact_time()) / bounce_time)
  ahead = gone + bounce / 2.0
  Wheel {
    x: F64(@before.cheese.x) + ahead * F64(@roll.direction.dx),
    y: F64(@before.cheese.y) + ahead * F64(@roll.direction.dy),
    squash: if @roll.direction.is_vertical() { -bounce } else { bounce },
    is_rolling: true,
  }
}

// A diver and those they bump all finish together, so whoever has less far to go starts later.
fn Clip.figure(self, index: Int, time: F64) -> Figure {
  from = at_rest(@before.shoppers[index])
  to = at_rest(@roll.after.shoppers[index])
  is_felled = @roll.fells(@before, index)
  progress = (time - @dive_time(index)) / dive_length(@line_travel(index))
  if progress <= 0.0 { return from }
  if progress >= 1.0 {
    return if is_felled { to } else { Figure { ..to, pose: from.pose } }
  }

  left = min((1.0 - progress) * @line_travel(index), @travel(index))
  share = if left > 0.0 { left / @travel(index) } else { 0.0 }
  moved = Figure { ..from, x: to.x + (from.x - to.x) * share, y: to.y + (from.y - to.y) * share }
  sway = arch(share) * if to.x < from.x { -1.0 } else { 1.0 }
  if not is_felled { return Figure { ..moved, tilt: 14.0 * sway } }
  Figure { ..moved, pose: :diving, hop: 0.25 * arch(progress), tilt: 55.0 * sway }
}

fn Clip.lead(self, index: Int) -> Int {
  @before.cheese.lead(@before.shoppers[index].square, @roll.direction)
}

// When the cheese is about to cross the line that this shopper is on.
fn Clip.dive_time(self, index: Int) -> F64 { F64(@lead(index) - 1) * time_per_square }

fn Clip.travel(self, index: Int) -> F64 {
  (from, to) = (@before.shoppers[index].square, @roll.after.shoppers[index].square)
  F64((to.x - from.x).abs() + (to.y - from.y).abs())
}

// How far the diver on this shopper's line goes, which is further than anyone else on it.
fn Clip.line_travel(self, index: Int) -> F64 {
  var furthest = 0.0
  for other in 0..@before.shoppers.size {
    if @lead(other) == @lead(index) { furthest = max(furthest, @travel(other)) }
  }

  furthest
}

fn dive_length(squares: F64) -> F64 { 0.2 + 0.08 * squares }

// Rises from 0 to 1 and falls back, as `progress` goes from 0 to 1.
fn arch(progress: F64) -> F64 {
  if 0.0 < progress < 1.0 { (progress * pi).sin() } else { 0.0 }
}
