// Small pieces of arithmetic that the drawings share.
import math { pi }
import ../rules/grounds { Place }

pub type Point = (F64, F64)

pub fn point_at(place: Place) -> Point { (F64(place.x), F64(place.y)) }

pub fn blend(from: F64, to: F64, part: F64) -> F64 { from + (to - from) * part }

pub fn between(from: Point, to: Point, part: F64) -> Point {
  (blend(from.0, to.0, part), blend(from.1, to.1, part))
}

// Goes up to `most` of the distance to `goal`, in a straight line.
pub fn toward(from: Point, goal: Point, most: F64) -> Point {
  distance = (goal.0 - from.0).hypot(goal.1 - from.1)
  if distance <= most { goal } else { between(from, goal, most / distance) }
}

// Rises from 0 to 1 as `value` goes from `low` to `high`, and stays there.
pub fn ramp(value: F64, low: F64, high: F64) -> F64 {
  ((value - low) / (high - low)).clamp(0.0, 1.0)
}

pub fn ease(part: F64) -> F64 { part * part * (3.0 - 2.0 * part) }

// Rises from 0 to 1 and falls back again, as `value` goes from `low` to `high`.
pub fn hump(value: F64, low: F64, high: F64) -> F64 { (ramp(value, low, high) * pi).sin() }

// A point on the path of something that's thrown.
pub fn lob(from: Point, to: Point, height: F64, part: F64) -> Point {
  (x, y) = between(from, to, part)
  (x, y - height * 4.0 * part * (1.0 - part))
}

// A number from 0 to 1 that looks random, but is the same in every frame.
pub fn noise(seed: F64) -> F64 { ((seed * 12.9898).sin() * 43758.5453).floor_mod(1.0) }

// Scatters the `index`th thing of some kind between `low` and `high`.
pub fn scatter(index: Int, low: F64, high: F64) -> F64 {
  blend(low, high, noise(F64(index) + low * 0.37 + high * 0.11))
}
