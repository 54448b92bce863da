// The line that the stave follows, clockwise round the page from the title.
import math { pi }
import ./motion { Point, between, blend }

pub data Bearing { point: Point, heading: F64 }

const step = 10.0
const corner = (10, pi / 2.0)

// Each leg is a number of steps, and how far the line turns during them. The last few are a curl.
const legs: List<(Int, F64)> = [
  (78, 0.0),
  corner,
  (72, 0.0),
  corner,
  (136, 0.0),
  corner,
  (62, 0.0),
  (7, -0.55),
  (13, 1.25 * pi),
  (7, 1.1 * pi),
  (4, 1.1 * pi),
]

const bearings: List<Bearing> = survey()
pub const length = F64(bearings.size - 1) * step

fn survey() -> List<Bearing> {
  var found = List<Bearing>(), x = 700.0, y = 56.0, heading = 0.0
  for (steps, turn) in legs {
    for _ in 0..steps {
      found.push(Bearing { point: (x, y), heading })
      bend = turn / F64(steps)
      x += step * (heading + bend / 2.0).cos()
      y += step * (heading + bend / 2.0).sin()
      heading += bend
    }
  }

  found
}

// `height` is measured outward from the line, which itself waves a little until the curl.
pub fn along(distance: F64, height: F64) -> Bearing {
  index = (distance / step).to_int_clamped(0, bearings.size - 2)
  (from, to, part) = (bearings[index], bearings[index + 1], distance / step - F64(index))
  (x, y) = between(from.point, to.point, part)
  heading = blend(from.heading, to.heading, part)
  out = height + 7.0 * (min(distance, length - 300.0) / 80.0).sin()
  Bearing { point: (x + out * heading.sin(), y - out * heading.cos()), heading }
}
