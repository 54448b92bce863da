// The plan of the abbey, and how to walk about it. The rules and the picture share these units, so
// what's close by in one is close by in the other.
import ./cast { Who }

pub const choir_floor = 540
pub const dormitory_floor = 352
pub const west_ladder = 440
pub const east_ladder = 1160
pub const stall_count = 8
pub const stall_width = 76

// A hiccup can jump this far, which is a little more than a brother is tall.
const reach = 120

pub type Stall = Int where 0 <= it < stall_count

// Where someone's feet are, from the top left corner of the page.
pub data Place { x: Int, y: Int }

// Where everyone is, in the order of `Who.all`.
pub data Whereabouts { places: List<Place> } where places.size == 9

pub fn Whereabouts.place_of(self, who: Who) -> Place { @places[Int(who)] }

const top_step = Place { x: 800, y: choir_floor }
const bottom_step = Place { x: 800, y: 590 }

pub fn stall_place(stall: Stall) -> Place { Place { x: 534 + stall * stall_width, y: choir_floor } }

// Each half of the choir goes up in single file, and whoever leads takes the furthest bed.
pub fn bed_place(stall: Stall) -> Place {
  below: Stall = if stall < 4 { 3 - stall } else { 11 - stall }
  Place { ..stall_place(below), y: dormitory_floor }
}

pub fn are_close(a: Place, b: Place) -> Bool {
  // Nobody catches it from across the yard, or from another floor.
  claim if result { -120 <= a.x - b.x <= 120 and -120 <= a.y - b.y <= 120 }

  (a.x - b.x) * (a.x - b.x) + (a.y - b.y) * (a.y - b.y) <= reach * reach
}

// In the choir, a hiccup can reach the next stall and no further.
pub proof fn only_neighbors_are_close(a: Stall, b: Stall) {
  claim are_close(stall_place(a), stall_place(b)) == (-1 <= a - b <= 1)
}

fn distance(a: Place, b: Place) -> Int {
  F64(a.x - b.x).hypot(F64(a.y - b.y)).ceil().to_int_clamped()
}

// Goes up to `stride` in a straight line, as the goose flies.
pub fn fly(from: Place, goal: Place, stride: Int) -> Place {
  length = distance(from, goal)
  if length <= stride { return goal }
  Place {
    x: from.x + (goal.x - from.x) * stride / length,
    y: from.y + (goal.y - from.y) * stride / length,
  }
}

// Goes up to `stride` by way of the floors, the ladders and the front steps.
pub fn walk(from: Place, goal: Place, stride: Int) -> Place {
  var at = from, left = stride
  while left > 0 and at != goal {
    corner = next_corner(at, goal)
    length = distance(at, corner)
    at = fly(at, corner, left)
    left -= length
  }

  at
}

pub fn walking_distance(from: Place, goal: Place) -> Int {
  if from == goal { return 0 }
  corner = next_corner(from, goal)
  distance(from, corner) + walking_distance(corner, goal)
}

fn next_corner(at: Place, goal: Place) -> Place {
  if at.y > choir_floor { return next_corner_outdoors(at, goal) }
  if at.y == goal.y { return goal }
  if at.y == choir_floor and goal.y > choir_floor {
    return if at == top_step { bottom_step } else { top_step }
  }

  ladder = if at.x < top_step.x { west_ladder } else { east_ladder }
  Place { x: ladder, y: if at.x == ladder { min(goal.y, choir_floor) } else { at.y } }
}

fn next_corner_outdoors(at: Place, goal: Place) -> Place {
  if goal.y > choir_floor { goal } else if at.y > bottom_step.y { bottom_step } else { top_step }
}
