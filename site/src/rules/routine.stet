// The daily round: where everyone is headed, and how they get there.
import ./calendar { Tick, day_of, hour_of, time_of_day }
import ./cast { Brother, Who, brothers }
import ./choir { Choir }
import ./grounds { Place, Whereabouts, bed_place, stall_count, stall_place }
import ./score { Hiccup }
import ./work

const slowest_stride = 14
const fastest_stride = 38
const waddling_stride = 12

// On the wing, the goose can catch up with anyone.
const flying_stride = 52

const goose_pew = Place { x: 728, y: 604 }

pub fn at_first_dawn(choir: Choir) -> Whereabouts {
  var places = brothers.map(brother => stall_place(choir.stall_of(brother)))
  places.push(goose_pew)
  Whereabouts { places }
}

pub fn goal_of(brother: Brother, tick: Tick, choir: Choir, heard: [Hiccup]) -> Place {
  // At prayers he heads for the stall that he was given.
  claim if hour_of(tick) is :lauds | :vespers { result == stall_place(choir.stall_of(brother)) }

  match hour_of(tick) {
    :going_out | :work => work.post_of(brother, tick, heard)
    :going_up | :night => bed_place(choir.stall_of(brother))
    :lauds | :coming_in | :vespers | :coming_down => stall_place(choir.stall_of(brother))
  }
}

// A brother goes no faster than he has to, to arrive as the hour ends.
pub fn walk_brothers(edit now: Whereabouts, tick: Tick, choir: Choir, heard: [Hiccup]) {
  ticks_left = max(hour_of(tick).ends - time_of_day(tick), 1)
  for brother in brothers {
    (from, goal) = (now.place_of(brother), goal_of(brother, tick, choir, heard))
    needed = grounds.walking_distance(from, goal).ceil_div(ticks_left)
    now.places[Int(brother)] =
      grounds.walk(from, goal, needed.clamp(slowest_stride, fastest_stride))
  }
}

fn beside(place: Place) -> Place { Place { x: place.x + 74, y: place.y + 16 } }

pub fn fly_goose_to(edit now: Whereabouts, patient: Who) {
  goal = beside(now.place_of(patient))
  now.places[Int(Who.goose)] = grounds.fly(now.place_of(:goose), goal, flying_stride)
}

// She hears prayers from the steps, but with the hiccup she comes up to a stall for sympathy.
pub fn waddle_goose(edit now: Whereabouts, tick: Tick, has_hiccup: Bool) {
  goal = match hour_of(tick) {
    :going_out | :work => work.post_of(:goose, tick, [])
    _ if has_hiccup => {
      stall = stall_place((day_of(tick) * 3 + 2) % stall_count)
      Place { x: stall.x + 38, y: stall.y + 40 }
    }
    else => goose_pew
  }

  now.places[Int(Who.goose)] = grounds.fly(now.place_of(:goose), goal, waddling_stride)
}
