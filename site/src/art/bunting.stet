// The stave coming down as bunting. Its five lines twist into one string, with a swag for each
// season, and each note unfurls into a flag.
import ../rules/calendar { days_per_season }
import ../rules/cast { Who }
import ../rules/score { Hiccup }
import ./border { Bearing }
import ./colors { color_of, cream, mix }
import ./motion { Point, between, ease, hump, ramp }
import ./pen { Pen }
import ./stave { bar_length, first_bar }

const left_end = 140.0
const swag_width = 330.0
const swag_depth = 40.0
const hook_height = 556.0

// `swags` counts from the left, so a whole number is a hook.
pub fn point_on_string(swags: F64) -> Point {
  (left_end + swag_width * swags, hook_height + swag_depth * hump(swags.floor_mod(1.0), 0.0, 1.0))
}

fn resting_point(distance: F64) -> Point {
  point_on_string(((distance - first_bar) / bar_length).clamp(0.0, 4.0))
}

// Spring comes down first, and pulls the rest after it.
fn descent(distance: F64, time: F64) -> F64 {
  ease(ramp(time - 18.0 * distance / border.length, 4.0, 34.0))
}

// Where a day's note or flag hangs, and how far it has come down.
pub fn hanging_of(day: Int, who: Who, time: F64) -> (Bearing, F64) {
  (distance, seat) = (stave.distance_of(day), stave.seat_of(day, who))
  down = descent(distance, time)
  slope = 0.09 * F64(3 - day % days_per_season) + 0.05 * (time * 0.25 + F64(day)).sin()
  point = between(seat.point, resting_point(distance), down)
  (Bearing { point, heading: motion.blend(seat.heading, slope, down) }, down)
}

pub fn draw_bunting(pen: Pen, notes: [Hiccup], time: F64, sung_day: Int?) {
  for line in -2..=2 {
    points = List.filled_by(201, i => {
      distance = border.length * F64(i) / 200.0
      between(stave.point_on_line(line, distance), resting_point(distance), descent(distance, time))
    })

    pen.curve(points, color: mix(stave.pencil, cream, ramp(time, 12.0, 34.0)), width: 3.0)
    if descent(border.length, time) == 1.0 { break }
  }

  pen.faded(1.0 - ramp(time, 0.0, 8.0), () => stave.draw_markings(pen))
  for day, note in notes {
    (hanging, down) = hanging_of(day, note.who, time)
    size = if sung_day == day { 1.5 } else { 1.0 }
    pen.at(hanging.point, scale: size, turn: hanging.heading, () => {
      pen.faded(1.0 - ramp(down, 0.7, 1.0), () => stave.draw_note(pen, note.who))
      pen.faded(ramp(down, 0.5, 0.8), () => draw_flag(pen, note.who))
    })
  }
}

// A deeper voice has a longer flag, like an organ pipe.
fn draw_flag(pen: Pen, who: Who) {
  pen.shape([(-18, 0), (18, 0), (0, 72.0 - 1.4 * F64(who.voice))], color_of(who), width: 4.0)
  pen.dot((-2, 22), 4.5)
  pen.line([(1.5, 22), (1.5, 8), (6, 12)], width: 2.5)
}
