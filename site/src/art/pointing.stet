// What's at a point of the picture.
import ../rules/calendar { day_of }
import ../rules/cast { Brother, brothers }
import ../rules/playback { Playback }
import ../rules/score { Hiccup }
import ../rules/viewing { Viewing }
import ./border { Bearing }
import ./bunting
import ./motion { Point }
import ./stave

const note_reach = 30.0

// This is generous, because they seldom keep still.
const brother_reach = 70.0

pub type Target = note(Hiccup) | brother(Brother)

// A note comes first, since a brother is found from much further off.
pub fn target_at(viewing: Viewing, point: Point) -> Target? {
  // Only a note that's in ink can be chosen.
  claim if result is some(:note(chosen)) { viewing.today.year.carol().has(chosen) }

  shown = viewing.shown()
  nearest = viewing.today.year.carol().min_by(note => miss_of_note(note, shown, point))
  if nearest is some(note) and miss_of_note(note, shown, point) < note_reach { return :note(note) }
  :brother(try brother_at(shown, point))
}

fn brother_at(shown: Playback, point: Point) -> Brother? {
  if shown.year.is_over() { return none }
  nearest = try brothers.min_by(brother => miss_of_brother(brother, shown, point))
  if miss_of_brother(nearest, shown, point) < brother_reach { nearest } else { none }
}

fn miss_of_brother(brother: Brother, shown: Playback, point: Point) -> F64 {
  feet = shown.position_of(brother)
  (1.4 * (feet.0 - point.0)).hypot(feet.1 - 55.0 - point.1)
}

fn miss_of_note(note: Hiccup, shown: Playback, point: Point) -> F64 {
  misses = spots_of(note, shown).map(spot => (spot.0 - point.0).hypot(spot.1 - point.1))
  misses.min() else panic("every note has a spot")
}

// These are the top and the tip of a flag, or else a note's head and stem.
fn spots_of(note: Hiccup, shown: Playback) -> List<Point> {
  (day, side) = (day_of(note.tick), stave.stem_side(note.who))
  stem = (16.0 * side, -28.0 * side)
  if shown.year.is_over() {
    (hanging, down) = bunting.hanging_of(day, note.who, shown.part)
    if down < 0.75 { return [hanging.point, offset(hanging, stem)] }
    return [offset(hanging, (0, 14)), offset(hanging, (0, 44))]
  }

  seat = stave.seat_of(day, note.who)
  var spots: List<Point> = [seat.point, offset(seat, stem)]

  // One that's still floating up can be chosen on its way too.
  if day < shown.year.carol().size { spots.push(stave.flight_of(day, note.who, shown).0) }
  spots
}

fn offset(from: Bearing, by: Point) -> Point {
  (cos, sin) = (from.heading.cos(), from.heading.sin())
  (from.point.0 + by.0 * cos - by.1 * sin, from.point.1 + by.0 * sin + by.1 * cos)
}
