// The title, and the stave that curls round the page with a note for each day.
import ../rules/calendar { Hour, Season, day_of, days_per_season, ticks_per_day }
import ../rules/cast { Who, brothers }
import ../rules/performance { Beat, beats }
import ../rules/playback { Playback }
import ../rules/score { Hiccup }
import ./border { Bearing, along }
import ./colors { color_of }
import ./frame { Frame }
import ./goose
import ./landscape
import ./lettering { letter, width_of }
import ./motion { Point, ease, hump, lob, ramp }
import ./pen { Pen }

const line_gap = 13.0
pub const first_bar = 90.0
const note_gap = 118.0
pub const bar_length = note_gap * 7.8
const flight_length = 22.0
const hop_length = 7.0
pub const pencil = "#6d6080"

// How many lines and spaces above the middle line of a treble stave a voice is written.
table steps_up(voice: Int) -> Int {
  0    => -6
  2    => -5
  4    => -4
  7    => -2
  9    => -1
  12   => 1
  14   => 2
  16   => 3
  else => 5
}

// The semitones above middle C of each line and space, from the ledger line up.
const written_pitches = [0, 2, 4, 5, 7, 9, 11, 12, 14, 16, 17, 19]

// Someone who reads the stave gets the tune that the choir sings.
claim every who: Who { written_pitches.get(steps_up(who.voice) + 6) == who.voice }

pub fn distance_of(day: Int) -> F64 {
  first_bar
    + bar_length * F64(day / days_per_season)
    + note_gap * (F64(day % days_per_season) + 0.9)
}

pub fn seat_of(day: Int, who: Who) -> Bearing {
  along(distance_of(day), F64(steps_up(who.voice)) * line_gap / 2.0)
}

// `line` is from -2 to 2. The five lines draw together as they go into the curl.
pub fn point_on_line(line: Int, distance: F64) -> Point {
  spread = 1.0 - ramp(distance, border.length - 320.0, border.length - 170.0)
  along(distance, F64(line) * line_gap * spread).point
}

pub fn draw_title(pen: Pen) {
  letter(pen, "The Year of the", (238, 58), 31)
  var x = 452.0
  for i, initial in ["H", "I", "C", "C", "U", "P"] {
    (across, hop) = (width_of(initial, 41), if i == 3 { 15.0 } else { 0.0 })
    letter(pen, initial, (x + across / 2.0, 53.0 - hop), 41, color: color_of(brothers[i]))
    x += across
  }
}

pub fn draw_stave(pen: Pen) {
  for line in -2..=2 {
    points = List.filled_by(241, i => point_on_line(line, border.length * F64(i) / 240.0))
    pen.curve(points, color: pencil, width: 3.0)
  }

  draw_markings(pen)
}

pub fn draw_notes(pen: Pen, frame: Frame, playback: Playback, hummed: F64?) {
  inked = frame.year.carol().size
  for day, note in frame.year.score.notes {
    seat = seat_of(day, note.who)
    if day < inked and hummed is some(time) {
      draw_hummed_note(pen, note.who, seat, beats[day], time)
    } else if day < inked {
      (point, flown) = flight_of(day, note.who, playback)
      size = ramp(flown, -0.05, 0.1) + 0.9 * hump(flown, 0.0, 1.0)
      pen.at(point, scale: size, turn: seat.heading * ease(flown), () => draw_note(pen, note.who))
    } else {
      // Today's loudest so far is only penciled in.
      pen.faded(0.35, () => pen.at(seat.point, turn: seat.heading, () => draw_note(pen, note.who)))
    }
  }
}

// It hops toward the abbey, since the page's edge leaves no room the other way.
fn draw_hummed_note(pen: Pen, who: Who, seat: Bearing, beat: Beat, time: F64) {
  hop = hump(time - beat.start, 0.0, min(beat.length, hop_length))
  pen.at(seat.point, turn: seat.heading, () => {
    pen.at((0, 40.0 * hop), scale: 1.0 + 0.5 * hop, () => draw_note(pen, who))
  })
}

// A note floats up from its sleeper like a dream. This is where it is, and how far it has flown.
pub fn flight_of(day: Int, who: Who, playback: Playback) -> (Point, F64) {
  flown = ramp(playback.now() - F64(day * ticks_per_day + Hour.night.starts), 0.0, flight_length)
  (x, y) = playback.position_of(who)
  (lob((x, y - 90.0), seat_of(day, who).point, 90.0, ease(flown)), flown)
}

// In a look back, the notes that have yet to be inked are hollow.
pub fn draw_later_notes(pen: Pen, notes: [Hiccup]) {
  for note in notes {
    (seat, side) = (seat_of(day_of(note.tick), note.who), stem_side(note.who))
    pen.at(seat.point, turn: seat.heading, () => {
      pen.line([(side * 14.0, 0), (side * 15.0, side * -44.0)], color: pencil, width: 2.5)
      pen.dot((0, 0), 15.5, color: pencil)
      pen.dot((0, 0), 14, color: color_of(note.who))
      pen.dot((0, 0), 9.5, color: colors.white)
    })
  }
}

// It's 1 for a stem that goes up on the right, and -1 for one that goes down on the left.
pub fn stem_side(who: Who) -> F64 {
  if steps_up(who.voice) < 0 { 1.0 } else { -1.0 }
}

pub fn draw_note(pen: Pen, who: Who) {
  if who.voice == 0 { pen.line([(-24, 0), (24, 0)], color: pencil, width: 3.0) }
  side = stem_side(who)
  pen.line([(side * 15.0, side * -3.0), (side * 16.0, side * -46.0)])
  if who == :goose {
    pen.shape([(13, -9), (31, -5), (14, 2)], goose.beak, width: 3.0)
  }

  pen.at((0, 0), turn: -0.3, () => pen.oval((0, 0), 16, 12, color_of(who), width: 4.5))
}

// The clef, and a bar line for each season with its emblem.
pub fn draw_markings(pen: Pen) {
  pen.at(along(30.0, 0.0).point, () => draw_clef(pen))
  for bar in 0..=4 {
    bearing = along(first_bar + bar_length * F64(bar), 0.0)
    pen.at(bearing.point, turn: bearing.heading, () => pen.line([(0, -26), (0, 26)]))
    if Season.all.get(bar) is some(season) { pen.at(bearing.point, () => draw_emblem(pen, season)) }
  }
}

fn draw_clef(pen: Pen) {
  pen.curve([(-8, 36), (0, 41), (5, 31), (-3, -26), (4, -45), (9, -31)])
  pen.curve([(9, -31), (-13, 1), (-11, 20), (5, 25), (15, 13), (5, 2), (-4, 11)])
}

fn draw_emblem(pen: Pen, season: Season) {
  pen.dot((0, 0), 20, color: colors.white)
  match season {
    :spring => pen.at((0, 0), scale: 2.0, () => landscape.draw_flower(pen, (0, 0), "#ff9cc2"))
    :summer => {
      pen.rays((0, 0), 13, 18, colors.flame, width: 4.0)
      pen.dot((0, 0), 9, color: colors.flame)
    }
    :autumn => {
      pen.blob([(14, -14), (10, 6), (-10, 10), (-6, -10)], colors.tile, width: 0.0)
      pen.line([(-15, 15), (6, -6)], color: colors.dark_wood, width: 3.0)
    }
    :winter => pen.rays((0, 0), 0, 15, colors.water, count: 6)
  }
}
