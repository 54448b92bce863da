// The midwinter feast: the lanterns, the table, the choir and the words. `time` is in ticks from
// when it began.
import ../rules/calendar { Season, days_per_season }
import ../rules/cast { Brother, Who }
import ../rules/performance { Beat, beat_at, gathering_length }
import ../rules/verse
import ../rules/year { Year }
import ./bunting
import ./colors { berry, color_of, fizz, flame, ink, straw, white }
import ./figures { crown_offset }
import ./frame { Frame }
import ./goose { draw_goose }
import ./hiccups { draw_creature, draw_jumps }
import ./lettering { letter, width_of }
import ./monk { Pose, draw_monk }
import ./motion { Point, between, blend, ease, hump, point_at, ramp }
import ./pen { Pen }

const line_up = 842.0
const elbow_room = 136.0
const words_height = 36.0

pub fn draw_feast(pen: Pen, frame: Frame, time: F64) {
  year = frame.year
  beat = beat_at(time)
  pen.faded(ramp(time, 20.0, gathering_length), () => {
    draw_table(pen)
    draw_lanterns(pen, time)
  })

  sung_day: Int? = if beat?.part is some(:note(day)) { day } else { none }
  bunting.draw_bunting(pen, year.carol(), time, sung_day)
  for who in Who.all { draw_singer(pen, who, frame, time) }
  draw_words(pen, year, time)

  // A cure in the year's last moments leaves a jump still to finish.
  draw_jumps(pen, frame, who => crown_of(who, year, time))
}

// The brothers stand in the order of their stalls, and then the goose.
fn spot_of(who: Who, year: Year) -> Point {
  place = if Brother.of(who) is some(brother) { Int(year.choir.stall_of(brother)) } else { 8 }
  (800.0 + elbow_room * F64(place - 4), line_up)
}

fn gathered(time: F64) -> F64 { ease(ramp(time, 4.0, gathering_length - 6.0)) }

// They grow as they come forward.
fn size_at(time: F64) -> F64 { blend(1.0, 1.42, gathered(time)) }

fn feet_of(who: Who, year: Year, time: F64) -> Point {
  between(point_at(year.whereabouts.place_of(who)), spot_of(who, year), gathered(time))
}

// This is for the gathering, when nobody hops and the goose faces left.
fn crown_of(who: Who, year: Year, time: F64) -> Point {
  (feet, offset) = (feet_of(who, year, time), crown_offset(who, faces_left: true))
  (feet.0 + offset.0 * size_at(time), feet.1 + offset.1 * size_at(time))
}

fn draw_singer(pen: Pen, who: Who, frame: Frame, time: F64) {
  year = frame.year
  (x, y) = feet_of(who, year, time)
  has_rider = year.outbreak.settled(frame.whole_ticks()).any(case => case.who == who)
  turn = own_beat(who, year, time)
  hop = if turn is some(beat) {
    46.0 * hump(time - beat.start, 0.0, min(beat.length, 7.0))
  } else {
    0.0
  }

  pen.at((x, y - hop), scale: size_at(time), flip: who == :goose, () => {
    if who == :goose {
      draw_goose(pen, if hop > 1.0 { :flying(-1.0) } else { :standing }, turn is not none)
    } else {
      pen.at(
        (0, 0),
        turn: 0.04 * (time * 0.26).sin(),
        () => draw_monk(pen, who, pose_of(who, year, time)),
      )
    }

    if has_rider {
      pen.at(crown_offset(who), scale: 0.75, () => draw_creature(pen))
    }
  })
}

fn own_beat(who: Who, year: Year, time: F64) -> Beat? {
  beat = try beat_at(time)
  if time < beat.start + beat.length and beat.part.singers(year).has(who) { beat } else { none }
}

// Whoever isn't singing turns to look at whoever is.
fn pose_of(who: Who, year: Year, time: F64) -> Pose {
  beat = beat_at(time)
    else return Pose { stride: if time < gathering_length - 6.0 { time.sin() } else { 0.0 } }

  if own_beat(who, year, time) is none {
    return Pose {
      gaze: (spot_of(beat.part.singers(year)[0], year).0 - spot_of(who, year).0).sign(),
    }
  }

  if beat.part == :last_hiccup { return Pose { mood: :hiccuping } }
  Pose { mood: :singing, hands: ((-41, -72), (41, -72)) }
}

fn draw_words(pen: Pen, year: Year, time: F64) {
  beat = beat_at(time) else {
    pen.faded(ramp(time, 30.0, 40.0), () => draw_line(pen, [("The midwinter feast", ink)]))
    return
  }

  match beat.part {
    :note(day) => draw_line(pen, colored_verse(year, day))
    :amen(syllable) =>
      draw_line(pen, [("A", flame), ("men.", if syllable == 1 { flame } else { ink })])
    :last_hiccup => draw_line(pen, [("Amen. ", flame), ("Hic!", fizz)])
  }
}

// Each syllable takes its singer's color as it's sung.
fn colored_verse(year: Year, sung_day: Int) -> List<(Text, Text)> {
  season = sung_day / days_per_season
  var pieces = List<(Text, Text)>()
  for i, syllable in verse.syllables_for(year.score, Season.all[season]) {
    day = season * days_per_season + i
    pieces.push((syllable, if day <= sung_day { color_of(year.score.notes[day].who) } else { ink }))
  }

  pieces
}

// Each piece is some words and their color.
fn draw_line(pen: Pen, pieces: [(Text, Text)]) {
  var x = 800.0 - pieces.sum(piece => width_of(piece.0, words_height)) / 2.0
  for (words, color) in pieces {
    across = width_of(words, words_height)
    letter(pen, words, (x + across / 2.0, 912), words_height, color: color)
    x += across
  }
}

fn draw_lanterns(pen: Pen, time: F64) {
  for hook in 0..=4 {
    swing = 0.1 * (time * 0.2 + F64(hook)).sin()
    pen.at(
      bunting.point_on_string(F64(hook)),
      turn: swing,
      () => draw_lantern(pen, time + F64(hook)),
    )
  }

  for gap in 0..10 {
    x = 800.0 + elbow_room * (F64(gap) - 4.5)
    pen.at(
      (x, line_up - 46.0 - F64(gap % 2) * 14.0),
      () => draw_lantern(pen, time + F64(gap) * 3.0),
    )
  }
}

// It hangs from the origin.
fn draw_lantern(pen: Pen, time: F64) {
  draw_glow(pen, (0, 34), 62.0 + 3.0 * (time * 0.7).sin())
  pen.curve([(-8, 16), (0, 0), (8, 16)], width: 3.5)
  pen.shape([(-11, 16), (11, 16), (15, 52), (-15, 52)], "#ffe977", width: 4.0)
  pen.blob([(2.0 * time.sin(), 25), (6, 41), (0, 46), (-6, 41)], "#ff8a1f", width: 0.0)
}

fn draw_glow(pen: Pen, center: Point, radius: F64) {
  for share in [1.0, 0.75, 0.5] {
    pen.faded(0.24, () => pen.dot(center, radius * share, color: "#ffd95e"))
  }
}

// Supper is waiting in the chapel.
fn draw_table(pen: Pen) {
  for x in [560.0, 720.0, 880.0, 1040.0] {
    draw_glow(pen, (x, 452), 74)
    pen.box((x - 5.0, 462), 10, 34, white, width: 3.5)
    pen.blob([(x, 438), (x + 6.0, 453), (x, 458), (x - 6.0, 453)], "#ff8a1f", width: 0.0)
  }

  for layer in 0..5 {
    pen.oval((640, 489.0 - F64(layer) * 8.0), 32, 6, straw, width: 3.0)
  }

  pen.arch((800, 496), 66, 48, colors.dark_wood, width: 4.0)
  pen.puff((800, 457), 22, 12, white, width: 3.0)
  for apple in [
    (800.0, 442.0), (942.0, 486.0), (960.0, 486.0), (978.0, 486.0), (951.0, 471.0), (969.0, 471.0),
  ] {
    pen.oval(apple, 9, 9, berry, width: 3.0)
  }

  pen.box((516, 496), 568, 40, white)
  pen.line(
    List.filled_by(29, i => (534.0 + F64(i) * 19.0, 510.0 + F64(i % 2) * 14.0)),
    color: berry,
    width: 4.0,
  )
}
