// The hiccup itself, which is a small lime creature that rides on whoever has it.
import math
import ../rules/cast { Who }
import ../rules/outbreak { jump_length }
import ../rules/playback { Playback }
import ../rules/score { Hiccup }
import ../rules/year { visit_length }
import ./colors { berry, color_of, fizz, mix, white }
import ./figures { crown_of }
import ./frame { Frame }
import ./lettering { letter }
import ./motion { Point, hump, lob, ramp, toward }
import ./pen { Pen }

const jump_height = 60.0
const shout_length = 11.0

// The heads of two who are close by are about this far apart at most.
const longest_jump = 150.0

pub fn draw_hiccups(pen: Pen, frame: Frame, playback: Playback) {
  for hiccup in frame.recent(shout_length) { draw_shout(pen, hiccup, frame, playback) }
  if frame.year.visit() is some(dose) {
    part = ramp(frame.since(dose.tick), 0.0, F64(visit_length))
    pen.at(crown_of(dose.patient, frame, playback), () => draw_thanks(pen, part))
  }

  for case in frame.year.outbreak.settled(frame.whole_ticks()) {
    wiggle = 0.12 * (frame.now * 0.6 + F64(case.since)).sin()
    pen.at(crown_of(case.who, frame, playback), turn: wiggle, () => draw_creature(pen))
  }

  draw_jumps(pen, frame, who => crown_of(who, frame, playback))
}

// `crown` gives the top of someone's head. If the two part in mid-jump, it keeps with the taker.
pub fn draw_jumps(pen: Pen, frame: Frame, crown: fn(Who) -> Point) {
  for jump in frame.year.outbreak.in_the_air(frame.whole_ticks()) {
    part = frame.since(jump.tick) / F64(jump_length)
    landing = crown(jump.taker)
    draw_jump(pen, toward(landing, crown(jump.giver), longest_jump), landing, part)
  }
}

// It stands on the origin.
pub fn draw_creature(pen: Pen) {
  for side in [-1.0, 1.0] {
    pen.line([(side * 5.0, -6), (side * 6.0, 1), (side * 11.0, 1)], width: 3.0)
    pen.line([(side * 14.0, -17), (side * 22.0, -25)], width: 3.0)
  }

  pen.oval((0, -19), 15, 14, fizz, width: 3.5)
  pen.dot((-5.5, -23), 2.3)
  pen.dot((5.5, -23), 2.3)
  pen.curve([(-4, -17), (0, -15), (4, -17)], width: 2.2)
}

fn draw_jump(pen: Pen, from: Point, to: Point, part: F64) {
  for i in 1..12 {
    if F64(i) / 12.0 > part { break }
    trail = lob(from, to, jump_height, F64(i) / 12.0)
    pen.dot(trail, 6)
    pen.dot(trail, 3.8, color: fizz)
  }

  somersault = (to.0 - from.0).sign() * math.tau * motion.ease(part)
  size = 1.0 + 0.6 * hump(part, 0.0, 1.0)
  pen.at(lob(from, to, jump_height, part), scale: size, turn: somersault, () => draw_creature(pen))
}

// The louder it is, the bigger it's written. It keeps to the side, clear of any jump that it
// starts.
fn draw_shout(pen: Pen, hiccup: Hiccup, frame: Frame, playback: Playback) {
  age = frame.since(hiccup.tick)
  jumps = frame.year.outbreak.jumps
  jumps_right = jumps.any(jump => jump.tick == hiccup.tick and jump.to.x > jump.from.x)
  side = if jumps_right { -1.0 } else { 1.0 }
  (x, y) = playback.position_of(hiccup.who)
  word = if hiccup.who == :goose { "Honk!" } else { "Hic!" }
  height = (13.0 + 0.17 * F64(hiccup.loudness)) * (0.6 + 0.4 * ramp(age, 0.0, 1.5))
  half_width = lettering.width_of(word, height) * 0.72
  center = (x + side * (12.0 + half_width), y - 160.0 - age * 2.0)
  pen.faded(1.0 - ramp(age, shout_length - 2.0, shout_length), () => {
    pen.at(center, turn: -0.18 * side, () => {
      pen.puff((0, 0), half_width, height * 1.25, mix(color_of(hiccup.who), white, 0.7), width: 4.0)
      letter(pen, word, (0, 0), height)
    })
  })
}

fn draw_thanks(pen: Pen, part: F64) {
  pen.faded(1.0 - ramp(part, 0.8, 1.0), () => {
    pen.at((-36.0 - 14.0 * part, 4.0 - 34.0 * part), () => {
      pen.rays((0, 0), 20.0 + 10.0 * part, 28.0 + 12.0 * part, colors.flame, width: 4.0)
      pen.blob(
        [(0, -6), (8, -13), (15, -5), (0, 14), (0, 14), (-15, -5), (-8, -13), (0, -6)],
        berry,
        width: 3.5,
      )
    })
  })
}
