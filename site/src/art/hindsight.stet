// What sets the past apart from today.
import math
import ../rules/calendar { day_of }
import ../rules/playback { Playback }
import ../rules/score { Hiccup }
import ./colors { cream, dark_wood, flame, ink, white }
import ./frame { Frame }
import ./lettering { letter }
import ./pen { Pen }
import ./stave
import ../rules/cast { Who }

// The abbey is browned and held by its corners, like a photograph in an album.
pub fn draw_as_photograph(pen: Pen) {
  pen.wash("#b98a4a", 0.3)
  for i, corner in [(104.0, 102.0), (1496.0, 102.0), (1496.0, 866.0), (104.0, 866.0)] {
    pen.at(
      corner,
      turn: F64(i) * math.pi / 2.0,
      () => pen.shape([(0, 0), (58, 0), (0, 58)], dark_wood),
    )
  }

  pen.at((1322, 140), turn: 0.03, () => {
    pen.box((-130, -24), 260, 48, cream)
    letter(pen, "Looking back", (0, 0), 22)
  })
}

// The singer shines, and so does the note's place on the stave.
pub fn draw_mark(pen: Pen, hiccup: Hiccup, frame: Frame, playback: Playback) {
  age = frame.since(hiccup.tick)
  (x, y) = playback.position_of(hiccup.who)
  pen.at((x, y - 62.0), turn: 0.03 * age, () => draw_shine(pen, 74))
  pen.at(stave.seat_of(day_of(hiccup.tick), hiccup.who).point, () => draw_shine(pen, 28))
  pen.at((x, y + 36.0), () => draw_winner_tag(pen, hiccup.who))
}

// It has a name on it, since the singer may be in a crowd.
fn draw_winner_tag(pen: Pen, who: Who) {
  across = lettering.width_of(who.called, 20) + 62.0
  pen.box((-across / 2.0, -26), across, 52, white, width: 4.0)
  pen.at(
    (24.0 - across / 2.0, 10.0 * stave.stem_side(who)),
    scale: 0.6,
    () => stave.draw_note(pen, who),
  )
  letter(pen, who.called, (21, 0), 20)
}

fn draw_shine(pen: Pen, radius: F64) {
  pen.rays((0, 0), radius, radius * 1.3, ink, count: 14, width: 12.0)
  pen.rays((0, 0), radius, radius * 1.3, flame, count: 14, width: 7.0)
}
