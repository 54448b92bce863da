// The scriptorium, the belfry and the kitchen. Each keeps this season's mishaps on show.
import ../rules/calendar { hour_of }
import ../rules/cast { brothers }
import ../rules/work { labor_at }
import ./colors { berry, color_of, dark_wood, flame, ink, slate, straw, tile, white }
import ./frame { Frame }
import ./lettering { letter }
import ./motion { between, hump, ramp, scatter }
import ./pen { Pen }

// Felix fills six lines of his page in a season.
const labor_per_line = 70

pub fn draw_furniture(pen: Pen) {
  for shelf in 0..3 {
    y = 440.0 + F64(shelf) * 45.0
    for book in 0..3 {
      (tall, cover) =
        (scatter(shelf * 3 + book, 24.0, 35.0), color_of(brothers[(shelf * 3 + book) % 8]))
      pen.box((159.0 + F64(book) * 13.0, y - tall), 12, tall, cover, width: 3.0)
    }

    pen.line([(154, y), (203, y)], color: dark_wood, width: 6.0)
  }

  pen.line([(236, 538), (256, 500), (276, 538)], color: dark_wood, width: 8.0)
  pen.box((215, 412), 82, 96, white, width: 4.5)
  pen.shape([(1362, 540), (1362, 452), (1388, 388), (1430, 388), (1448, 452), (1448, 540)], tile)
  pen.arch((1405, 540), 60, 70, ink)
}

pub fn draw_workshops(pen: Pen, frame: Frame) {
  draw_psalm(pen, frame)
  draw_bell(pen, frame)
  draw_kitchen(pen, frame)
  draw_smoke(pen, frame.now)
}

fn draw_kitchen(pen: Pen, frame: Frame) {
  flicker = 4.0 * (frame.now * 1.1).sin()
  pen.blob(
    [(1386, 534), (1392, 512), (1405.0 + flicker, 490), (1418, 512), (1424, 534)],
    flame,
    width: 0.0,
  )
  pen.blob([(1397, 535), (1405.0 - flicker, 513), (1413, 535)], berry, width: 0.0)
  for i, slip in frame.slips(:bruno, frame.season()) {
    ceiling = (1345.0 - F64(i % 4) * 38.0, 395.0 + F64(i / 4) * 8.0)
    pen.oval(
      between((1330, 485), ceiling, ramp(frame.since(slip), 0.0, 4.0)),
      18,
      6,
      straw,
      width: 3.5,
    )
  }
}

fn draw_psalm(pen: Pen, frame: Frame) {
  for line in 0..6 {
    written = (labor_at(frame.tick) - line * labor_per_line).clamp(0, labor_per_line)
    if written < 5 { break }
    script =
      List.filled_by(written / 5, i => (223.0 + F64(i * 5), F64(423 + line * 14 + i % 2 * 4)))
    pen.line(script, color: slate, width: 2.5)
  }

  for slip in frame.slips(:felix, frame.season()) {
    labor = labor_at(slip)
    blot = (F64(223 + labor % labor_per_line), F64(425 + labor / labor_per_line * 14))
    pen.rays(blot, 0, 11, ink, count: 7, width: 4.0)
    pen.dot(blot, 8)
  }
}

fn draw_bell(pen: Pen, frame: Frame) {
  age = frame.since_slip(:dunstan)
  force = (if hour_of(frame.tick) == :work { 0.2 } else { 0.0 }) + 1.0 - ramp(age, 0.0, 22.0)
  pen.arch((440, 268), 62, 84, "#5d5578", width: 4.5)
  pen.curve([(446, 204), (466, 260), (469, 380), (468, 500)], color: straw, width: 4.5)
  pen.at((440, 204), turn: force * (frame.now * 0.6).sin(), () => {
    pen.dot((0, 46), 6)
    pen.shape(
      [(-7, 0), (7, 0), (14, 10), (16, 30), (23, 42), (-23, 42), (-16, 30), (-14, 10)],
      flame,
      width: 4.0,
    )
  })

  pen.faded(3.0 * hump(age, 1.0, 20.0), () => {
    pen.at((315, 205), turn: -0.2, () => letter(pen, "Dong!", (0, 0), 30, color: flame))
  })
}

fn draw_smoke(pen: Pen, now: F64) {
  curl = List.filled_by(6, i => {
    rise = F64(i)
    (1408.0 + rise * 2.5 * (now * 0.2 - rise * 1.6).sin(), 286.0 - rise * 13.0)
  })

  pen.faded(0.6, () => pen.curve(curl, color: slate, width: 7.0))
}
