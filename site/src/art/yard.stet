// The path, the pond and the washing line.
import math
import ../rules/calendar { Season }
import ../rules/cast { brothers }
import ./colors { blossom, color_of, cream, dark_leaf, dark_wood, ice, tile, water, white }
import ./frame { Frame }
import ./motion { lob, ramp, scatter }
import ./pen { Pen }

pub fn draw_fixtures(pen: Pen, season: Season) {
  if season != :winter {
    for i in 0..8 {
      stone = (798.0 - F64(i * i) * 2.1 + scatter(i, -6.0, 6.0), 614.0 + F64(i) * 32.0)
      pen.oval(stone, scatter(i, 24.0, 31.0), 10, cream, width: 3.5)
    }
  }

  surface = if season == :winter { ice } else { water }
  pen.blob([(790, 818), (830, 784), (910, 778), (982, 800), (966, 842), (860, 850)], surface)
  pen.curve([(822, 818), (834, 822), (846, 818), (858, 822)], color: white, width: 4.0)
  pen.curve([(926, 828), (938, 832), (950, 828)], color: white, width: 4.0)
  for x in [962.0, 974.0, 985.0] {
    tip = (x + (x - 970.0) * 0.5, 762.0 + (x - 974.0).abs())
    pen.line([(x, 800), tip], color: dark_leaf, width: 4.0)
    pen.line([tip, (tip.0, tip.1 - 9.0)], color: dark_wood, width: 8.0)
  }

  pen.curve([(962, 606), (1075, 622), (1190, 606)], width: 3.0)
  for x in [962.0, 1190.0] { pen.line([(x, 598), (x, 698)], color: dark_wood, width: 8.0) }
}

pub fn draw_yard(pen: Pen, frame: Frame) {
  for i in 0..6 {
    x = 992.0 + F64(i) * 33.0
    (sag, breeze) = (16.0 - ((x - 1075.0) / 28.0).powi(2), 0.14 * (frame.now * 0.3 + F64(i)).sin())
    pen.at((x, 606.0 + sag), turn: breeze, () => draw_sock(pen, i))
  }

  // A sock that lands on the roof stays there for the rest of the year.
  for i, slip in Season.all.flat_map(season => frame.slips(:hugo, season)) {
    flown = ramp(frame.since(slip), 0.0, 14.0)
    perch = (545.0 + (F64(i) * 0.618 + 0.8).floor_mod(1.0) * 500.0, scatter(i, 186.0, 204.0))
    turn = (math.tau + scatter(i, -1.1, 1.1)) * flown
    pen.at(lob((958, 610), perch, 170.0, flown), turn: turn, () => draw_sock(pen, i + 5))
  }

  if frame.season() != :winter { draw_sweepings(pen, frame) }
}

fn draw_sock(pen: Pen, index: Int) {
  color = color_of(brothers[index % brothers.size])
  pen.blob([(-8, 2), (8, 2), (8, 22), (18, 30), (12, 39), (-7, 32)], color, width: 3.5)
  pen.box((-9, 0), 18, 8, white, width: 3.0)
}

// Godric's heap grows as he sweeps, until a hiccup sends it everywhere.
fn draw_sweepings(pen: Pen, frame: Frame) {
  time = frame.time_of_day()
  age = frame.since_slip(:godric)
  burst = if age < 100.0 { ramp(age, 0.0, 12.0) } else { 0.0 }
  color = match frame.season() {
    :spring => blossom
    :summer => colors.straw
    else => tile
  }

  pen.faded(1.0 - ramp(time, 125.0, 145.0), () => {
    for i in 0..(16.0 * ramp(time, 58.0, 72.0)).to_int_clamped() {
      heaped = (scatter(i, 712.0, 748.0), scatter(i, 704.0, 724.0))
      strewn = (scatter(i, 630.0, 860.0), scatter(i, 650.0, 770.0))
      pen.oval(lob(heaped, strewn, 90.0, burst), 8, 5, color, width: 2.5)
    }
  })
}
