// The building, with its front wall cut away.
import ../rules/grounds { east_ladder, stall_count, stall_place, west_ladder }
import ./colors { color_of, cream, dark_wood, mix, slate, stone, tile, white, wood }
import ./frame { Frame }
import ./motion { Point, between, scatter }
import ./pen { Pen }

const wall = 7.0

pub fn draw_abbey(pen: Pen, frame: Frame) {
  is_snowy = frame.season() == :winter
  pen.box((1388, 296), 40, 60, stone)
  pen.box((150, 385), 250, 157, "#e3ecfb", width: wall)
  pen.box((1200, 385), 250, 157, "#ffe0cb", width: wall)
  draw_roof(pen, [(132, 385), (184, 325), (400, 325), (400, 385)], is_snowy)
  draw_roof(pen, [(1200, 385), (1200, 325), (1416, 325), (1468, 385)], is_snowy)
  pen.box((482, 245), 636, 112, "#eadff7", width: wall)
  pen.box((482, 357), 636, 185, cream, width: wall)
  draw_roof(pen, [(470, 245), (520, 178), (1080, 178), (1130, 245)], is_snowy)
  pen.line([(800, 174), (800, 128)], width: 6.0)
  pen.line([(786, 143), (814, 143)], width: 6.0)
  draw_tower(pen, F64(west_ladder), 168, is_snowy)
  draw_tower(pen, F64(east_ladder), 236, is_snowy)
  pen.box((470, 353), 660, 13, wood)
  for stall in 0..stall_count {
    x = F64(stall_place(stall).x)
    pen.at((x, 540), () => draw_stall(pen, color_of(frame.year.choir.seats[stall])))
  }

  draw_footings(pen)
}

// The corners go clockwise from the bottom left.
fn draw_roof(pen: Pen, corners: [Point], is_snowy: Bool) {
  pen.shape(corners, if is_snowy { white } else { tile }, width: wall)
  for row in 1..=3 {
    part = F64(row) / 4.0 - 0.04
    (start, end) = (between(corners[1], corners[0], part), between(corners[2], corners[3], part))
    count = ((end.0 - start.0) / 34.0).to_int_clamped()
    for i in 1..count {
      if scatter(i * row, 0.0, 1.0) < 0.3 { continue }
      (x, y) = between(start, end, F64(i) / F64(count))
      color = if is_snowy { colors.ice } else { "#b84a3c" }
      pen.curve([(x - 11.0, y), (x, y + 7.0), (x + 11.0, y)], color: color, width: 4.0)
    }
  }
}

fn draw_tower(pen: Pen, x: F64, top: F64, is_snowy: Bool) {
  pen.box((x - 44.0, top), 88, 542.0 - top, stone, width: wall)
  spire = [(x - 56.0, top), (x, top - 62.0), (x + 56.0, top)]
  pen.shape(spire, if is_snowy { white } else { slate }, width: wall)
  for side in [-17.0, 17.0] {
    pen.line([(x + side, 340), (x + side, 538)], color: dark_wood)
  }

  for rung in 0..8 {
    y = 356.0 + F64(rung) * 23.0
    pen.line([(x - 17.0, y), (x + 17.0, y + 1.0)], color: dark_wood)
  }
}

// The window over a stall takes the color of whoever sits there.
fn draw_stall(pen: Pen, color: Str) {
  pen.arch((0, -126), 26, 40, mix(color, white, 0.25), width: 4.0)
  pen.line([(0, -160), (0, -128)], width: 2.5)
  pen.line([(-11, -143), (11, -143)], width: 2.5)
  pen.arch((0, 0), 72, 118, "#ecc795", width: 3.5)
  pen.line([(-32, -32), (32, -32)], color: dark_wood, width: 7.0)
}

fn draw_footings(pen: Pen) {
  pen.box((138, 541), 1324, 20, stone, width: 6.0)
  for i in 0..26 {
    x = 165.0 + F64(i) * 50.0 + scatter(i, 0.0, 18.0)
    pen.line([(x, 545), (x + 1.0, 557)], color: slate, width: 3.5)
  }

  for step in 0..3 {
    half = 52.0 + F64(step) * 16.0
    pen.box((800.0 - half, 544.0 + F64(step) * 16.0), half * 2.0, 16, stone)
  }
}
