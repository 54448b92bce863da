// The field through the year. What went wrong in spring can still be seen at harvest.
import ../rules/calendar { Season, day_of_season, days_per_season }
import ../rules/work { furrow_place, is_missed, labor_at, shift_length, snow_path_place }
import ./colors { berry, dark_leaf, dark_wood, flame, straw, white, wood }
import ./frame { Frame }
import ./landscape { draw_flower }
import ./motion { Point, point_at, ramp }
import ./pen { Pen }

const soil = "#c99a6b"
const dug_earth = "#a37854"
const ticks_per_plant = 4

pub fn draw_soil(pen: Pen, season: Season) {
  if season == :winter { return }
  pen.shape([(146, 630), (596, 626), (604, 852), (138, 854)], soil)
  for row in 0..days_per_season {
    y = F64(furrow_place(row * shift_length).y) + 4.0
    pen.line([(160, y), (582, y)], color: dug_earth, width: 6.0)
  }
}

pub fn draw_field(pen: Pen, frame: Frame) {
  if frame.season() == :winter {
    draw_snow_path(pen, frame)
    draw_woodpile(pen)
    pen.at((570, 848), () => draw_snow_brother(pen, frame))
    return
  }

  draw_crop(pen, frame)
  for slip in frame.slips(:anselm, :summer) {
    growth = ramp(frame.since(slip), -1.0, 14.0)
    pen.at(point_at(furrow_place(labor_at(slip))), scale: growth, () => draw_sunflower(pen))
  }
}

fn draw_crop(pen: Pen, frame: Frame) {
  (sowing, reaping) = (frame.slips(:anselm, :spring), frame.slips(:anselm, :autumn))
  for labor in 2..days_per_season * shift_length by ticks_per_plant {
    (is_gap, is_done) = (is_missed(labor, sowing), labor < labor_at(frame.tick))
    pen.at(point_at(furrow_place(labor)), () => {
      match frame.season() {
        :spring if is_gap or not is_done => {}
        :spring if labor / shift_length == day_of_season(frame.tick) => draw_seed(pen)
        :spring => draw_blades(pen, 15, dark_leaf)
        _ if is_gap => draw_poppy(pen)
        :summer => draw_blades(pen, if is_done { 29.0 } else { 20.0 }, dark_leaf)
        _ if is_done and not is_missed(labor, reaping) => draw_blades(pen, 7, straw)
        else => draw_wheat(pen)
      }
    })
  }
}

fn draw_seed(pen: Pen) {
  pen.dot((0, 0), 8)
  pen.dot((0, 0), 5.5, color: straw)
}

fn draw_blades(pen: Pen, height: F64, color: Str) {
  pen.line([(-9, height * -0.75), (0, 1), (0, -height), (0, 1), (9, height * -0.75)], color: color)
}

fn draw_wheat(pen: Pen) {
  pen.line([(0, 2), (3, -20)], color: dark_wood, width: 3.5)
  ear: List<Point> = [
    (-4, -16), (2, -10), (9, -15), (2, -10), (4, -31), (3, -20), (-3, -26), (3, -20), (10, -25),
  ]
  pen.line(ear, color: dark_wood, width: 9.0)
  pen.line(ear, color: "#ffd93b", width: 5.5)
}

fn draw_poppy(pen: Pen) {
  pen.line([(0, 2), (0, -10)], color: dark_leaf, width: 3.5)
  pen.at((0, -13), scale: 1.3, () => draw_flower(pen, (0, 0), berry))
}

fn draw_sunflower(pen: Pen) {
  pen.curve([(0, 0), (5, -35), (0, -70)], color: dark_leaf, width: 7.0)
  pen.puff((0, -76), 23, 23, "#ffd93b", width: 3.5)
  pen.oval((0, -76), 9, 9, dark_wood, width: 3.0)
}

fn draw_snow_path(pen: Pen, frame: Frame) {
  slipped = frame.slips(:godric, :winter)
  var path =
    List.filled_by(labor_at(frame.tick) + 1, labor => point_at(snow_path_place(labor, slipped)))
  path = [(850.0, 608.0), (846.0, 658.0)] + path
  pen.line(path, color: "#7fa5d6", width: 27.0)
  pen.line(path, color: dug_earth, width: 17.0)
}

fn draw_woodpile(pen: Pen) {
  for layer in 0..3 {
    for log in 0..3 - layer {
      end = (146.0 + F64(log) * 23.0 + F64(layer) * 11.5, 770.0 - F64(layer) * 20.0)
      pen.oval(end, 12, 12, wood)
      pen.dot(end, 3, color: dark_wood)
    }
  }
}

// He grows all winter, and leans a little further at each hiccup.
fn draw_snow_brother(pen: Pen, frame: Frame) {
  size = 0.5 + 0.6 * ramp(F64(labor_at(frame.tick)), 0.0, 360.0)
  lean =
    13.0 * min(frame.slips(:anselm, :winter).sum(slip => ramp(frame.since(slip), 0.0, 3.0)), 2.5)
  pen.at((0, 0), scale: size, () => {
    pen.oval((0, -28), 33, 29, white, width: 5.0)
    pen.at((-lean, -72.0 + lean * 0.3), turn: lean * -0.025, () => {
      pen.oval((0, 0), 21, 20, white, width: 5.0)
      pen.curve([(-19, -6), (0, -11), (19, -6)], color: straw)
      pen.dot((-7, -1), 3)
      pen.dot((7, -1), 3)
      pen.line([(0, 6), (14, 9)], color: flame, width: 6.0)
    })
  })
}
