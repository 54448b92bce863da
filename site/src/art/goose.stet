// Agnes, drawn facing right with her feet at the origin, and the cures that she carries.
import ../rules/calendar { Season }
import ./colors { dark_wood, flame, slate, straw, water, white }
import ./pen { Pen }

pub const beak = "#ff9021"

// In flight, her wing goes from -1, which is up, to 1.
pub type Stance = standing | swimming | flying(wing: F64)

pub fn draw_goose(pen: Pen, stance: Stance, is_honking: Bool) {
  if stance != :swimming {
    for x in [-7.0, 5.0] { pen.line([(x, -14), (x, -1), (x + 8.0, 0)], color: beak) }
  }

  pen.shape([(25, -69), (44, if is_honking { -74.0 } else { -63.0 }), (26, -59)], beak, width: 3.0)
  if is_honking {
    pen.shape([(25, -63), (41, -54), (24, -56)], beak, width: 3.0)
  }

  pen.blob(
    [
      (-34, -40), (-14, -35), (6, -38), (8, -60), (16, -73), (28, -67),
      (23, -54), (25, -30), (13, -13), (-12, -12), (-28, -23),
    ],
    white,
    width: 4.5,
  )
  pen.dot((19, -65), if is_honking { 3.4 } else { 2.5 })
  match stance {
    :flying(wing) => pen.blob([(8, -29), (-16, -28), (-20, -36.0 + 36.0 * wing)], white, width: 4.0)
    else => pen.curve([(8, -28), (-3, -20), (-17, -28)], width: 3.5)
  }

  if stance == :swimming {
    pen.curve([(-30, -12), (-15, -9), (0, -12), (15, -9), (28, -12)], color: water, width: 10.0)
  }
}

pub fn draw_cure(pen: Pen, season: Season) {
  match season {
    :spring => {
      pen.shape([(-12, -12), (12, -12), (8, 12), (-8, 12)], white, width: 3.5)
      pen.line([(-4, 0), (4, 0)], color: water, width: 11.0)
    }
    :summer => {
      pen.line([(2, -6), (12, -24)], color: dark_wood)
      pen.oval((0, 2), 14, 12, flame, width: 3.5)
      pen.oval((0, -9), 10, 4, straw, width: 3.0)
    }
    :autumn => {
      pen.oval((0, 1), 13, 12, "#8fd14f", width: 3.5)
      pen.line([(0, -7), (4, -18)], width: 3.5)
    }
    :winter => {
      pen.line([(0, -4), (0, 20), (9, 20)], color: slate, width: 6.0)
      pen.line([(0, 11), (7, 11)], color: slate)
      pen.oval((0, -11), 9, 9, colors.ice, width: 4.0)
    }
  }
}
