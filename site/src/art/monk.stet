// A brother, drawn with his feet at the origin. He's about 100 tall.
import ../rules/cast { Who }
import ./colors { berry, color_of, dark_wood, ink, mix, white }
import ./motion { Point }
import ./pen { Pen }

pub type Mood = awake | serene | singing | hiccuping

pub const folded_hands: (Point, Point) = ((-3.0, -42.0), (3.0, -42.0))

// `gaze` and `stride` run from -1, to the left, to 1.
pub data Pose {
  mood: Mood = :awake,
  gaze: F64 = 0.0,
  stride: F64 = 0.0,
  hands: (Point, Point) = folded_hands,
}

type Feature = plain | beard | long_beard | glasses
data Looks { girth: F64, skin: Str, hair: Str, feature: Feature = :plain }

table looks_of(who: Who) -> Looks {
  :anselm   => Looks { girth: 25.0, skin: "#ffd9b8", hair: "#9a5f2e" }
  :bruno    => Looks { girth: 33.0, skin: "#f5bf98", hair: "#4a3530" }
  :cuthbert => Looks { girth: 27.0, skin: "#ffdcc5", hair: "#ffffff", feature: :long_beard }
  :dunstan  => Looks { girth: 23.0, skin: "#c48a5e", hair: "#33263a" }
  :edmund   => Looks { girth: 29.0, skin: "#f2c9a0", hair: "#8a5632", feature: :beard }
  :felix    => Looks { girth: 23.0, skin: "#ffe0c8", hair: "#aaa5b5", feature: :glasses }
  :godric   => Looks { girth: 30.0, skin: "#b97b52", hair: "#e8e4ea", feature: :beard }
  else      => Looks { girth: 25.0, skin: "#ffdfc9", hair: "#e8772e" }
}

pub fn draw_monk(pen: Pen, who: Who, pose: Pose) {
  (looks, habit) = (looks_of(who), color_of(who))
  for side in [-1.0, 1.0] {
    foot = (side * (10.0 + 6.0 * pose.stride) + 3.0 * pose.gaze, -2.0)
    pen.oval(foot, 8, 4, dark_wood, width: 3.5)
  }

  draw_habit(pen, looks.girth, habit)
  draw_arm(pen, -looks.girth, pose.hands.0, habit, looks.skin)
  draw_arm(pen, looks.girth, pose.hands.1, habit, looks.skin)
  pen.oval((0, -63), 22, 9, mix(habit, ink, 0.2), width: 4.0)
  pen.at((2.0 * pose.gaze, -82.0), () => draw_head(pen, looks, pose))
}

fn draw_habit(pen: Pen, girth: F64, color: Str) {
  (shoulder, hem) = (girth * 0.65, girth * 0.5 + 13.0)
  pen.blob(
    [
      (0, -68), (shoulder, -60), (girth, -32), (hem, -7),
      (0, -5), (-hem, -7), (-girth, -32), (-shoulder, -60),
    ],
    color,
  )
  pen.curve([(4.0 - girth, -30), (0, -26), (girth - 4.0, -30)], color: white, width: 3.5)
  pen.curve([(10, -27), (13, -20), (11, -13)], color: white, width: 3.5)
}

// `side` is how far out his waist is, and is negative for the arm on the left.
fn draw_arm(pen: Pen, side: F64, hand: Point, habit: Str, skin: Str) {
  shoulder = (side * 0.6, -56.0)
  elbow = (side * 0.8 + hand.0 * 0.25, -22.0 + hand.1 * 0.5)
  pen.curve([shoulder, elbow, hand], width: 16.0)
  pen.curve([shoulder, elbow, hand], color: habit, width: 9.0)
  pen.dot(hand, 7)
  pen.dot(hand, 4.5, color: skin)
}

fn draw_head(pen: Pen, looks: Looks, pose: Pose) {
  for side in [-1.0, 1.0] { pen.oval((side * 19.0, -4), 6, 9, looks.hair, width: 3.5) }
  pen.oval((0, 0), 20, 20, looks.skin, width: 4.5)
  pen.curve([(-18, -7), (-9, -10.5), (9, -10.5), (18, -7)], color: looks.hair, width: 5.0)
  pen.at((4.0 * pose.gaze, 1.0), () => {
    for side in [-1.0, 1.0] {
      pen.dot((side * 12.0, 6), 3.8, color: mix(looks.skin, berry, 0.35))
    }

    draw_feature(pen, looks)
    draw_face(pen, pose.mood)
  })
}

fn draw_feature(pen: Pen, looks: Looks) {
  match looks.feature {
    :plain => {}
    :beard | :long_beard => {
      tip = if looks.feature == :beard { 25.0 } else { 34.0 }
      pen.blob([(-16, 7), (0, 6), (16, 7), (12, 20), (0, tip), (-12, 20)], looks.hair, width: 3.0)
    }
    :glasses => for side in [-1.0, 1.0] { pen.oval((side * 8.0, -1), 7, 7, white, width: 2.5) }
  }
}

fn draw_face(pen: Pen, mood: Mood) {
  for x in [-7.5, 7.5] {
    match mood {
      :awake => pen.dot((x, -1), 2.7)
      :serene | :singing => pen.curve([(x - 3.5, -1.5), (x, 1), (x + 3.5, -1.5)], width: 2.5)
      :hiccuping => {
        pen.oval((x, -2), 5.5, 6, white, width: 2.0)
        pen.dot((x, -2), 2.2)
      }
    }
  }

  match mood {
    :awake | :serene => pen.curve([(-4.5, 9.5), (0, 12), (4.5, 9.5)], width: 2.5)
    :singing | :hiccuping => pen.oval((0, 11), 3.2, 4.2, "#8c2438", width: 2.5)
  }
}

pub fn draw_sleeping_head(pen: Pen, who: Who) {
  draw_head(pen, looks_of(who), Pose { mood: :serene })
}

pub fn draw_bedhead(pen: Pen) {
  pen.box((-30, -72), 60, 70, colors.wood, width: 4.5)
  pen.oval((0, -56), 25, 13, white, width: 3.5)
}

pub fn draw_quilt(pen: Pen, who: Who) {
  pen.shape([(-30, -42), (30, -42), (35, 0), (-35, 0)], mix(color_of(who), white, 0.25), width: 4.5)
  pen.line([(-26, -35), (26, -35)], color: white, width: 7.0)
  pen.line([(-22, -12), (-11, -22), (0, -12), (11, -22), (22, -12)], color: white, width: 3.5)
}
