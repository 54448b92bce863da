// The apple tree, and the hives beside it.
import math { pi }
import ../rules/calendar { Season, day_of_season }
import ../rules/work { bough_count }
import ./colors { berry, blossom, cream, dark_wood, flame, leaf, straw, white, wood }
import ./frame { Frame }
import ./motion { Point, between, hump, ramp, scatter }
import ./pen { Pen }

const roots: Point = (1362, 838)
const fork: Point = (0, -92)

// From the fork to the tip of each bough, in the order in which they can come down.
const boughs: List<Point> = [(-82, -44), (76, -46), (-52, -108), (52, -110)]

// Where each one's broken end comes to rest, from the roots.
const resting_places: List<Point> = [(-4, 12), (118, -8), (-44, -24), (116, -52)]
expect boughs.size == bough_count and resting_places.size == bough_count

table foliage(season: Season) -> Str {
  :spring => blossom
  :summer => leaf
  :autumn => "#f2a541"
  :winter => white
}

table fruit(season: Season) -> Str {
  :spring => "#ff7fb0"
  :summer => "#b5e36b"
  :autumn => berry
  :winter => white
}

pub fn draw_orchard(pen: Pen, frame: Frame) {
  jolted = frame.since_slip(:edmund)
  shake = 0.04 * (jolted * 1.8).sin() * (1.0 - ramp(jolted, 0.0, 14.0))
  pen.at(roots, turn: shake, () => draw_tree(pen, frame))
  if frame.season() == :autumn { pen.at(roots, () => draw_fallen_boughs(pen, frame)) }
  pen.at(roots, () => draw_windfall(pen, fruit(frame.season()), jolted))
  draw_hives(pen, frame)
}

// This goes in front of the brothers.
pub fn draw_harvest(pen: Pen, frame: Frame) {
  if frame.season() == :autumn { pen.at(roots, () => draw_basket(pen, frame)) }
}

fn draw_tree(pen: Pen, frame: Frame) {
  fallen = frame.slips(:edmund, :autumn).size
  pen.at(fork, () => {
    draw_bough(pen, (0, -140), frame.season())
    for i, tip in reverse boughs {
      if i < fallen {
        stump = between((0, 0), tip, 0.3)
        draw_limb(pen, stump)
        pen.at(stump, turn: (-tip.1).atan2(-tip.0), () => draw_splinters(pen))
      } else {
        draw_bough(pen, tip, frame.season())
      }
    }
  })

  pen.shape([(-24, 0), (-13, -30), (-15, -98), (15, -98), (13, -30), (25, 0)], dark_wood)
  pen.at(fork, () => draw_bough(pen, (-2, -58), frame.season()))
}

fn draw_limb(pen: Pen, tip: Point) {
  pen.line([(0, 0), tip], width: 19.0)
  pen.line([(0, 0), tip], color: dark_wood, width: 10.0)
}

fn draw_bough(pen: Pen, tip: Point, season: Season) {
  (x, y) = tip
  if season == :winter {
    crook = between((0, 0), tip, 0.65)
    pen.line([(x - 26.0, y - 8.0), crook, (x + 24.0, y - 14.0)], width: 6.0)
    draw_limb(pen, tip)
    pen.oval((x, y - 6.0), 17, 8, white, width: 3.5)
    return
  }

  draw_limb(pen, tip)
  pen.puff(tip, 52, 40, foliage(season))
  for apple in [(x - 22.0, y + 4.0), (x + 2.0, y - 14.0), (x + 20.0, y + 9.0)] {
    pen.oval(apple, 7.5, 7.5, fruit(season), width: 3.0)
  }
}

// Each of the picker's hiccups brings one down.
fn draw_fallen_boughs(pen: Pen, frame: Frame) {
  for i, slip in frame.slips(:edmund, :autumn) {
    tip = boughs.get(i) else break
    drop = ramp(frame.since(slip), 1.0, 8.0).powi(2)
    end = between(fork, resting_places[i], drop)

    // Those on the right tumble over, or they'd seem to be growing from the trunk.
    tilt = motion.blend((tip.1 / tip.0.abs()).atan(), if tip.0 < 0.0 { 0.0 } else { pi }, drop)
    pen.at(end, scale: 0.85, turn: tilt, flip: tip.0 < 0.0, () => draw_broken_bough(pen))
  }
}

// It lies to the right of its broken end, and the fall has stripped most of its leaves.
fn draw_broken_bough(pen: Pen) {
  sticks: List<(List<Point>, F64)> = [
    ([(4, 0), (36, -4), (62, 1)], 10.0),
    ([(62, 1), (96, -4)], 5.0),
    ([(34, -4), (50, -19), (68, -23)], 4.0),
    ([(58, 1), (78, 12)], 4.0),
  ]

  for (stick, width) in sticks { pen.line(stick, width: width + 7.0) }
  for (stick, width) in sticks { pen.line(stick, color: wood, width: width) }
  draw_splinters(pen)
  for twig in [(96.0, -4.0), (68.0, -23.0)] {
    pen.at(twig, () => {
      pen.shape([(0, 0), (6, -9), (20, -8), (13, 3)], foliage(:autumn), width: 3.0)
    })
  }

  pen.oval((84, 12), 7, 7, berry, width: 3.0)
}

// The raw wood where a bough has snapped, which points to the left.
fn draw_splinters(pen: Pen) {
  pen.shape(
    [(4, -8), (-15, -11), (-7, -4), (-21, 0), (-7, 3), (-13, 10), (4, 8)],
    cream,
    width: 3.0,
  )
}

// It fills through the week.
fn draw_basket(pen: Pen, frame: Frame) {
  for i in 0..day_of_season(frame.tick) {
    pen.oval((-172.0 + F64(i % 3) * 11.0, -10.0 - F64(i / 3) * 9.0), 7, 7, berry, width: 3.0)
  }

  pen.shape([(-182, -8), (-140, -8), (-145, 16), (-177, 16)], wood, width: 4.0)
}

fn draw_windfall(pen: Pen, color: Str, age: F64) {
  pen.faded(1.0 - ramp(age, 40.0, 60.0), () => {
    for i in 0..14 {
      drop = ramp(age, 0.0, scatter(i, 6.0, 14.0)).powi(2)
      y = motion.blend(scatter(i, -170.0, -120.0), scatter(i, -22.0, 14.0), drop)
      pen.oval((scatter(i, -125.0, 100.0), y), 7, 7, color, width: 3.0)
    }
  })
}

fn draw_hives(pen: Pen, frame: Frame) {
  alarm = hump(frame.since_slip(:cuthbert), 0.0, 34.0)
  for x in [1036.0, 1092.0] {
    pen.at((x, 846), () => {
      pen.line([(-18, 2), (-15, -12), (15, -12), (18, 2)], color: dark_wood, width: 6.0)
      pen.arch((0, -14), 46, 52, straw, width: 4.5)
      for y in [-32.0, -46.0] { pen.line([(-16, y), (16, y)], color: wood, width: 3.5) }
      pen.dot((0, -20), 5)
      if frame.season() == :winter { pen.oval((0, -63), 16, 7, white, width: 3.5) }
    })
  }

  // In winter, only a hiccup brings the bees out.
  about = if frame.season() == :winter { 0 } else { 4 }
  for i in 0..(if alarm > 0.01 { 18 } else { about }) {
    angle = frame.now * scatter(i, 0.15, 0.3) + F64(i) * 2.4
    range = (if i < about { 30.0 } else { 0.0 }) + alarm * scatter(i, 40.0, 120.0)
    bee = (
      1075.0 + 50.0 * alarm + range * angle.cos(),
      770.0 - 30.0 * alarm + 0.6 * range * angle.sin(),
    )
    pen.at(bee, () => draw_bee(pen))
  }
}

fn draw_bee(pen: Pen) {
  pen.dot((0, -7), 4.5, color: white)
  pen.oval((0, 0), 7, 5, flame, width: 2.5)
  pen.line([(0, -4), (0, 4)], width: 3.0)
}
