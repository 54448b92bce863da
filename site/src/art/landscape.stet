// The sky, the ground and the weather.
import math { pi }
import ../rules/calendar { Season }
import ./colors { blossom, flame, ice, mix, tile, white }
import ./frame { Frame }
import ./motion { Point, ramp, scatter }
import ./pen { Pen }

const left = 122.0
const right = 1478.0

table sky_color(season: Season) -> Str {
  :spring => "#a9defa"
  :summer => "#7fd0fb"
  :autumn => "#bfdfe6"
  :winter => "#b9c8ea"
}

// The second color is for the hills and the tufts of grass.
table ground_colors(season: Season) -> (Str, Str) {
  :spring => ("#b9e77f", "#7ccb6b")
  :summer => ("#93d662", "#55ae55")
  :autumn => ("#e6cd72", "#d79a4c")
  :winter => ("#eef6ff", "#cfe0f5")
}

pub fn draw_sky(pen: Pen, frame: Frame) {
  (time, darkness) = (frame.time_of_day(), frame.darkness())
  blush = 1.0 - ramp(time, 14.0, 50.0) + ramp(time, 138.0, 165.0)
  for row in 0..17 {
    lowness = ramp(F64(row), -1.0, 9.0)
    daylight = mix(sky_color(frame.season()), mix("#f3b5ee", "#ffd98f", lowness), blush)
    pen.swipe(left, right, 124.0 + F64(row) * 25.0, mix(daylight, "#33408f", darkness))
  }
}

// This is drawn after the night has dimmed everything else, so it has to keep clear of the roofs.
pub fn draw_moon_and_stars(pen: Pen, frame: Frame) {
  pen.faded(frame.darkness(), () => {
    for i in 0..26 {
      x = 150.0 + F64(i) * 52.0
      if 380.0 < x < 500.0 { continue }
      lowest = if 380.0 < x < 1230.0 { 160.0 } else { 285.0 }
      twinkle = 6.0 + 2.0 * (frame.now * 0.3 + F64(i)).sin()
      pen.rays((x, scatter(i, 125.0, lowest)), 0.0, twinkle, "#fff3a8", count: 5, width: 3.0)
    }

    pen.at((1335.0, 270.0 - 80.0 * ramp(frame.time_of_day(), 168.0, 230.0)), () => draw_moon(pen))
  })
}

pub fn draw_sun_and_clouds(pen: Pen, frame: Frame) {
  (time, darkness) = (frame.time_of_day(), frame.darkness())

  // The sun comes up a little before the day begins.
  angle = pi * ((time + 22.0).floor_mod(240.0) + 6.0) / 214.0
  sun = (800.0 - 650.0 * angle.cos(), 390.0 - 245.0 * angle.sin().abs().pow(0.7))
  pen.faded(1.0 - darkness, () => {
    pen.at(sun, () => draw_sun(pen))
    for i in 0..4 { draw_cloud(pen, i, frame.now) }
  })
}

fn draw_sun(pen: Pen) {
  pen.rays((0, 0), 41, 53, flame, count: 12, width: 6.0)
  pen.oval((0, 0), 32, 32, "#ffd93b", width: 4.5)
  pen.curve([(-16, -5), (-11, -1), (-6, -5)], width: 3.0)
  pen.curve([(6, -5), (11, -1), (16, -5)], width: 3.0)
  pen.curve([(-9, 10), (0, 15), (9, 10)], width: 3.0)
}

fn draw_moon(pen: Pen) {
  pen.blob([(14, -36), (-20, -26), (-32, 4), (-14, 33), (22, 30), (-2, 16), (-6, -12)], "#fff3a8")
}

fn draw_cloud(pen: Pen, index: Int, now: F64) {
  x = 190.0 + (F64(index) * 330.0 + 140.0 + now * 0.5).floor_mod(1220.0)
  center = (x, scatter(index, 165.0, 250.0))
  pen.faded(ramp(x, 190.0, 240.0) - ramp(x, 1360.0, 1410.0), () => {
    pen.puff(center, scatter(index, 48.0, 62.0), 30, white, width: 4.0)
  })
}

pub fn draw_ground(pen: Pen, frame: Frame) {
  (grass, shade) = ground_colors(frame.season())
  for row in 0..13 { pen.swipe(left, right, 546.0 + F64(row) * 25.0, grass) }
  for i in 0..46 {
    pen.at((scatter(i, 150.0, 1450.0), scatter(i, 585.0, 850.0)), () => {
      if frame.season() == :winter {
        pen.curve([(-18, 0), (0, -5), (18, 0)], color: shade)
      } else if i % 3 == 0 and frame.season() != :autumn {
        draw_flower(pen, (0, 0), white)
      } else {
        pen.line([(-9, -9), (-4, 0), (0, -13), (4, 0), (10, -8)], color: shade, width: 4.0)
      }
    })
  }
}

pub fn draw_flower(pen: Pen, center: Point, color: Str) {
  pen.rays(center, 4, 5, color, count: 5, width: 7.0)
  pen.dot(center, 3, color: flame)
}

// Petals fall in spring, leaves in autumn and snow in winter.
pub fn draw_weather(pen: Pen, frame: Frame) {
  season = frame.season()
  if season == :summer { return }
  for i in 0..(if season == :winter { 110 } else { 26 }) {
    y = 115.0 + (scatter(i, 0.0, 740.0) + frame.now * scatter(i, 2.0, 4.0)).floor_mod(740.0)
    x = scatter(i, 145.0, 1455.0) + 16.0 * (frame.now * 0.12 + F64(i)).sin()
    if is_indoors(x, y) { continue }
    if season == :winter {
      pen.dot((x, y + 1.0), 5, color: ice)
      pen.dot((x, y), 4, color: white)
    } else {
      color = if season == :spring { blossom } else if i % 2 == 0 { tile } else { flame }
      pen.at((x, y), turn: x * 0.1, () => pen.line([(-3, 0), (3, 0)], color: color, width: 8.0))
    }
  }
}

fn is_indoors(x: F64, y: F64) -> Bool {
  y < 550.0 and y > (if 395.0 < x < 1205.0 { 245.0 } else { 385.0 })
}
